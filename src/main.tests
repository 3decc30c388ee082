// These tests run the real main on a simulated machine.
import server/scenarios { CommandResult, run_command }
import ./samples { dairy_json }

fn in_dairy(scene: fn()) {
  scenarios.run(main, autostart: false, files: [("dairy/job.json", dairy_json)], scene)
}

test "plan lists the modes" with scenarios {
  in_dairy(() => {
    expect run_command("plan dairy").stdout == "exact 100 40m\ntuned 70 10m\nrough 40 2m\n"
  })
}

test "a folder with no job is refused" with scenarios {
  in_dairy(() => {
    result = run_command("plan bakery")
    expect result.exit_code == 2 and result.stderr.contains("bakery/job.json")
  })
}
