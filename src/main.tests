// These tests run the real main on a simulated machine, whose clock starts just after 09:00.
import server/scenarios { CommandResult, run_command }
import ./samples { dairy_json }

fn in_dairy(scene: fn()) {
  scenarios.run(main, autostart: false, files: [("dairy/job.json", dairy_json)], scene)
}

// Rough only runs if tuned misses, so the quality is .6 * 70 + .4 * .8 * 40, and the risk .4 * .2.
test "plan shows the forecasts and the first attempt" with scenarios {
  in_dairy(() => {
    expect run_command("plan dairy --by 09:15") == CommandResult {
      stdout: """
        Shift 2027-03-01, due 2027-03-01 09:15:00 UTC
        mode   quality  quickest  allowance  chance in time
        exact      100       20m         1h            0.0%
        tuned       70        5m        15m           60.0%
        rough       40        1m         3m           80.0%
        09:00:00 tuned: going straight for a better answer, with the fallback in reserve
                 to be abandoned at 09:11:32; expected quality 54.8, risk of a miss 8.0%

        """,
    }
  })
}

test "a missing job, a bad deadline or a bad shift is refused" with scenarios {
  (arguments, complaint) = each(
    ("bakery --by 1h", "bakery/job.json"),
    ("dairy --by dawn", "--by has to be"),
    ("dairy --by 1h --shift ../x", "--shift"),
  )
  in_dairy(() => {
    result = run_command("plan {arguments}")
    expect result.exit_code == 2 and result.stderr.contains(complaint)
  })
}
