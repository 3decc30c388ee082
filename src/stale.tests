// Runs whose inputs have changed since the last one, on the simulated machine.
import server/scenarios { run_command, write_file }
import ./fake_dairy { attempted, in_dairy, list_inputs }

with scenarios

test "an input that isn't a readable file is refused by name, and nothing runs" {
  in_dairy(() => {
    list_inputs(["farms.csv", "roads"])
    write_file("dairy/roads/north.csv", "B1234")
    result = run_command("{each("run", "plan")} dairy --by 2h")
    expect result.exit_code == 2 and result.stderr.contains("roads") and attempted() == ""
  })
}
