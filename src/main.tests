// These tests run the real main on a simulated machine, whose clock starts just after 09:00.
import server/scenarios { CommandResult, read_file, run_command, write_file }
import ./fake_dairy { answer, attempted, behave, give_history, in_dairy }
import ./samples { spotless }

with scenarios

// Rough only runs if tuned misses, so the quality is .6 * 70 + .4 * .8 * 40, and the risk .4 * .2.
test "plan shows the forecasts and the first attempt" {
  in_dairy(() => {
    expect run_command("plan dairy --by 09:15") == CommandResult {
      stdout: """
        Shift 2027-03-01, due 2027-03-01 09:15:00 UTC
        mode   quality  quickest  allowance  chance in time
        exact      100       20m         1h            0.0%
        tuned       70        5m        15m           60.0%
        rough       40        1m         3m           80.0%
        09:00:00 tuned: going straight for a better answer, with the fallback in reserve
                 to be abandoned at 09:11:32; expected quality 54.8, risk of a miss 8.0%

        """,
    }
  })
}

test "a missing job, a bad deadline or a bad shift is refused" {
  (arguments, complaint) = each(
    ("bakery --by 1h", "bakery/job.json"),
    ("dairy --by dawn", "--by has to be"),
    ("dairy --by 1h --shift ../x", "--shift"),
  )
  in_dairy(() => {
    result = run_command("plan {arguments}")
    expect result.exit_code == 2 and result.stderr.contains(complaint)
  })
}

test "with no history it secures an answer and improves on it, and later it goes straight" {
  in_dairy(() => {
    expect run_command("run dairy --by 11:00").exit_code == 0
    expect attempted() == "rough exact" and answer() == "exact routes\n"
    expect read_file("dairy/history.jsonl")?.count(`"outcome":"succeeded"`) == 2

    give_history(spotless())
    expect run_command("run dairy --by 12:00 --shift noon").exit_code == 0
    expect attempted() == "rough exact exact"
  })
}

test "an answer isn't published unless both its planner and its check succeed" {
  in_dairy(() => {
    behave("tuned", each(:crashes, :is_wrong, :hangs_the_check))
    expect run_command("run dairy --by 09:15").exit_code == 0
    expect attempted() == "tuned rough" and answer() == "rough routes\n"
  })
}

test "a fallback that always fails is tried three times, and nothing is published" {
  in_dairy(() => {
    behave("rough", :is_wrong)
    expect run_command("run dairy --by 09:08").exit_code == 1
    expect attempted() == "rough rough rough" and answer() is none
  })
}
