// These tests run the real main on a simulated machine, whose clock starts just after 09:00.
import json
import server/scenarios { CommandResult, move_clock, read_file, run_command, start_command, wait }
import ./fake_dairy {
  Behavior, answer, answer_in, attempted, behave, behave_all, give_history, give_job, in_dairy,
  reject, saved_report,
}
import ./history { Outcome, PastRun }
import ./samples { dairy, spotless }

with scenarios

// Rough only runs if tuned misses, so the quality is .6 * 70 + .4 * .8 * 40, and the risk .4 * .2.
test "plan shows the forecasts and the first attempt" {
  in_dairy(() => {
    expect run_command("plan dairy --by 09:15") == CommandResult {
      stdout: """
        Shift 2027-03-01, due 2027-03-01 09:15:00 UTC
        mode   quality  quickest  allowance  chance in time
        exact      100       20m         1h            0.0%
        tuned       70        5m        15m           60.0%
        rough       40        1m         3m           80.0%
        09:00:00 tuned: going straight for a better answer, with the fallback in reserve
                 to be abandoned at 09:11:32; expected quality 54.8, risk of a miss 8.0%

        """,
    }
  })
}

test "a missing job, a bad deadline or a bad shift is refused" {
  (arguments, complaint) = each(
    ("bakery --by 1h", "bakery/job.json"),
    ("dairy --by dawn", "--by has to be"),
    ("dairy --by 1h --shift ../x", "--shift"),
  )
  in_dairy(() => {
    result = run_command("plan {arguments}")
    expect result.exit_code == 2 and result.stderr.contains(complaint)
  })
}

test "with no history it secures an answer and improves on it, and later it goes straight" {
  in_dairy(() => {
    expect run_command("run dairy --by 11:00").exit_code == 0
    expect attempted() == "rough exact" and answer() == "exact routes\n"
    expect read_file("dairy/history.jsonl")?.count(`"outcome":"succeeded"`) == 2

    give_history(spotless())
    expect run_command("run dairy --by 12:00 --shift noon").exit_code == 0
    expect attempted() == "rough exact exact"
  })
}

test "an answer isn't published unless both its planner and its check succeed" {
  in_dairy(() => {
    behave("tuned", each(:crashes, :is_wrong, :hangs_the_check))
    expect run_command("run dairy --by 09:15").exit_code == 0
    expect attempted() == "tuned rough" and answer() == "rough routes\n"
  })
}

test "a fallback that always fails is tried three times, and nothing is published" {
  in_dairy(() => {
    behave("rough", :is_wrong)
    expect run_command("run dairy --by 09:08").exit_code == 1
    expect attempted() == "rough rough rough" and answer() is none
  })
}

test "modes that hang are abandoned in time for the fallback, and the drop is explained" {
  in_dairy(() => {
    give_history(spotless())
    behave("exact", :hangs)
    behave("tuned", :ignores_sigterm)
    result = run_command("run dairy --by 2h")
    explanation = """
      Published: rough, quality 40 of 100.
        exact (100) was abandoned after 1h41m.
        tuned (70) was abandoned after 15m18s.

      """
    expect result.exit_code == 0 and result.stderr == "" and result.stdout.ends_with(explanation)
    expect attempted() == "exact tuned rough" and answer() == "rough routes\n"
    expect saved_report() == "Shift 2027-03-01, due 2027-03-01 11:00:00 UTC\n{explanation}"
  })
}

test "each way of falling short has its own explanation" {
  (behavior, fate) = each(
    (Behavior.crashes, "failed with code 9 after 10m"),
    (Behavior.is_wrong, "finished in 10m, but the check rejected it with code 1"),
    (Behavior.hangs_the_check, "finished in 10m, but the check took too long"),
    (Behavior.ignores_sigterm, "was abandoned after 11m36s"),
  )
  in_dairy(() => {
    behave("tuned", behavior)
    expect run_command("run dairy --by 15m").stdout.ends_with("""
      Published: rough, quality 40 of 100.
        exact (100) wasn't tried: it needs at least 20m14s, and the run began with 14m59s left.
        tuned (70) {fate}.

      """)
  })
}

test "a fallback that seems too slow is announced at once, tried, and reported as late" {
  in_dairy(() => {
    running = start_command("run dairy --by 1m")
    wait(1s)
    expect running.stderr()
      == "warning: even the fallback seems too slow: rough may need 3m14s, and only 59.9s is left\n"
    expect running.wait_for_exit(5m) == 3 and answer() == "rough routes\n"
    expect running.stdout().contains("Published: rough, quality 40 of 100, 1m after the deadline.")
  })
}

test "a fallback that seems too slow may still be on time" {
  in_dairy(() => {
    result = run_command("run dairy --by 150s")
    expect result.exit_code == 0 and result.stderr.contains("seems too slow")
  })
}

test "a deadline that has passed gets a warning, and then the fallback" {
  in_dairy(() => {
    result = run_command("run dairy --by 08:55")
    expect result.stderr.ends_with("rough may need 3m14s, and the deadline was 5m ago\n")
    expect result.exit_code == 3 and attempted() == "rough" and answer() == "rough routes\n"
  })
}

test "each try of a fallback that's short of time has its warning, and is in the report" {
  in_dairy(() => {
    behave("rough", :crashes)
    result = run_command("run dairy --by 4m")
    expect result.exit_code == 1 and result.stderr.count("seems too slow") == 2
    expect result.stdout.count("; then it failed with code 9") == 2
  })
}

test "a last resort that hangs is stopped after the job's overtime" {
  in_dairy(() => {
    var job = dairy()
    job.overtime.length = 90500ms
    give_job(job)
    behave("rough", :hangs)
    result = run_command("run dairy --by 1m")
    expect result.exit_code == 1 and result.stdout.ends_with("(40) was abandoned after 4m30s.\n")
  })
}

test "a second run keeps the first one's answer unless it can do better" {
  in_dairy(() => {
    _ = run_command("run dairy --by 15m")
    hurried = run_command("run dairy --by 4m")
    expect hurried.exit_code == 0 and answer() == "tuned routes\n"
    expect hurried.stdout.contains("Published: tuned, quality 70 of 100, from an earlier run.")
    expect run_command("plan dairy --by 4m").stdout.contains("Nothing can improve")

    expect run_command("run dairy --by 1h").stdout
      .ends_with("Published: exact, quality 100 of 100.\n")
    expect attempted() == "tuned exact" and answer() == "exact routes\n"
  })
}

test "yesterday's answer doesn't count for today" {
  in_dairy(() => {
    _ = run_command("run dairy --by 15m")
    move_clock(24h)
    expect run_command("run dairy --by 4m").stdout.contains("Published: rough")
    expect answer_in("dairy/shifts/2027-03-02") == "rough routes\n"
  })
}

test "a shift is named for the deadline's date, and not the day that the run starts" {
  in_dairy(() => {
    move_clock(14h + 55m)
    _ = run_command("run dairy --by 00:01")
    expect answer_in("dairy/shifts/2027-03-02") == "rough routes\n"
  })
}

test "the history gets each attempt's outcome, and the planner's time without the check's" {
  (behavior, outcome, seconds) = each(
    (Behavior.slows_the_check, Outcome.succeeded, 600),
    (Behavior.crashes, Outcome.failed, 600),
    (Behavior.hangs_the_check, Outcome.failed, 600),
    (Behavior.hangs, Outcome.abandoned, 692),
  )
  in_dairy(() => {
    behave("tuned", behavior)
    _ = run_command("run dairy --by 15m")
    lines = read_file("dairy/history.jsonl") else ""
    first = json.decode<PastRun>(lines.cut('\n').0)
    expect first.mode == "tuned" and first.outcome == outcome
    expect (first.took.length - seconds * 1s).abs() < 500ms
  })
}

test "a fallback that hangs gives way to another mode, that day and the next" {
  in_dairy(() => {
    behave("rough", :hangs)
    for shift in ["monday", "tuesday"] {
      result = run_command("run dairy --by 8h --shift {shift}")
      expect result.stderr == "" and result.stdout.contains("Published: exact")
    }
  })
}

test "SIGTERM stops the attempt and keeps the answer, and isn't held against the mode" {
  in_dairy(() => {
    behave("exact", :ignores_sigterm)
    running = start_command("run dairy --by 11:00")
    wait(330500ms)
    running.signal(:term)
    expect running.wait_for_exit(6s) == 143 and answer() == "rough routes\n"
    expect read_file("dairy/history.jsonl")?.contains("exact") == false
    expect saved_report() == """
      Shift 2027-03-01, due 2027-03-01 11:00:00 UTC
      Published: rough, quality 40 of 100.
        exact (100) was interrupted after 3m35s.
        tuned (70) wasn't tried before the run was interrupted.

      """
  })
}

test "raising the qualities in job.json doesn't let a lesser mode replace the best one's answer" {
  in_dairy(() => {
    _ = run_command("run dairy --by 1h")
    expect answer() == "exact routes\n"

    var job = dairy()
    job.better[0].quality = 110
    job.better[1].quality = 150
    give_job(job)
    expect run_command("run dairy --by 15m").exit_code == 0 and answer() == "exact routes\n"
    expect run_command("plan dairy --by 15m").stdout.contains("Nothing can improve")
  })
}

test "input that arrives a second late still gets the trucks their routes" {
  in_dairy(() => {
    behave_all(:lacks_input)
    running = start_command("run dairy --by 2h")
    _ = running.wait_for_exit(1s)
    behave_all(:works)
    expect running.wait_for_exit(2h) == 0 and answer() == "exact routes\n"
  })
}

test "an earlier run's answer that today's check rejects isn't vouched for" {
  in_dairy(() => {
    _ = run_command("run dairy --by 1h")
    reject(["exact"])
    expect run_command("run dairy --by 1h").exit_code == 1 and answer() == "exact routes\n"
  })
}
