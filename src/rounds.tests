// Runs that wait and try again, on the simulated machine.
import unix { SignalKind }
import server/scenarios { move_clock, run_command, start_command }
import ./fake_dairy { answer, attempted, behave, behave_all, in_dairy, recorded, saved_report }

with scenarios

// The length that each warning gives its wait.
fn waits_in(warnings: Str) -> List<Text> {
  warnings.lines().filter_map(line => {
    (try line.strip_prefix("warning: there's no answer yet, so it will try again in ")).cut(',').0
  })
}

// With no history, the last wait has to end 3m28s before the deadline.
test "waits double up to a minute, and the last ends one wrap-up before the reserve" {
  in_dairy(() => {
    behave_all(:lacks_input)
    running = start_command("run dairy --by 09:07")
    expect running.wait_for_exit(211s) is none and running.wait_for_exit(2s) == 1

    waits = waits_in(running.stderr())
    expect waits[..waits.size - 1] == ["1s", "2s", "4s", "8s", "16s", "32s", "1m", "1m"]
    expect running.stderr().ends_with(", at 09:03:32\n")
    expect running.stdout().contains("  rough (40) had 30 tries, and the last failed with code 66 ")
  })
}

test "there's no wait once the moment for its end has passed" {
  (due, waits) = each(("208s", 0), ("209s", 1))
  in_dairy(() => {
    behave_all(:lacks_input)
    result = run_command("run dairy --by {due}")
    expect result.exit_code == 1 and waits_in(result.stderr).size == waits
  })
}

test "every mode has its tries afresh in each round, and the round with an answer is the last" {
  in_dairy(() => {
    behave_all(:lacks_input)
    running = start_command("run dairy --by 2h")
    _ = running.wait_for_exit(500ms)
    first_round = attempted()
    _ = running.wait_for_exit(2s)
    expect first_round.count("rough") == 3 and attempted() == "{first_round} {first_round}"

    behave("rough", :works)
    expect running.wait_for_exit(2h) == 0 and answer() == "rough routes\n"
    expect attempted() == "{first_round} {first_round} rough exact tuned"
    expect waits_in(running.stderr()) == ["1s", "2s"]
  })
}

test "the report lists three tries, and counts four" {
  (outage, listed) = each((2500ms, true), (5s, false))
  in_dairy(() => {
    behave_all(:lacks_input)
    running = start_command("run dairy --by 2h")
    _ = running.wait_for_exit(outage)
    behave_all(:works)
    behave("exact", :crashes)
    expect running.wait_for_exit(2h) == 0

    report = saved_report()
    expect report.count("; then it ") == if listed { 2 } else { 0 }
    expect report.contains("exact (100) had 4 tries, and the last failed with code 9 after 40m.")
      == not listed
  })
}

test "after the first round, the history gets successes and abandoned attempts, and no failures" {
  in_dairy(() => {
    behave_all(:lacks_input)
    running = start_command("run dairy --by 2h")
    _ = running.wait_for_exit(10m)
    behave("rough", :works)
    behave("exact", :hangs)
    expect running.wait_for_exit(2h) == 0
    expect recorded()
      == "rough failed, rough failed, exact failed, tuned failed, rough failed, "
        + "rough succeeded, exact abandoned"
  })
}

test "a signal ends a wait at once, with the report" {
  (signal, exit_code) = each((SignalKind.hup, 129), (SignalKind.int, 130), (SignalKind.term, 143))
  in_dairy(() => {
    behave_all(:lacks_input)
    running = start_command("run dairy --by 2h")
    _ = running.wait_for_exit(70s)
    tried = attempted()
    running.signal(signal)
    expect running.wait_for_exit(100ms) == exit_code and attempted() == tried
    expect saved_report().contains("had 21 tries")
  })
}

test "a wait ends at once when the wall clock jumps past its cutoff" {
  in_dairy(() => {
    behave_all(:lacks_input)
    running = start_command("run dairy --by 10m")
    _ = running.wait_for_exit(70s)
    behave_all(:is_quick)
    move_clock(10m - 70s - 207s)
    _ = running.wait_for_exit(500ms)
    expect answer() == "rough routes\n"
  })
}

test "setting the wall clock back doesn't stretch a wait" {
  in_dairy(() => {
    behave_all(:lacks_input)
    running = start_command("run dairy --by 10m")
    _ = running.wait_for_exit(70s)
    behave_all(:is_quick)
    move_clock(-1h)
    expect running.wait_for_exit(1m) == 0
  })
}
