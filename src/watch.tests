// Runs whose inputs change under them, on the simulated machine. With no history, the last call is
// 3m28s before the deadline.
import server/scenarios { move_clock, run_command, start_command, write_file }
import ./fake_dairy {
  Behavior, answer, attempted, behave, behave_all, checks_run, hide_farms, in_dairy,
  in_dairy_with_farms, recorded, saved_report, set_farms,
}

with scenarios

const warning = "warning: the inputs have changed: farms.csv\n"
const stale = "it's stale: it isn't known to match farms.csv. Today's check passed it"

// Tuned goes first, and takes 10m.
test "a change stops the planner or the check, which stays out of the history" {
  (behavior, running_for) =
    each((Behavior.works, 1m), (Behavior.ignores_sigterm, 1m), (Behavior.slows_the_check, 603s))
  in_dairy_with_farms("Ash", () => {
    behave("tuned", behavior)
    running = start_command("run dairy --by 15m")
    _ = running.wait_for_exit(running_for)
    behave_all(:is_quick)
    set_farms("Elm")
    _ = running.wait_for_exit(600ms)
    expect running.stderr() == warning and answer() is none

    expect running.wait_for_exit(7s) == 0 and answer()?.ends_with(" Elm routes\n") == true
    expect recorded().split(',').all(run => run.ends_with(" succeeded"))
    expect recorded().count(" succeeded") == attempted().count(" ")
    expect running.stdout().contains("tuned was discarded after ")
    expect running.stdout().contains("\nThe run acted on 1 change to its inputs.")
  })
}

test "routes that pass the check are discarded if the look before publishing finds a change" {
  in_dairy_with_farms("Ash", () => {
    behave_all(:is_quick)
    running = start_command("run dairy --by 4m")
    _ = running.wait_for_exit(50ms)
    set_farms("Elm")
    _ = running.wait_for_exit(500ms)
    expect checks_run() == 1 and answer() is none
    expect running.wait_for_exit(1s) == 0 and answer() == "rough Elm routes\n"
    expect recorded() == "rough succeeded"
  })
}

test "a new round waits for a quiet second, and a burst counts as one change" {
  in_dairy_with_farms("Ash", () => {
    running = start_command("run dairy --by 5m")
    for count in 0..10 {
      _ = running.wait_for_exit(900ms)
      set_farms("Elm{count}")
    }

    write_file("dairy/closures.csv", "B1234")
    expect running.wait_for_exit(999ms) is none and attempted() == "rough"
    expect running.wait_for_exit(600ms) is none and attempted() == "rough rough"
    expect running.wait_for_exit(3m) == 0 and answer() == "rough Elm9 routes\n"
    expect running.stderr() == warning + warning.replace("farms", "closures")
    expect running.stdout().contains("acted on 1 change ")
  })
}

test "inputs that never settle hold up the fallback until the last call, and no longer" {
  in_dairy_with_farms("Ash", () => {
    running = start_command("run dairy --by {208s + 10s}")
    for count in 0..24 {
      _ = running.wait_for_exit(400ms)
      set_farms("Elm{count}")
    }

    expect running.wait_for_exit(300ms) is none and attempted() == "rough"
    expect running.wait_for_exit(200ms) is none and attempted() == "rough rough"
    expect running.wait_for_exit(121s) == 0 and answer() == "rough Elm23 routes\n"
    expect running.stderr() == warning
  })
}

test "after the last call, a change stops nothing, and the routes are published as stale" {
  in_dairy_with_farms("Ash", () => {
    running = start_command("run dairy --by {208s + 10s}")
    _ = running.wait_for_exit(10100ms)
    set_farms("Elm")
    expect running.wait_for_exit(2m) == 4 and answer() == "rough Ash routes\n"
    expect attempted() == "rough" and checks_run() == 2 and recorded() == "rough succeeded"
    expect running.stderr() == "warning: the answer is in place, but {stale}\n"
    expect running.stdout().contains("Published: rough, quality 40 of 100, but {stale}.\n  exact")
  })
}

test "an attempt that begins after a late change gives current routes" {
  in_dairy_with_farms("Ash", () => {
    behave("rough", :crashes)
    running = start_command("run dairy --by 200s")
    _ = running.wait_for_exit(1m)
    behave("rough", :is_quick)
    set_farms("Elm")
    expect running.wait_for_exit(2m) == 0 and answer() == "rough Elm routes\n"
  })
}

test "a change replaces the wait between rounds" {
  in_dairy_with_farms("Ash", () => {
    behave_all(:lacks_input)
    running = start_command("run dairy --by 2h")
    _ = running.wait_for_exit(70s)
    behave_all(:is_quick)
    set_farms("Elm")
    expect running.wait_for_exit(2s) == 0 and answer() == "exact Elm routes\n"
  })
}

test "each mode has its tries afresh, and the report only has those since the last change" {
  in_dairy_with_farms("Ash", () => {
    behave("rough", :is_quick)
    behave("exact", :lacks_input)
    running = start_command("run dairy --by 2h")
    _ = running.wait_for_exit(10s)
    set_farms("Elm")
    _ = running.wait_for_exit(10s)
    behave("tuned", :is_wrong)
    set_farms("Oak")
    expect running.wait_for_exit(11m) == 0 and answer() == "rough Oak routes\n"
    expect attempted() == "rough exact tuned rough exact tuned rough exact tuned"
    [.., headline, changes, exact, tuned] = running.stdout().lines() else panic("there's a report")
    expect headline == "Published: rough, quality 40 of 100."
    expect changes == "The run acted on 2 changes to its inputs. Since the last:"
    expect exact.starts_with("  exact (100) failed with code 66 ") and not exact.contains("then")
    expect tuned == "  tuned (70) finished in 10m, but the check rejected it with code 1."
    expect recorded() == "rough succeeded, exact failed, rough succeeded, rough succeeded"
  })
}

test "a mode that no longer fits after a change isn't said to have been short from the start" {
  in_dairy_with_farms("Ash", () => {
    running = start_command("run dairy --by 15m")
    _ = running.wait_for_exit(595s)
    set_farms("Elm")
    expect running.wait_for_exit(3m) == 0
    expect running.stdout().contains("at least 5m14s, and planning began again with 5m3s left.")
  })
}

test "a change that's undone stops the attempt, and the answer keeps its place" {
  in_dairy_with_farms("Ash", () => {
    running = start_command("run dairy --by 2h")
    _ = running.wait_for_exit(3m)
    set_farms("Elm")
    _ = running.wait_for_exit(600ms)
    behave_all(:lacks_input)
    set_farms("Ash")
    expect running.wait_for_exit(2s) == 0 and answer() == "rough Ash routes\n"
    expect attempted() == "rough exact exact tuned" and checks_run() == 1
  })
}

test "a change during the check of an earlier answer starts a round" {
  in_dairy_with_farms("Ash", () => {
    behave("rough", :slows_the_check)
    _ = run_command("run dairy --by 4m")
    behave("rough", :is_quick)
    running = start_command("run dairy --by 4m")
    _ = running.wait_for_exit(1s)
    set_farms("Elm")
    expect running.wait_for_exit(2s) == 0 and answer() == "rough Elm routes\n"
    expect running.stderr() == warning
  })
}

test "an unreadable input brings one warning, and only makes the answer stale if it lasts" {
  lasts = each(true, false)
  in_dairy_with_farms("Ash", () => {
    running = start_command("run dairy --by 5m")
    _ = running.wait_for_exit(10s)
    hide_farms()
    _ = running.wait_for_exit(10s)
    if not lasts { set_farms("Ash") }
    expect running.wait_for_exit(2m) == if lasts { 4 } else { 0 }
    expect attempted() == "rough" and answer() == "rough Ash routes\n"
    expect running.stderr().count("can't read an input: \"dairy/farms.csv\"") == 1
    expect running.stderr().contains(stale) == lasts and not running.stdout().contains("acted on")
  })
}

test "routes that were begun without a readable input are planned again once it's back" {
  in_dairy_with_farms("Ash", () => {
    running = start_command("run dairy --by 2h")
    _ = running.wait_for_exit(1m)
    hide_farms()
    _ = running.wait_for_exit(2m)
    behave("exact", :is_quick)
    set_farms("Ash")
    expect running.wait_for_exit(2s) == 0 and answer() == "exact Ash routes\n"
    expect attempted() == "rough exact exact"
  })
}

test "a signal ends the wait for a quiet second, with the report" {
  in_dairy_with_farms("Ash", () => {
    running = start_command("run dairy --by 2h")
    _ = running.wait_for_exit(3m)
    set_farms("Elm")
    _ = running.wait_for_exit(600ms)
    running.signal(:term)
    expect running.wait_for_exit(100ms) == 143 and attempted() == "rough exact"
    report = saved_report()
    expect report.contains("but it's stale") and report.contains("acted on 1 change")
  })
}

test "--watch is refused without inputs" {
  in_dairy(() => {
    result = run_command("{each("run", "plan")} dairy --by 2h --watch")
    expect result.exit_code == 2 and result.stderr.contains("--watch") and attempted() == ""
  })
}

test "--watch says that it's staying, acts on each change, and ends at the last call" {
  in_dairy_with_farms("Ash", () => {
    behave_all(:is_quick)
    running = start_command("run dairy --by 09:05 --watch")
    for farms in ["Elm", "Oak"] {
      _ = running.wait_for_exit(10s)
      expect running.stdout()
        .ends_with(" nothing left to try: watching the inputs until 09:01:32\n")
      set_farms(farms)
      _ = running.wait_for_exit(2s)
      expect answer() == "rough {farms} routes\n"
    }

    expect running.wait_for_exit(67s) is none and running.wait_for_exit(1100ms) == 0
    expect running.stderr() == warning + warning and running.stdout().contains("acted on 2 changes")
    expect checks_run() == 3
  })
}

test "--watch doesn't stay once the last call has passed" {
  in_dairy_with_farms("Ash", () => {
    result = run_command("run dairy --by 4m --watch")
    expect result.exit_code == 0 and not result.stdout.contains("watching")
  })
}

test "watching doesn't alter why a mode wasn't tried, and follows the wall clock" {
  in_dairy_with_farms("Ash", () => {
    running = start_command("run dairy --by 7m --watch")
    _ = running.wait_for_exit(130s)
    move_clock(90s)
    expect running.wait_for_exit(300ms) == 0
    expect running.stdout().ends_with("and the other attempts ended with 4m59s left.\n")
  })
}

test "a signal ends the watching at once, with a last look and the report" {
  in_dairy_with_farms("Ash", () => {
    behave_all(:is_quick)
    running = start_command("run dairy --by 1h --watch")
    _ = running.wait_for_exit(10s)
    is_moved = each(true, false)
    if is_moved { set_farms("Elm") }
    running.signal(:term)
    expect running.wait_for_exit(100ms) == 143 and answer() == "exact Ash routes\n"
    report = saved_report()
    expect report.contains("Published: exact") and report.contains("stale") == is_moved
  })
}
