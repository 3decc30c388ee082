// Runs whose inputs have changed since the last one, on the simulated machine.
import server/scenarios { remove_file, run_command, start_command, write_file }
import ./fake_dairy {
  answer, attempted, behave, behave_all, checks_run, in_dairy, in_dairy_with_farms, list_inputs,
  reject, saved_report, set_farms,
}

with scenarios

const stale = "stale: it isn't known to match farms.csv"

fn after_a_run(scene: fn()) {
  in_dairy_with_farms("Ash", () => {
    behave_all(:is_quick)
    expect run_command("run dairy --by 1h").exit_code == 0 and answer() == "exact Ash routes\n"
    scene()
  })
}

// The line that follows the title.
fn opening(command: Str) -> Text { run_command("{command} dairy --by 1h").stdout.lines()[1] }

test "an input that isn't a readable file is refused by name, and nothing runs" {
  in_dairy(() => {
    list_inputs(["farms.csv", "roads"])
    write_file("dairy/roads/north.csv", "B1234")
    result = run_command("{each("run", "plan")} dairy --by 2h")
    expect result.exit_code == 2 and attempted() == ""
    expect result.stderr == "best-answer: can't read an input: \"dairy/roads\": it's a folder\n"
  })
}

test "writing the same bytes again leaves the answer current" {
  after_a_run(() => {
    tried = attempted()
    set_farms("Ash")
    result = run_command("run dairy --by 1h")
    expect result.exit_code == 0 and result.stderr == "" and attempted() == tried
    expect result.stdout.ends_with("Published: exact, quality 100 of 100, from an earlier run.\n")
  })
}

test "run and plan begin by naming the inputs that differ" {
  command = each("run", "plan")
  after_a_run(() => {
    names = match each("moved", "removed", "added", "listed") {
      "moved" => {
        set_farms("Elm")
        "farms.csv"
      }
      "removed" => {
        remove_file("dairy/farms.csv")
        "farms.csv"
      }
      "added" => {
        set_farms("Elm")
        write_file("dairy/closures.csv", "")
        "farms.csv, closures.csv"
      }
      else => {
        list_inputs(["roads.csv", "farms.csv"])
        "roads.csv"
      }
    }

    expect opening(command) == "The published answer is stale: it isn't known to match {names}."
  })
}

test "an answer from before the job had inputs is stale" {
  in_dairy(() => {
    _ = run_command("run dairy --by 4m")
    list_inputs(["farms.csv"])
    expect opening("plan") == "The published answer is {stale}."
  })
}

test "reordering the inputs, or dropping some, leaves the answer current" {
  after_a_run(() => {
    list_inputs(each("closures.csv farms.csv", "farms.csv", "").words().map(name => "{name}"))
    expect run_command("plan dairy --by 1h").stdout.contains("Nothing can improve")
  })
}

test "a stale answer counts as none, and any mode replaces it" {
  after_a_run(() => {
    set_farms("Elm")
    expect run_command("plan dairy --by 1m").stderr.contains("seems too slow")
    for mode in ["exact", "tuned"] { behave(mode, :lacks_input) }
    result = run_command("run dairy --by 1h")
    expect result.exit_code == 0 and result.stderr == "" and answer() == "rough Elm routes\n"
    expect result.stdout.contains("Published: rough, quality 40 of 100.\n  exact (100) failed")
  })
}

test "late routes replace a stale answer" {
  after_a_run(() => {
    set_farms("Elm")
    result = run_command("run dairy --by 08:55")
    expect result.exit_code == 3 and result.stderr.contains("seems too slow")
    expect answer() == "rough Elm routes\n"
  })
}

test "a stale answer that can't be replaced stays, after rounds, and is checked once" {
  (rejected, exit_code, verdict) =
    each(("rough", 4, "passed it"), ("exact", 1, "rejected it with code 1"))
  after_a_run(() => {
    set_farms("Elm")
    behave_all(:lacks_input)
    reject([rejected])
    checks = checks_run()
    result = run_command("run dairy --by 4m")
    doubt = "it's {stale}. Today's check {verdict}"
    expect result.exit_code == exit_code and checks_run() == checks + 1
    expect answer() == "exact Ash routes\n" and result.stderr.contains("try again")
    expect result.stderr.ends_with("warning: the answer is from an earlier run, and {doubt}\n")
    for report in [result.stdout, saved_report()] {
      expect report.contains("of 100, from an earlier run, but {doubt}.\n  exact (100) ")
      expect report.contains("  rough (40) had ")
    }
  })
}

test "an interrupted run still says that the answer is stale, but doesn't check it" {
  after_a_run(() => {
    set_farms("Elm")
    behave_all(:hangs)
    checks = checks_run()
    running = start_command("run dairy --by 1h")
    _ = running.wait_for_exit(1s)
    running.signal(:term)
    expect running.wait_for_exit(1s) == 143 and checks_run() == checks
    expect running.stderr().ends_with("it's {stale}\n")
      and running.stdout().contains("but it's {stale}.")
  })
}

test "an answer that has become current again isn't replaced by the fallback, and is checked" {
  (rejected, exit_code) = each(("tuned", 0), ("exact", 1))
  after_a_run(() => {
    set_farms("Elm")
    behave("rough", :works)
    reject([rejected])
    tried = attempted()
    running = start_command("run dairy --by 200s")
    _ = running.wait_for_exit(1m)
    set_farms("Ash")
    expect running.wait_for_exit(2m) == exit_code and answer() == "exact Ash routes\n"
    expect attempted() == "{tried} rough"
    expect running.stdout().contains("Published: exact, quality 100 of 100, from an earlier run")
  })
}
