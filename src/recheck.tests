// Runs that end with an earlier run's answer, on the simulated machine.
import server/scenarios { read_file, run_command, start_command }
import ./fake_dairy {
  answer, behave, checks_run, give_job, in_dairy, reject, remove_answer, saved_report,
}
import ./samples { dairy }

with scenarios

const advice = "Removing `answer` plans the shift afresh"

// The first run leaves tuned's routes, which take 9s to check.
fn after_a_run(scene: fn()) {
  in_dairy(() => {
    behave("tuned", :slows_the_check)
    expect run_command("run dairy --by 15m").exit_code == 0 and checks_run() == 1
    scene()
  })
}

test "an earlier answer that passes is checked once, without a word or a line in the history" {
  after_a_run(() => {
    past = read_file("dairy/history.jsonl")
    result = run_command("run dairy --by 4m")
    expect result.exit_code == 0 and result.stderr == "" and checks_run() == 2
    expect result.stdout.contains("Published: tuned, quality 70 of 100, from an earlier run.\n")
    expect read_file("dairy/history.jsonl") == past
  })
}

test "the report and a warning say how the check of an earlier answer ended, and it keeps its place" {
  (limit, verdict) = each((10s, "rejected it with code 1"), (8s, "took too long"))
  after_a_run(() => {
    var job = dairy()
    job.check_limit.length = limit
    give_job(job)
    reject(["tuned"])
    past = read_file("dairy/history.jsonl")
    result = run_command("run dairy --by 4m")
    doubt = "today's check {verdict}. {advice}"
    expect result.exit_code == 1 and checks_run() == 2
    expect result.stderr == "warning: the answer is from an earlier run, and {doubt}\n"
    for report in [result.stdout, saved_report()] {
      expect report.contains(
        "tuned, quality 70 of 100, from an earlier run, but {doubt}.\n  exact "
      )
    }

    expect answer() == "intricate tuned routes\n" and read_file("dairy/history.jsonl") == past
    remove_answer()
    expect run_command("run dairy --by 4m").exit_code == 0 and answer() == "rough routes\n"
  })
}

test "an earlier answer is checked after attempts that fail, and not after one that replaces it" {
  exact_works = each(true, false)
  after_a_run(() => {
    reject(["tuned"])
    behave("exact", if exact_works { :works } else { :crashes })
    expect run_command("run dairy --by 1h").exit_code == if exact_works { 0 } else { 1 }
    expect checks_run() == 2
  })
}

test "a signal during an attempt skips the check of an earlier answer" {
  after_a_run(() => {
    running = start_command("run dairy --by 1h")
    _ = running.wait_for_exit(1s)
    running.signal(:term)
    expect running.wait_for_exit(1s) == 143 and running.stderr() == "" and checks_run() == 1
  })
}

test "a signal during the check of an earlier answer stops it, and the report says so" {
  after_a_run(() => {
    running = start_command("run dairy --by 4m")
    _ = running.wait_for_exit(1s)
    running.signal(:term)
    expect running.wait_for_exit(1s) == 143
    expect saved_report().contains("but today's check was interrupted.")
  })
}

test "plan doesn't check an earlier answer" {
  after_a_run(() => {
    reject(["tuned"])
    expect run_command("plan dairy --by 4m").exit_code == 0 and checks_run() == 1
  })
}
