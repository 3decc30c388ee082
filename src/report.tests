// What the report says, compared with what happened on the simulated machine.
import server/scenarios { run_command }
import ./ending { Attempt, Ending }
import ./fake_dairy {
  Behavior, answer, attempted, behave, give_history, give_job, in_dairy, saved_report,
}
import ./grade { Grade }
import ./job { Quality }
import ./samples { dairy, graded, past_runs, spotless, stoppable }
import ./span
import ./wording

with scenarios

// What the output says about a mode, after its name and quality.
fn fate_in(output: Str, mode: Str) -> Text {
  lines = output.lines()
  line = lines.first_where(line => line.starts_with("  {mode} (")) else return "not mentioned"
  line.cut_text(") ").1 else panic("a fate follows the quality")
}

// Runs the job, and compares each reason for not trying a mode with what happened. With or without
// the history, tuned needs at least 5m14s, and exact 20m14s.
fn expect_true_reasons(at_start: Duration, reserve: Duration) {
  due = Clock.now() + at_start
  output = run_command("run dairy --by {at_start}").stdout
  at_end = due - Clock.now()
  routes = answer() else ""

  for (mode, need) in [("exact", 20m + 14s), ("tuned", 5m + 14s)] {
    if routes.contains(mode) { break }
    fate = fate_in(output, mode)
    expect fate != "not mentioned"
    expect fate.starts_with("wasn't tried") == not attempted().contains(mode)
    if attempted().contains(mode) { continue }

    expect fate.contains("it needs at least {span.describe(need)}, and ")
    if fate.contains("the run began with") {
      expect at_start < need
    } else if fate.contains("that didn't fit before the fallback's reserve") {
      expect routes == "" and at_start - reserve < need
    } else if fate.contains("the other attempts ended with") {
      expect attempted() != "" and at_end < need
    } else {
      expect fate.contains("the other attempts left less before the fallback's reserve")
      expect routes == "" and at_end - reserve < need
    }
  }
}

test "whatever the modes do, the reason given for not trying one is true" (
  rough: Behavior,
  tuned: Behavior,
  exact: Behavior,
  length: u8,
  has_history: Bool,
) {
  in_dairy(() => {
    if has_history { give_history(spotless()) }
    behave("rough", rough)
    behave("tuned", tuned)
    behave("exact", exact)
    expect_true_reasons(Int(length) * 10s, reserve: 3m + 14s)
  })
}

// A run with no answer ends after its last call. So only a reserve that's longer than the sample
// job's can leave enough time for a mode at the end.
test "a mode that a failing fallback's long reserve has crowded out is said to be so" {
  in_dairy(() => {
    give_history(past_runs("rough", :succeeded, 10m, 30))
    behave("rough", :crashes)
    expect_true_reasons(21m, reserve: 15m + 14s)
    expect fate_in(saved_report(), "tuned").ends_with("left less before the fallback's reserve.")
  })
}

test "a mode that fitted at first isn't said not to, after a fallback that hangs" {
  in_dairy(() => {
    var job = dairy()
    job.fallback.estimate.length = 1s
    job.better[0].estimate.length = 4s
    job.stop_grace.length = 200ms
    job.check_limit.length = 200ms
    job.margin.length = 100ms
    give_job(job)
    give_history(past_runs("rough", :succeeded, 1s, 30) + past_runs("tuned", :succeeded, 4s, 30))
    behave("rough", :hangs)
    expect fate_in(run_command("run dairy --by 6s").stdout, "tuned")
      == "wasn't tried: it needs at least 2.3s, and the other attempts ended with no time left."
  })
}

test "each shortage of time has its own explanation" {
  (rough, due, shortage) = each(
    (Behavior.works, "5m", "the run began with 4m59s left"),
    (Behavior.works, "7m", "the other attempts ended with 4m59s left"),
    (Behavior.crashes, "8m", "that didn't fit before the fallback's reserve"),
    (Behavior.crashes, "9m", "the other attempts ended with 2m59s left"),
  )
  in_dairy(() => {
    give_history(spotless())
    behave("rough", rough)
    expect fate_in(run_command("run dairy --by {due}").stdout, "tuned")
      == "wasn't tried: it needs at least 5m14s, and {shortage}."
  })
}

test "a new fallback that's rated above the published answer isn't said to be short of time" {
  in_dairy(() => {
    _ = run_command("run dairy --by 4m")
    var job = dairy()
    job.fallback.name = "new"
    job.fallback.quality = 41
    give_job(job)
    expect fate_in(run_command("run dairy --by 4m").stdout, "new")
      == "wasn't tried: the fallback only runs while there's no answer."
  })
}

// For a run whose last look found the answer that it counted on.
fn report_on(take stint: Stint) -> Report {
  finding = stint.counted_on.map(grade => Finding {
    answer: grade,
    is_from_earlier_run: false,
    status: :checked,
  })

  Report { record: Record { latest: stint }, finding, disruptions: Disruptions {} }
}

// The exact mode's fate in a run that found no answer.
fn exact_fate(left_at_start: Duration, left_at_end: Duration) -> Text {
  report = report_on(Stint { counted_on: none, left_at_start, left_at_end })
  fate_in(wording.explain(report, Problem(dairy(), [])), "exact")
    .replace("wasn't tried: ", "")
    .replace("it needs at least 20m14s, and ", "")
}

test exact_fate {
  1213s, 0s       => "the run began with 20m13s left."
  1214s, 0s       => "that didn't fit before the fallback's reserve."
  1408s - 1us, 0s => "that didn't fit before the fallback's reserve."
  1408s, 1213s    => "the other attempts ended with 20m13s left."
  1408s, 1214s    => "the other attempts left less before the fallback's reserve."
  1408s, 1408s    => "the fallback ran out of tries first."
}

test "a mode with a stopped_quality is said to need time for both the stop and the check" {
  report = report_on(Stint { counted_on: none, left_at_start: 1218s, left_at_end: 0s })
  expect fate_in(wording.explain(report, Problem(stoppable(exact: 80), [])), "exact")
    == "wasn't tried: it needs at least 20m19s, and the run began with 20m18s left."
}

test "every mode above the answer gets a line, best first, and no other does" {
  (quality, modes) = each(
    (39, "exact tuned rough"),
    (40, "exact tuned"),
    (69, "exact tuned"),
    (70, "exact"),
    (99, "exact"),
    (100, ""),
  )
  grade = graded("earlier", Quality(quality))
  stint = Stint { counted_on: grade, left_at_start: 0s, left_at_end: 0s }
  report = Report { ..report_on(stint), finding: none }
  explanation = wording.explain(report, Problem(dairy(), []))
  expect explanation.lines()[1..].map(line => line.trim().cut(' ').0).join(" ") == modes
}

test "stopped routes are reported as such, and their own mode still gets a line" {
  grade = graded("exact", 80, is_stopped_early: true)
  report = report_on(Stint { counted_on: grade, left_at_start: 0s, left_at_end: 0s })
  [headline, line] =
    wording.explain(report, Problem(dairy(), [])).lines() else panic("it has two lines")
  expect headline == "Published: exact, stopped early, quality 80 of 100."
  expect line.starts_with("  exact (100) ")
}

// The exit code after publishing an answer with `left` to go.
fn exit_code_after(had_answer: Bool, left: Duration) -> u8 {
  earlier: Grade? = if had_answer { graded("rough", 40) } else { none }
  var stint = Stint { counted_on: earlier, left_at_start: 1h, left_at_end: left }
  ending: Ending = :finished(:published(graded("tuned", 70)))
  stint.add(Attempt { mode: dairy().better[0], started: Moment.epoch(), took: 10m, ending }, left)
  report_on(stint).exit_code()
}

test exit_code_after {
  false, 0s   => 0
  false, -1us => 3
  true, -1us  => 0
}
