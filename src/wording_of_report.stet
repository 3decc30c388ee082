// What a run says at its end.
part of wording

// A mode with more tries than this only has its last one described.
const tries_to_list = 3

pub fn announce_doubt(report: Report) {
  if report.disruptions.halted_by is not none { return }
  finding = report.finding else return
  reason = doubt(finding.status) else return
  origin: Str = if finding.is_from_earlier_run {
    "from an earlier run, and"
  } else {
    "in place, but"
  }

  io.print_error("warning: the answer is {origin} {reason}")
}

// A line about the answer, and then one for each mode that could have given a better one.
pub fn explain(report: Report, problem: Problem) -> Text {
  contenders = problem.best_first()
  var lines: List<Text> = [headline(report, contenders[0].mode.quality)]
  for contender in contenders {
    if report.has_matched(contender.mode) { break }
    shortfall = describe_shortfall(report, problem, contender)
    lines.push("  {contender.mode.name} ({contender.mode.quality}) {shortfall}.")
  }

  needs_lead_in = lines.size > 1 and report.record.has_begun_again()
  if describe_disruptions(report.disruptions, needs_lead_in) is some(line) { lines.insert(1, line) }
  lines.join("\n")
}

// The lead-in says which part of the run the lines that follow are about.
fn describe_disruptions(disruptions: Disruptions, needs_lead_in: Bool) -> Text? {
  changes = disruptions.input_changes
  was_removed = disruptions.was_answer_removed
  var sentences = List<Text>()
  if changes > 0 {
    sentences.push("The run acted on {changes.with_noun("change", "changes")} to its inputs.")
  }

  if was_removed { sentences.push("An answer was removed during the run.") }
  if sentences.is_empty() { return none }
  if needs_lead_in {
    sentences.push(if was_removed { "Since planning began again:" } else { "Since the last:" })
  }

  sentences.join(" ")
}

fn headline(report: Report, top_quality: Int) -> Text {
  if report.disruptions.halted_by is some(cause) {
    return "The run was cut short: {describe_upset(:halted(cause))}."
  }

  finding = report.finding else return "No answer was published."
  grade = finding.answer
  early: Str = if grade.is_stopped_early { ", stopped early" } else { "" }
  var line: Text = "Published: {grade.mode}{early}, quality {grade.quality} of {top_quality}"
  if report.record.latest.late_by is some(delay) {
    line.add(", {span.describe(delay)} after the deadline")
  }

  if finding.is_from_earlier_run { line.add(", from an earlier run") }
  if doubt(finding.status) is some(reason) { line.add(", but {reason}") }
  "{line}."
}

// An answer is only left unchecked by an interrupted run, which doesn't mention the check.
fn doubt(status: Status) -> Text? {
  match status {
    :checked | :unchecked => none
    :rejected(verdict) => {
      "today's check {describe_verdict(verdict)}. Removing `answer` plans the shift afresh"
    }
    :unconfirmed => "the run's last look couldn't confirm that"
    :stale(inputs, none) => "it's {staleness(inputs)}"
    :stale(inputs, some(verdict)) => {
      "it's {staleness(inputs)}. Today's check {describe_verdict(verdict)}"
    }
  }
}

fn describe_shortfall(report: Report, problem: Problem, contender: Contender) -> Text {
  tries = report.record.latest.tries_of(contender.mode)

  // Lesser routes can only follow better ones after a removal, or as stopped routes after a change.
  if tries.last() is some(made) and made.outcome() is :succeeded {
    loss: Str = if report.disruptions.was_answer_removed {
      "are no longer in place"
    } else {
      "went stale and were replaced"
    }

    return "{describe_attempt(made)}, but its routes {loss}"
  }

  if tries.size > tries_to_list {
    return "had {tries.size} tries, and the last {describe_attempt(tries[tries.size - 1])}"
  }

  if tries.is_empty() { return describe_untried(report.record, problem, contender) }
  tries.map(made => describe_attempt(made)).join("; then it ")
}

fn describe_untried(record: Record, problem: Problem, contender: Contender) -> Text {
  stint = record.latest
  need = contender.forecast.quickest() + problem.wrap_up_for(contender.mode)
  needs = "wasn't tried: it needs at least {span.describe(need)}"
  start: Str = if record.has_begun_again() { "planning began again" } else { "the run began" }
  match find_obstacle(stint, problem, contender) {
    :interrupted => "wasn't tried before the run was interrupted"
    :already_answered => "wasn't tried: the fallback only runs while there's no answer"
    :time_at_start => "{needs}, and {start} with {time_left(stint.left_at_start, need)}"
    :reserve_at_start => "{needs}, and that didn't fit before the fallback's reserve"
    :time_at_end =>
      "{needs}, and the other attempts ended with {time_left(stint.left_at_end, need)}"
    :reserve_at_end => "{needs}, and the other attempts left less before the fallback's reserve"
    :out_of_tries => "wasn't tried: the fallback ran out of tries first"
  }
}

// Rounding mustn't make too little time read as just enough.
fn time_left(left: Duration, need: Span) -> Text {
  if left <= 0s { return "no time left" }
  shown = span.describe(left)
  if shown == span.describe(need) { "slightly too little time left" } else { "{shown} left" }
}
