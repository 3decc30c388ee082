// How a run went, and why its answer isn't better.
import ./attempt
import ./finding { Finding, Status }
import ./job { Mode }
import ./moves { Contender, Problem }
import ./record { Record, Stint }
import ./span { Span }
import ./upset { Disruptions, Upset }
import ./wording

// A mode with more tries than this only has its last one described.
const tries_to_list = 3

pub data Report { record: Record, finding: Finding?, disruptions: Disruptions }

type Obstacle =
  | interrupted
  | already_answered
  | time_at_start
  | reserve_at_start
  | time_at_end
  | reserve_at_end
  | out_of_tries

pub fn Report.exit_code(self) -> u8 {
  if @disruptions.halted_by is not none { return 1 }
  finding = @finding else return 1
  match finding.status {
    :checked => if @record.latest.late_by is none { 0 } else { 3 }
    :stale(_, some(:exited(0))) => 4
    :stale(_, _) | :unchecked | :rejected(_) | :unconfirmed => 1
  }
}

// An answer is only left unchecked by an interrupted run, which doesn't mention the check.
fn doubt(status: Status) -> Text? {
  match status {
    :checked | :unchecked => none
    :rejected(verdict) => {
      "today's check {attempt.describe_verdict(verdict)}. Removing `answer` plans the shift afresh"
    }
    :unconfirmed => "the run's last look couldn't confirm that"
    :stale(inputs, none) => "it's {wording.staleness(inputs)}"
    :stale(inputs, some(verdict)) => {
      "it's {wording.staleness(inputs)}. Today's check {attempt.describe_verdict(verdict)}"
    }
  }
}

pub fn Report.warning(self) -> Text? {
  if @disruptions.halted_by is not none { return none }
  finding = try @finding
  origin: Str = if finding.is_from_earlier_run {
    "from an earlier run, and"
  } else {
    "in place, but"
  }

  "the answer is {origin} {try doubt(finding.status)}"
}

// Whether the run has an answer that's as good as this mode's would be.
fn Report.has_matched(self, mode: Mode) -> Bool {
  if @record.latest.counted_on is some(grade) and grade.quality >= mode.quality { return true }
  finding = @finding else return false
  finding.status is not :stale(_, _) and finding.answer.quality >= mode.quality
}

// A line about the answer, and then one for each mode that could have given a better one.
pub fn Report.explain(self, problem: Problem) -> Text {
  contenders = problem.best_first()
  var lines: List<Text> = [@headline(contenders[0].mode.quality)]
  for contender in contenders {
    if @has_matched(contender.mode) { break }
    lines.push("  {contender.mode.name} ({contender.mode.quality}) {@fate(problem, contender)}.")
  }

  if @upsets(has_fates: lines.size > 1) is some(line) { lines.insert(1, line) }
  lines.join("\n")
}

fn Report.upsets(self, has_fates: Bool) -> Text? {
  var sentences = List<Text>()
  if @disruptions.input_changes > 0 {
    sentences.push(
      "The run acted on {@disruptions.input_changes.with_noun("change", "changes")} to its inputs."
    )
  }

  if @disruptions.was_answer_removed { sentences.push("An answer was removed during the run.") }
  if sentences.is_empty() { return none }
  if has_fates and @record.has_begun_again() {
    sentences.push(
      if @disruptions.was_answer_removed {
        "Since planning began again:"
      } else {
        "Since the last:"
      }
    )
  }

  sentences.join(" ")
}

fn Report.headline(self, top_quality: Int) -> Text {
  if @disruptions.halted_by is some(cause) {
    return "The run was cut short: {Upset.halted(cause).describe()}."
  }

  finding = @finding else return "No answer was published."
  grade = finding.answer
  early: Str = if grade.is_stopped_early { ", stopped early" } else { "" }
  var line: Text = "Published: {grade.mode}{early}, quality {grade.quality} of {top_quality}"
  if @record.latest.late_by is some(delay) {
    line.add(", {span.describe(delay)} after the deadline")
  }

  if finding.is_from_earlier_run { line.add(", from an earlier run") }
  if doubt(finding.status) is some(reason) { line.add(", but {reason}") }
  "{line}."
}

fn Report.fate(self, problem: Problem, contender: Contender) -> Text {
  stint = @record.latest
  tries = stint.tries_of(contender.mode)

  // Lesser routes can only follow better ones after a removal, or as stopped routes after a change.
  if tries.last() is some(made) and made.outcome() is :succeeded {
    loss: Str = if @disruptions.was_answer_removed {
      "are no longer in place"
    } else {
      "went stale and were replaced"
    }

    return "{attempt.describe(made)}, but its routes {loss}"
  }

  if tries.size > tries_to_list {
    return "had {tries.size} tries, and the last {attempt.describe(tries[tries.size - 1])}"
  }

  if not tries.is_empty() {
    return tries.map(made => attempt.describe(made)).join("; then it ")
  }

  need = contender.forecast.quickest() + problem.wrap_up_for(contender.mode)
  needs = "wasn't tried: it needs at least {span.describe(need)}"
  start: Str = if @record.has_begun_again() { "planning began again" } else { "the run began" }
  match find_obstacle(stint, problem, contender) {
    :interrupted => "wasn't tried before the run was interrupted"
    :already_answered => "wasn't tried: the fallback only runs while there's no answer"
    :time_at_start => "{needs}, and {start} with {time_left(stint.left_at_start, need)}"
    :reserve_at_start => "{needs}, and that didn't fit before the fallback's reserve"
    :time_at_end =>
      "{needs}, and the other attempts ended with {time_left(stint.left_at_end, need)}"
    :reserve_at_end => "{needs}, and the other attempts left less before the fallback's reserve"
    :out_of_tries => "wasn't tried: the fallback ran out of tries first"
  }
}

// Why a mode that would have improved the answer wasn't tried.
fn find_obstacle(stint: Stint, problem: Problem, contender: Contender) -> Obstacle {
  claim bears_out(stint, result, problem, contender)

  if stint.is_interrupted { return :interrupted }

  // An earlier run's answer can rank below the fallback if its mode has since left the job.
  mode = contender.mode
  if mode.name == problem.fallback.mode.name { return :already_answered }

  quickest = contender.forecast.quickest()
  keeps_reserve = stint.counted_on is none
  if problem.longest_limit(mode, stint.left_at_start, keeps_reserve: false) < quickest {
    return :time_at_start
  }

  if problem.longest_limit(mode, stint.left_at_start, keeps_reserve) < quickest {
    return :reserve_at_start
  }

  if problem.longest_limit(mode, stint.left_at_end, keeps_reserve: false) < quickest {
    return :time_at_end
  }

  if problem.longest_limit(mode, stint.left_at_end, keeps_reserve) < quickest {
    return :reserve_at_end
  }

  // The fallback's last try waits until nothing else fits, so the clock has been set back since.
  :out_of_tries
}

// What has to be so for each reason to be true.
spec fn bears_out(
  stint: Stint,
  obstacle: Obstacle,
  problem: Problem,
  contender: Contender,
) -> Bool {
  need = problem.least_micros(contender)
  reserve = problem.fallback.forecast.allowance.micros() + problem.wrap_up.micros()
  at_start = stint.left_at_start.micros()
  at_end = stint.left_at_end.micros()
  match obstacle {
    :interrupted => stint.is_interrupted
    :already_answered => contender.mode.name == problem.fallback.mode.name
    :time_at_start => at_start < need
    :reserve_at_start => stint.counted_on is none and at_start - reserve < need
    :time_at_end => at_end < need <= at_start
    :reserve_at_end => stint.counted_on is none and at_end - reserve < need <= at_start
    :out_of_tries => at_end >= need
  }
}

// Rounding mustn't make too little time read as just enough.
fn time_left(left: Duration, need: Span) -> Text {
  if left <= 0s { return "no time left" }
  shown = span.describe(left)
  if shown == span.describe(need) { "slightly too little time left" } else { "{shown} left" }
}
