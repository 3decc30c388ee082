// How a run went, and why its answer isn't better.
import ./attempt
import ./inputs { Look }
import ./moves { Contender, Problem }
import ./process { Exit }
import ./record { Record, Stint }
import ./shift { Grade }
import ./span { Span }
import ./watch { Upset }
import ./wording

// A mode with more tries than this only has its last one described.
const tries_to_list = 3

pub data Report {
  record: Record,
  changes: Int = 0,           // How many to the inputs the run has acted on.
  was_removed: Bool = false,  // An answer was, at any time in the run.
  halted_by: Upset? = none,
  standing: Grade? = none,       // The one that's in place at the end.
  is_unconfirmed: Bool = false,  // The last look didn't show that it still is.
  is_from_earlier_run: Bool = false,
  stale_inputs: List<Text> = [],
  recheck: Exit? = none,  // How today's check ended, on a stale answer or an earlier run's.
}

type Obstacle =
  | interrupted
  | already_answered
  | time_at_start
  | reserve_at_start
  | time_at_end
  | reserve_at_end
  | out_of_tries

pub fn Report.judge_inputs(edit self, look: Look) {
  @stale_inputs = if @standing is some(grade) { look.mismatches(grade.basis) } else { [] }
}

fn Report.is_stale(self) -> Bool { not @stale_inputs.is_empty() }

fn Report.has_published(self) -> Bool {
  @standing is not none and @standing == @record.last_published()
}

pub fn Report.needs_recheck(self) -> Bool { @is_stale() or @is_unconfirmed or not @has_published() }

pub fn Report.exit_code(self) -> u8 {
  if @halted_by is not none { return 1 }
  is_checked = if @recheck is some(verdict) { verdict is :exited(0) } else { not @needs_recheck() }
  if not is_checked { return 1 }
  if @is_stale() {
    4
  } else if @is_unconfirmed {
    1
  } else if @record.latest.late_by is none {
    0
  } else {
    3
  }
}

// What to say of an answer that's stale or unconfirmed, or that today's check didn't pass.
fn Report.doubt(self) -> Text? {
  if @is_stale() {
    stale = "it's {wording.staleness(@stale_inputs)}"
    verdict = @recheck else return stale
    return "{stale}. Today's check {attempt.describe_verdict(verdict)}"
  }

  if @is_unconfirmed { return "the run's last look couldn't confirm that" }
  verdict = try @recheck
  if verdict is :exited(0) { return none }
  "today's check {attempt.describe_verdict(verdict)}. Removing `answer` plans the shift afresh"
}

pub fn Report.warning(self) -> Text? {
  if @halted_by is not none or @standing is none { return none }
  origin: Str = if @is_from_earlier_run { "from an earlier run, and" } else { "in place, but" }
  "the answer is {origin} {try @doubt()}"
}

// A line about the answer, and then one for each mode that could have given a better one.
pub fn Report.explain(self, problem: Problem) -> Text {
  contenders = problem.best_first()
  var lines: List<Text> = [@headline(contenders[0].mode.quality)]
  for contender in contenders {
    if @record.latest.counted_on is some(grade) and grade.quality >= contender.mode.quality {
      break
    }

    if @standing is some(grade) and grade.quality >= contender.mode.quality and not @is_stale() {
      break
    }

    lines.push("  {contender.mode.name} ({contender.mode.quality}) {@fate(problem, contender)}.")
  }

  if @upsets(has_fates: lines.size > 1) is some(line) { lines.insert(1, line) }
  lines.join("\n")
}

fn Report.upsets(self, has_fates: Bool) -> Text? {
  var sentences = List<Text>()
  if @changes > 0 {
    sentences.push("The run acted on {@changes.with_noun("change", "changes")} to its inputs.")
  }

  if @was_removed { sentences.push("An answer was removed during the run.") }
  if sentences.is_empty() { return none }
  if has_fates and @record.has_begun_again() {
    sentences.push(if @was_removed { "Since planning began again:" } else { "Since the last:" })
  }

  sentences.join(" ")
}

fn Report.headline(self, top_quality: Int) -> Text {
  if @halted_by is some(upset) { return "The run was cut short: {upset.text}." }
  grade = @standing else return "No answer was published."
  early: Str = if grade.is_stopped_early { ", stopped early" } else { "" }
  var line: Text = "Published: {grade.mode}{early}, quality {grade.quality} of {top_quality}"
  if @record.latest.late_by is some(delay) {
    line.add(", {span.describe(delay)} after the deadline")
  }

  if @is_from_earlier_run { line.add(", from an earlier run") }
  if @doubt() is some(doubt) { line.add(", but {doubt}") }
  "{line}."
}

fn Report.fate(self, problem: Problem, contender: Contender) -> Text {
  stint = @record.latest
  tries = stint.tries_of(contender.mode)

  // Lesser routes can only follow better ones after a removal, or as stopped routes after a change.
  if tries.last() is some(made) and made.outcome() is :succeeded {
    loss: Str = if @was_removed { "are no longer in place" } else { "went stale and were replaced" }
    return "{made.describe()}, but its routes {loss}"
  }

  if tries.size > tries_to_list {
    return "had {tries.size} tries, and the last {tries[tries.size - 1].describe()}"
  }

  if not tries.is_empty() { return tries.map(made => made.describe()).join("; then it ") }

  need = contender.forecast.quickest() + problem.wrap_up_for(contender.mode)
  needs = "wasn't tried: it needs at least {span.describe(need)}"
  start: Str = if @record.has_begun_again() { "planning began again" } else { "the run began" }
  match find_obstacle(stint, problem, contender) {
    :interrupted => "wasn't tried before the run was interrupted"
    :already_answered => "wasn't tried: the fallback only runs while there's no answer"
    :time_at_start => "{needs}, and {start} with {time_left(stint.left_at_start, need)}"
    :reserve_at_start => "{needs}, and that didn't fit before the fallback's reserve"
    :time_at_end =>
      "{needs}, and the other attempts ended with {time_left(stint.left_at_end, need)}"
    :reserve_at_end => "{needs}, and the other attempts left less before the fallback's reserve"
    :out_of_tries => "wasn't tried: the fallback ran out of tries first"
  }
}

// Why a mode that would have improved the answer wasn't tried.
fn find_obstacle(stint: Stint, problem: Problem, contender: Contender) -> Obstacle {
  claim bears_out(stint, result, problem, contender)

  if stint.is_interrupted { return :interrupted }

  // An earlier run's answer can rank below the fallback if its mode has since left the job.
  mode = contender.mode
  if mode.name == problem.fallback.mode.name { return :already_answered }

  quickest = contender.forecast.quickest()
  has_answer = stint.counted_on is not none
  if problem.longest_limit(mode, stint.left_at_start, has_answer: true) < quickest {
    return :time_at_start
  }

  if problem.longest_limit(mode, stint.left_at_start, has_answer) < quickest {
    return :reserve_at_start
  }

  if problem.longest_limit(mode, stint.left_at_end, has_answer: true) < quickest {
    return :time_at_end
  }

  if problem.longest_limit(mode, stint.left_at_end, has_answer) < quickest {
    return :reserve_at_end
  }

  // The fallback's last try waits until nothing else fits, so the clock has been set back since.
  :out_of_tries
}

// What has to be so for each reason to be true.
spec fn bears_out(
  stint: Stint,
  obstacle: Obstacle,
  problem: Problem,
  contender: Contender,
) -> Bool {
  need = problem.least_micros(contender)
  reserve = problem.fallback.forecast.allowance.micros() + problem.wrap_up.micros()
  at_start = stint.left_at_start.micros()
  at_end = stint.left_at_end.micros()
  match obstacle {
    :interrupted => stint.is_interrupted
    :already_answered => contender.mode.name == problem.fallback.mode.name
    :time_at_start => at_start < need
    :reserve_at_start => stint.counted_on is none and at_start - reserve < need
    :time_at_end => at_end < need <= at_start
    :reserve_at_end => stint.counted_on is none and at_end - reserve < need <= at_start
    :out_of_tries => at_end >= need
  }
}

// Rounding mustn't make too little time read as just enough.
fn time_left(left: Duration, need: Span) -> Text {
  if left <= 0s { return "no time left" }
  shown = span.describe(left)
  if shown == span.describe(need) { "slightly too little time left" } else { "{shown} left" }
}
