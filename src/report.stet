// How a run went, and why its answer isn't better.
import ./attempt { Attempt }
import ./inputs { Look }
import ./job { Mode }
import ./moves { Contender, Problem }
import ./process { Exit }
import ./shift { Grade }
import ./span { Span }
import ./watch { Upset }
import ./wording

// A mode with more tries than this only has its last one described.
const tries_to_list = 3

pub data Report {
  answer: Grade?,  // The one that the rounds count on. A stale one that they began with is none.
  late_by: Span? = none,
  changes: Int = 0,           // How many to the inputs the run has acted on.
  was_removed: Bool = false,  // An answer was, at any time in the run.
  // Those from before planning last began again. The other rounds and the times are since then.
  outdated_rounds: List<List<Attempt>> = [],
  earlier_rounds: List<List<Attempt>> = [],
  attempts: List<Attempt> = [],  // Those of the latest round.
  left_at_start: Duration,
  left_at_end: Duration,
  is_interrupted: Bool = false,
  halted_by: Upset? = none,
  published: Grade? = none,      // The last answer that this run published.
  standing: Grade? = none,       // The one that's in place at the end.
  is_unconfirmed: Bool = false,  // The last look didn't show that it still is.
  is_from_earlier_run: Bool = false,
  stale_inputs: List<Text> = [],
  recheck: Exit? = none,  // How today's check ended, on a stale answer or an earlier run's.
}

type Obstacle =
  | interrupted
  | already_answered
  | time_at_start
  | reserve_at_start
  | time_at_end
  | reserve_at_end
  | out_of_tries

// Adds an attempt that ended with `left` to go.
pub fn Report.add(edit self, take made: Attempt, left: Duration) {
  if made.ending is :published(grade) {
    if @answer is none and left < 0s { @late_by = -left }
    @answer = grade
    @published = grade
    @standing = grade
  }

  // A change that's undone can make an answer current again, and publishing may fail and still take
  // effect.
  if made.ending is :outranked(grade) { @answer = grade }

  @attempts.push(made)
}

pub fn Report.start_round(edit self) { @earlier_rounds.push(replace(edit @attempts, [])) }

// Carries over what matters from the rounds that a change put an end to.
pub fn Report.follow(edit self, previous: Report, has_new_inputs: Bool) {
  @changes = previous.changes + if has_new_inputs { 1 } else { 0 }
  @outdated_rounds = previous.all_rounds()
  @published = @published else previous.published
}

fn Report.rounds(self) -> List<List<Attempt>> { @earlier_rounds + [@attempts] }

pub fn Report.all_rounds(self) -> List<List<Attempt>> { @outdated_rounds + @rounds() }

pub spec fn Report.names_own_routes(self) -> Bool {
  if @published is some(grade) { attempt.has_published(grade.digest) } else { true }
}

pub spec fn Report.has_tried(self, mode: Mode) -> Bool {
  any made in @attempts { made.mode.name == mode.name }
}

pub spec fn Report.leaves_nothing_in_reach(self, problem: Problem) -> Bool {
  every contender in problem.better {
    if @answer is some(grade) and contender.mode.quality > grade.quality {
      @has_tried(contender.mode) or @left_at_end.micros() < problem.least_micros(contender)
    }
  }
}

pub fn Report.judge_inputs(edit self, look: Look) {
  @stale_inputs = if @standing is some(grade) { look.mismatches(grade.basis) } else { [] }
}

fn Report.is_stale(self) -> Bool { not @stale_inputs.is_empty() }

fn Report.has_published(self) -> Bool { @published is not none and @standing == @published }

pub fn Report.needs_recheck(self) -> Bool { @is_stale() or @is_unconfirmed or not @has_published() }

pub fn Report.exit_code(self) -> u8 {
  if @halted_by is not none { return 1 }
  is_checked = if @recheck is some(verdict) { verdict is :exited(0) } else { not @needs_recheck() }
  if not is_checked { return 1 }
  if @is_stale() { 4 } else if @is_unconfirmed { 1 } else if @late_by is none { 0 } else { 3 }
}

// What to say of an answer that's stale or unconfirmed, or that today's check didn't pass.
fn Report.doubt(self) -> Text? {
  if @is_stale() {
    stale = "it's {wording.staleness(@stale_inputs)}"
    verdict = @recheck else return stale
    return "{stale}. Today's check {attempt.describe_verdict(verdict)}"
  }

  if @is_unconfirmed { return "the run's last look couldn't confirm that" }
  verdict = try @recheck
  if verdict is :exited(0) { return none }
  "today's check {attempt.describe_verdict(verdict)}. Removing `answer` plans the shift afresh"
}

pub fn Report.warning(self) -> Text? {
  if @halted_by is not none or @standing is none { return none }
  origin: Str = if @is_from_earlier_run { "from an earlier run, and" } else { "in place, but" }
  "the answer is {origin} {try @doubt()}"
}

// A line about the answer, and then one for each mode that could have given a better one.
pub fn Report.explain(self, problem: Problem) -> Text {
  contenders = problem.best_first()
  var lines: List<Text> = [@headline(contenders[0].mode.quality)]
  for contender in contenders {
    if @answer is some(grade) and grade.quality >= contender.mode.quality { break }
    if @standing is some(grade) and grade.quality >= contender.mode.quality and not @is_stale() {
      break
    }

    lines.push("  {contender.mode.name} ({contender.mode.quality}) {@fate(problem, contender)}.")
  }

  if @upsets(has_fates: lines.size > 1) is some(line) { lines.insert(1, line) }
  lines.join("\n")
}

fn Report.upsets(self, has_fates: Bool) -> Text? {
  var sentences = List<Text>()
  if @changes > 0 {
    sentences.push("The run acted on {@changes.with_noun("change", "changes")} to its inputs.")
  }

  if @was_removed { sentences.push("An answer was removed during the run.") }
  if sentences.is_empty() { return none }
  if has_fates and @has_begun_again() {
    sentences.push(if @was_removed { "Since planning began again:" } else { "Since the last:" })
  }

  sentences.join(" ")
}

fn Report.has_begun_again(self) -> Bool { not @outdated_rounds.is_empty() }

fn Report.headline(self, top_quality: Int) -> Text {
  if @halted_by is some(upset) { return "The run was cut short: {upset.text}." }
  grade = @standing else return "No answer was published."
  early: Str = if grade.is_stopped_early { ", stopped early" } else { "" }
  var line: Text = "Published: {grade.mode}{early}, quality {grade.quality} of {top_quality}"
  if @late_by is some(delay) { line.add(", {span.describe(delay)} after the deadline") }
  if @is_from_earlier_run { line.add(", from an earlier run") }
  if @doubt() is some(doubt) { line.add(", but {doubt}") }
  "{line}."
}

fn Report.fate(self, problem: Problem, contender: Contender) -> Text {
  tries = @rounds().flat_map(round => round.filter(made => made.mode.name == contender.mode.name))

  // Lesser routes can only follow better ones after a removal, or as stopped routes after a change.
  if tries.last() is some(made) and made.outcome() is :succeeded {
    loss: Str = if @was_removed { "are no longer in place" } else { "went stale and were replaced" }
    return "{made.describe()}, but its routes {loss}"
  }

  if tries.size > tries_to_list {
    return "had {tries.size} tries, and the last {tries[tries.size - 1].describe()}"
  }

  if not tries.is_empty() { return tries.map(made => made.describe()).join("; then it ") }

  need = contender.forecast.quickest() + problem.wrap_up_for(contender.mode)
  needs = "wasn't tried: it needs at least {span.describe(need)}"
  start: Str = if @has_begun_again() { "planning began again" } else { "the run began" }
  match @obstacle(problem, contender) {
    :interrupted => "wasn't tried before the run was interrupted"
    :already_answered => "wasn't tried: the fallback only runs while there's no answer"
    :time_at_start => "{needs}, and {start} with {time_left(@left_at_start, need)}"
    :reserve_at_start => "{needs}, and that didn't fit before the fallback's reserve"
    :time_at_end => "{needs}, and the other attempts ended with {time_left(@left_at_end, need)}"
    :reserve_at_end => "{needs}, and the other attempts left less before the fallback's reserve"
    :out_of_tries => "wasn't tried: the fallback ran out of tries first"
  }
}

// Why a mode that would have improved the answer wasn't tried.
fn Report.obstacle(self, problem: Problem, contender: Contender) -> Obstacle {
  claim @bears_out(result, problem, contender)

  if @is_interrupted { return :interrupted }

  // An earlier run's answer can rank below the fallback if its mode has since left the job.
  mode = contender.mode
  if mode.name == problem.fallback.mode.name { return :already_answered }

  quickest = contender.forecast.quickest()
  has_answer = @answer is not none
  if problem.longest_limit(mode, @left_at_start, has_answer: true) < quickest {
    return :time_at_start
  }

  if problem.longest_limit(mode, @left_at_start, has_answer) < quickest { return :reserve_at_start }
  if problem.longest_limit(mode, @left_at_end, has_answer: true) < quickest { return :time_at_end }
  if problem.longest_limit(mode, @left_at_end, has_answer) < quickest { return :reserve_at_end }

  // The fallback's last try waits until nothing else fits, so the clock has been set back since.
  :out_of_tries
}

// What has to be so for each reason to be true.
spec fn Report.bears_out(self, obstacle: Obstacle, problem: Problem, contender: Contender) -> Bool {
  need = problem.least_micros(contender)
  reserve = problem.fallback.forecast.allowance.micros() + problem.wrap_up.micros()
  at_start = @left_at_start.micros()
  at_end = @left_at_end.micros()
  match obstacle {
    :interrupted => @is_interrupted
    :already_answered => contender.mode.name == problem.fallback.mode.name
    :time_at_start => at_start < need
    :reserve_at_start => @answer is none and at_start - reserve < need
    :time_at_end => at_end < need <= at_start
    :reserve_at_end => @answer is none and at_end - reserve < need <= at_start
    :out_of_tries => at_end >= need
  }
}

// Rounding mustn't make too little time read as just enough.
fn time_left(left: Duration, need: Span) -> Text {
  if left <= 0s { return "no time left" }
  shown = span.describe(left)
  if shown == span.describe(need) { "slightly too little time left" } else { "{shown} left" }
}
