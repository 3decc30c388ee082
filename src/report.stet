// How a run went, and why its answer isn't better.
import ./attempt { Attempt }
import ./job { Mode }
import ./moves { Contender, Problem }
import ./process { Exit }
import ./shift { Grade }
import ./span { Span }

// A mode with more tries than this only has its last one described.
const tries_to_list = 3

pub data Report {
  answer: Grade?,
  late_by: Span? = none,
  earlier_rounds: List<List<Attempt>> = [],
  attempts: List<Attempt> = [],  // Those of the latest round.
  left_at_start: Duration,
  left_at_end: Duration,
  is_interrupted: Bool = false,
  recheck: Exit? = none,  // How today's check ended on an earlier run's answer.
}

type Obstacle =
  | interrupted
  | already_answered
  | time_at_start
  | reserve_at_start
  | time_at_end
  | reserve_at_end
  | out_of_tries

// Adds an attempt that ended with `left` to go.
pub fn Report.add(edit self, take made: Attempt, left: Duration) {
  if made.ending is :published(grade) {
    if @answer is none and left < 0s { @late_by = -left }
    @answer = grade
  }

  @attempts.push(made)
}

pub fn Report.start_round(edit self) { @earlier_rounds.push(replace(edit @attempts, [])) }

pub fn Report.rounds(self) -> List<List<Attempt>> { @earlier_rounds + [@attempts] }

pub spec fn Report.has_tried(self, mode: Mode) -> Bool {
  any made in @attempts { made.mode.name == mode.name }
}

pub spec fn Report.leaves_nothing_in_reach(self, problem: Problem) -> Bool {
  every contender in problem.better {
    if @answer is some(grade) and contender.mode.quality > grade.quality {
      @has_tried(contender.mode)
        or @left_at_end.micros() < contender.forecast.quickest().micros() + problem.wrap_up.micros()
    }
  }
}

// Only the latest round can have published anything.
pub fn Report.has_published(self) -> Bool { @attempts.any(made => made.ending is :published(_)) }

pub fn Report.exit_code(self) -> u8 {
  is_checked = @has_published() or @recheck is some(:exited(0))
  if not is_checked { 1 } else if @late_by is none { 0 } else { 3 }
}

// What to say of an earlier run's answer that today's check didn't pass.
pub fn Report.doubt(self) -> Text? {
  verdict = try @recheck
  if verdict is :exited(0) { return none }
  "today's check {attempt.describe_verdict(verdict)}. Removing `answer` plans the shift afresh"
}

// A line about the answer, and then one for each mode that could have given a better one.
pub fn Report.explain(self, problem: Problem) -> Text {
  contenders = problem.best_first()
  var lines: List<Text> = [@headline(contenders[0].mode.quality)]
  for contender in contenders {
    if @answer is some(grade) and grade.quality >= contender.mode.quality { break }
    lines.push("  {contender.mode.name} ({contender.mode.quality}) {@fate(problem, contender)}.")
  }

  lines.join("\n")
}

fn Report.headline(self, top_quality: Int) -> Text {
  grade = @answer else return "No answer was published."
  remark: Text = if @late_by is some(delay) {
    ", {span.describe(delay)} after the deadline"
  } else if @has_published() {
    ""
  } else if @doubt() is some(doubt) {
    ", from an earlier run, but {doubt}"
  } else {
    ", from an earlier run"
  }

  "Published: {grade.mode}, quality {grade.quality} of {top_quality}{remark}."
}

fn Report.fate(self, problem: Problem, contender: Contender) -> Text {
  tries = @rounds().flat_map(round => round.filter(made => made.mode.name == contender.mode.name))
  if tries.size > tries_to_list {
    return "had {tries.size} tries, and the last {tries[tries.size - 1].describe()}"
  }

  if not tries.is_empty() { return tries.map(made => made.describe()).join("; then it ") }

  need = contender.forecast.quickest() + problem.wrap_up
  needs = "wasn't tried: it needs at least {span.describe(need)}"
  match @obstacle(problem, contender) {
    :interrupted => "wasn't tried before the run was interrupted"
    :already_answered => "wasn't tried: the fallback only runs while there's no answer"
    :time_at_start => "{needs}, and the run began with {time_left(@left_at_start, need)}"
    :reserve_at_start => "{needs}, and that didn't fit before the fallback's reserve"
    :time_at_end => "{needs}, and the other attempts ended with {time_left(@left_at_end, need)}"
    :reserve_at_end => "{needs}, and the other attempts left less before the fallback's reserve"
    :out_of_tries => "wasn't tried: the fallback ran out of tries first"
  }
}

// Why a mode that would have improved the answer wasn't tried.
fn Report.obstacle(self, problem: Problem, contender: Contender) -> Obstacle {
  claim @bears_out(result, problem, contender)

  if @is_interrupted { return :interrupted }

  // An earlier run's answer can rank below the fallback if its mode has since left the job.
  if contender.mode.name == problem.fallback.mode.name { return :already_answered }

  quickest = contender.forecast.quickest()
  has_answer = @answer is not none
  if problem.longest_limit(@left_at_start, has_answer: true) < quickest { return :time_at_start }
  if problem.longest_limit(@left_at_start, has_answer) < quickest { return :reserve_at_start }
  if problem.longest_limit(@left_at_end, has_answer: true) < quickest { return :time_at_end }
  if problem.longest_limit(@left_at_end, has_answer) < quickest { return :reserve_at_end }

  // The fallback's last try waits until nothing else fits, so the clock has been set back since.
  :out_of_tries
}

// What has to be so for each reason to be true.
spec fn Report.bears_out(self, obstacle: Obstacle, problem: Problem, contender: Contender) -> Bool {
  need = contender.forecast.quickest().micros() + problem.wrap_up.micros()
  reserve = problem.fallback.forecast.allowance.micros() + problem.wrap_up.micros()
  at_start = @left_at_start.micros()
  at_end = @left_at_end.micros()
  match obstacle {
    :interrupted => @is_interrupted
    :already_answered => contender.mode.name == problem.fallback.mode.name
    :time_at_start => at_start < need
    :reserve_at_start => @answer is none and at_start - reserve < need
    :time_at_end => at_end < need <= at_start
    :reserve_at_end => @answer is none and at_end - reserve < need <= at_start
    :out_of_tries => at_end >= need
  }
}

// Rounding mustn't make too little time read as just enough.
fn time_left(left: Duration, need: Span) -> Text {
  if left <= 0s { return "no time left" }
  shown = span.describe(left)
  if shown == span.describe(need) { "slightly too little time left" } else { "{shown} left" }
}
