// How a run went, and why its answer isn't better.
import ./attempt { Attempt }
import ./moves { Contender, Problem }
import ./shift { Grade }
import ./span { Span }

pub data Report {
  answer: Grade?,
  late_by: Span? = none,
  attempts: List<Attempt> = [],
  left_at_start: Duration,
  left_at_end: Duration,
  is_interrupted: Bool = false,
}

// Adds an attempt that ended with `left` to go.
pub fn Report.add(edit self, take made: Attempt, left: Duration) {
  if made.ending is :published(grade) {
    if @answer is none and left < 0s { @late_by = -left }
    @answer = grade
  }

  @attempts.push(made)
}

pub fn Report.exit_code(self) -> u8 {
  if @answer is none { 1 } else if @late_by is none { 0 } else { 3 }
}

// A line about the answer, and then one for each mode that could have given a better one.
pub fn Report.explain(self, problem: Problem) -> Text {
  contenders = problem.best_first()
  var lines: List<Text> = [@headline(contenders[0].mode.quality)]
  for contender in contenders {
    if @answer is some(grade) and grade.quality >= contender.mode.quality { break }
    lines.push("  {contender.mode.name} ({contender.mode.quality}) {@fate(problem, contender)}.")
  }

  lines.join("\n")
}

fn Report.headline(self, top_quality: Int) -> Text {
  grade = @answer else return "No answer was published."
  remark: Text = if @late_by is some(delay) {
    ", {span.describe(delay)} after the deadline"
  } else if @attempts.any(made => made.ending is :published(_)) {
    ""
  } else {
    ", from an earlier run"
  }

  "Published: {grade.mode}, quality {grade.quality} of {top_quality}{remark}."
}

fn Report.fate(self, problem: Problem, contender: Contender) -> Text {
  tries = @attempts.filter(made => made.mode.name == contender.mode.name)
  if not tries.is_empty() { return tries.map(made => made.describe()).join("; then it ") }
  if @is_interrupted { return "wasn't tried before the run was interrupted" }

  need = contender.forecast.quickest() + problem.wrap_up
  shortage = if @left_at_start < need {
    "the run began with {time_left(@left_at_start)}"
  } else if @answer is none {
    "that didn't fit before the fallback's reserve"
  } else {
    "the other attempts ended with {time_left(@left_at_end)}"
  }

  "wasn't tried: it needs at least {span.describe(need)}, and {shortage}"
}

fn time_left(left: Duration) -> Text {
  if left > 0s { "{span.describe(left)} left" } else { "no time left" }
}
