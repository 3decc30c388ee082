// Puts forecasts and plans into words.
import io
import unicode
import ./assignment { Assignment }
import ./grade { Grade }
import ./inputs { Look }
import ./moves { Problem }
import ./plan { Plan }
import ./span { Span }

pub fn forecasts(problem: Problem, left: Duration) -> Text {
  var rows: List<List<Text>> = [["mode", "quality", "quickest", "allowance", "chance in time"]]
  for contender in problem.best_first() {
    forecast = contender.forecast
    longest = problem.longest_limit(contender.mode, left, keeps_reserve: false)
    rows.push([
      contender.mode.name,
      "{contender.mode.quality}",
      span.describe(forecast.quickest()),
      span.describe(forecast.allowance),
      percent(forecast.chance_within(longest)),
    ])
  }

  unicode.format_table(rows, [:left, :right, :right, :right, :right]).trim_end()
}

// Prints a plan that was made at `now`.
pub fn announce(assignment: Assignment, problem: Problem, plan: Plan, now: Moment) {
  claim (plan.reason is :too_slow) == (io.print_error called)

  name = problem.contender(plan.move.choice).mode.name
  if plan.reason is :too_slow {
    io.print_error("warning: {too_slow(problem, assignment.due - now)}")
  }

  Console.print("{assignment.time_of_day(now)} {name}: {plan.reason.text}")
  cutoff = assignment.time_of_day(now + plan.move.limit)
  odds =
    "expected quality {plan.odds.quality.to_fixed(1)}, risk of a miss {percent(plan.odds.miss)}"
  Console.print("         to be abandoned at {cutoff}; {odds}")
}

// Warns of a wait that begins at `now`.
pub fn announce_wait(assignment: Assignment, length: Span, now: Moment) {
  claim io.print_error called

  when = "in {span.describe(length)}, at {assignment.time_of_day(now + length)}"
  io.print_error("warning: there's no answer yet, so it will try again {when}")
}

pub fn announce_watch(assignment: Assignment, last_call: Moment, now: Moment) {
  until = assignment.time_of_day(last_call)
  Console.print(
    "{assignment.time_of_day(now)} nothing left to try: watching the inputs until {until}"
  )
}

// Says so if the answer is stale.
pub fn announce_staleness(answer: Grade?, look: Look) {
  grade = answer else return
  names = look.mismatches(grade.basis)
  if not names.is_empty() { Console.print("The published answer is {staleness(names)}.") }
}

pub fn staleness(inputs: [Text]) -> Text { "stale: it isn't known to match {inputs.join(", ")}" }

fn too_slow(problem: Problem, left: Duration) -> Text {
  shortage = if left < 0s {
    "the deadline was {span.describe(-left)} ago"
  } else {
    "only {span.describe(left)} is left"
  }

  need = "{problem.fallback.mode.name} may need {span.describe(problem.reserve())}"
  "even the fallback seems too slow: {need}, and {shortage}"
}

fn percent(chance: F64) -> Text { "{(chance * 100.0).to_fixed(1)}%" }
