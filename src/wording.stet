// What a run says: here as it goes, and in the parts how things ended. Only trouble with a file is
// worded elsewhere, where it's met.
part wording_of_endings, wording_of_report

import exec
import io
import unicode
import ./assignment { Assignment }
import ./ending { Attempt, Fate }
import ./finding { Status }
import ./grade { Grade }
import ./inputs { Look }
import ./moves { Contender, Problem }
import ./plan { Plan, Reason }
import ./process { Exit }
import ./record { Record }
import ./report { Report, find_obstacle }
import ./span { Span }
import ./upset { Disruptions, Halt, Upset }

pub fn forecasts(problem: Problem, left: Duration) -> Text {
  var rows: List<List<Text>> = [["mode", "quality", "quickest", "allowance", "chance in time"]]
  for contender in problem.best_first() {
    forecast = contender.forecast
    longest = problem.longest_limit(contender.mode, left, keeps_reserve: false)
    rows.push([
      contender.mode.name,
      "{contender.mode.quality}",
      span.describe(forecast.quickest()),
      span.describe(forecast.allowance),
      percent(forecast.chance_within(longest)),
    ])
  }

  unicode.format_table(rows, [:left, :right, :right, :right, :right]).trim_end()
}

// Prints a plan that was made at `now`.
pub fn announce(assignment: Assignment, problem: Problem, plan: Plan, now: Moment) {
  claim (plan.reason is :too_slow) == (io.print_error called)

  name = problem.contender(plan.move.choice).mode.name
  if plan.reason is :too_slow {
    io.print_error("warning: {too_slow(problem, assignment.due - now)}")
  }

  Console.print("{assignment.time_of_day(now)} {name}: {describe_reason(plan.reason)}")
  cutoff = assignment.time_of_day(now + plan.move.limit)
  odds =
    "expected quality {plan.odds.quality.to_fixed(1)}, risk of a miss {percent(plan.odds.miss)}"
  Console.print("         to be abandoned at {cutoff}; {odds}")
}

pub fn announce_ending(assignment: Assignment, made: Attempt, now: Moment) {
  Console.print("{assignment.time_of_day(now)} {made.mode.name} {describe_attempt(made)}")
}

// Warns of a wait that begins at `now`.
pub fn announce_wait(assignment: Assignment, length: Span, now: Moment) {
  claim io.print_error called

  when = "in {span.describe(length)}, at {assignment.time_of_day(now + length)}"
  io.print_error("warning: there's no answer yet, so it will try again {when}")
}

pub fn announce_watch(assignment: Assignment, last_call: Moment, now: Moment) {
  until = assignment.time_of_day(last_call)
  Console.print(
    "{assignment.time_of_day(now)} nothing left to try: watching the inputs until {until}"
  )
}

pub fn announce_changes(inputs: [Text]) {
  io.print_error("warning: the inputs have changed: {inputs.join(", ")}")
}

pub fn announce_unreadable(cause: Str) { io.print_error("warning: can't read an input: {cause}") }

pub fn announce_removal() { io.print_error("warning: {describe_upset(:removed_answer)}") }

pub fn announce_halt(cause: Halt) {
  io.print_error("warning: {describe_upset(:halted(cause))}, so the run is ending")
}

// Says so if the answer is stale.
pub fn announce_staleness(answer: Grade?, look: Look) {
  grade = answer else return
  names = look.mismatches(grade.basis)
  if not names.is_empty() { Console.print("The published answer is {staleness(names)}.") }
}

fn staleness(inputs: [Text]) -> Text { "stale: it isn't known to match {inputs.join(", ")}" }

table describe_reason(reason: Reason) -> Str {
  :too_slow          => "even the fallback seems too slow, but it's the best hope"
  :nothing_else_fits => "nothing better fits before the fallback's reserve"
  :secure_first      => "securing an answer first"
  :go_straight       => "going straight for a better answer, with the fallback in reserve"
  :improve           => "improving on the published answer"
}

fn too_slow(problem: Problem, left: Duration) -> Text {
  shortage = if left < 0s {
    "the deadline was {span.describe(-left)} ago"
  } else {
    "only {span.describe(left)} is left"
  }

  need = "{problem.fallback.mode.name} may need {span.describe(problem.reserve())}"
  "even the fallback seems too slow: {need}, and {shortage}"
}

fn percent(chance: F64) -> Text { "{(chance * 100.0).to_fixed(1)}%" }
