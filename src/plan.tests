import ./history { Outcome, PastRun }
import ./job { Quality }
import ./samples { dairy, past_runs, spotless }
import ./span

fn first_step(past: [PastRun], left: Duration, held: Quality? = none) -> Text {
  problem = Problem(dairy(), past)
  plan = next(problem, Position.start(dairy(), left, held)) else return "done"
  "{plan.reason.name}: {problem.contender(plan.move.choice).mode.name} {span.describe(plan.move.limit)}"
}

test "with a good record and time to spare, it goes straight for the best" {
  expect first_step(spotless(), 2h) == "go_straight: exact 1h41m"
}

test "with no record, it secures an answer first" {
  expect first_step([], 2h).starts_with("secure_first: rough")
}

test "if the better modes often fail or hang, it secures an answer first" {
  (outcome, took) = each((Outcome.failed, 5m), (Outcome.abandoned, 3h))
  past = spotless() + past_runs("exact", outcome, took, 15) + past_runs("tuned", outcome, took, 15)
  expect first_step(past, 2h).starts_with("secure_first: rough")
}

test "if only the best mode is shaky, it starts with the dependable middle one" {
  past = spotless() + past_runs("exact", :failed, 30m, 15)
  expect first_step(past, 2h).starts_with("go_straight: tuned")
}

test "it runs the fallback first if the best mode only fits once the reserve is freed" {
  expect first_step(spotless(), 43m).starts_with("secure_first: rough")
  expect first_step(spotless(), 41m, held: 40) == "improve: exact 40m46s"
}

test "as time runs short, it settles for less" {
  expect first_step(spotless(), 15m) == "go_straight: tuned 11m32s"
  expect first_step(spotless(), 194s) == "nothing_else_fits: rough 18m14s"
  expect first_step(spotless(), 193s) == "too_slow: rough 18m13s"
  expect first_step(spotless(), -1h) == "too_slow: rough 18m"
  expect first_step(spotless(), 4m, held: 40) == "done"
}

type Named = rough | tuned | exact
type FewRuns = List<(Named, Outcome, u8)> where it.size <= 12

// Every attempt takes as long as it possibly can, and only the fallback ever succeeds.
test "whatever the history, a fallback that keeps to its allowance beats the deadline" (
  runs: FewRuns,
  spare_seconds: u16,
) {
  past =
    runs.flat_map(((mode, outcome, minutes)) => past_runs(mode.name, outcome, Int(minutes) * 1m))
  problem = Problem(dairy(), past)
  needed = problem.fallback.forecast.allowance + 14s
  var position = Position.start(dairy(), needed + Int(spare_seconds) * 1s, none)
  while next(problem, position) is some(plan) and plan.move.choice is :better(_) {
    position = problem.after(position, plan.move, :abandoned)
    position.left -= plan.move.limit + 14s
  }

  expect position.left >= needed
  expect next(problem, position) is some(last) and last.move.limit >= needed - 14s
}
