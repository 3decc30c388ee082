import time
import ./samples { dairy, stoppable }

// With no history, rough is allowed 3m, tuned 15m and exact 1h, and wrapping up takes 14s.
fn listed(
  left: Duration,
  held: Quality? = none,
  tries: Size = 3,
  job: Job = dairy(),
) -> List<Text> {
  problem = Problem(job, [])
  position = Position { ..Position.start(job, left, held), fallback_tries: tries }
  problem.moves(position).map(move => {
    "{problem.contender(move.choice).mode.name} {time.format_duration(move.limit)}"
  })
}

test "a better mode has to fit before the reserve, to the microsecond" {
  just_enough = 5m + 14s + 3m + 14s
  expect listed(just_enough) == ["rough 23m28s", "tuned 5m0s"]
  expect listed(just_enough - 1us) == ["rough 23m27.999999s"]
}

test "with an answer in hand there's no reserve, and only better modes are tried" {
  expect listed(1h, held: 40) == ["tuned 59m46s", "exact 59m46s", "exact 44m32s"]
  expect listed(1h, held: 70) == ["exact 59m46s"]
  expect listed(1h, held: 100) == []
  expect listed(-1s, held: 40) == []
}

test "a mode with a stopped_quality leaves time to be stopped and then checked" {
  job = stoppable(tuned: 50)
  just_enough = 5m + 19s + 3m + 14s
  expect listed(just_enough, job: job) == ["rough 23m33s", "tuned 5m0s"]
  expect listed(just_enough - 1us, job: job) == ["rough 23m32.999999s"]
  expect listed(1h, held: 40, job: job) == ["tuned 59m41s", "exact 59m46s", "exact 44m27s"]
}

test "one mode's stopped_quality doesn't enlarge the reserve, or bring the last call forward" {
  problem = Problem(stoppable(tuned: 50, exact: 80), [])
  expect problem.reserve() == 194s and problem.last_call(Moment.epoch()) == Moment.epoch() - 208s
}

test "a fallback that doesn't fit still gets its allowance and the overtime" {
  expect listed(each(1m, 0s, -5h)) == ["rough 18m0s"]
}

test "the fallback is only abandoned early once it seems to have hung" {
  expect listed(15m) == ["rough 30m0s", "tuned 11m32s"]
  expect listed(16m) == ["rough 31m0s", "rough 12m32s", "tuned 12m32s"]
}

test "the fallback's last try waits until nothing else fits" {
  expect listed(10m, tries: 1) == ["tuned 6m32s"]
  expect listed(5m, tries: 1) == ["rough 20m0s"]
  expect listed(5m, tries: 0) == []
}

test "a last resort is tried again if it fails, but not once it has used up the overtime" {
  problem = Problem(dairy(), [])
  start = Position.start(dairy(), 1m, none)
  move = problem.moves(start)[0]
  expect problem.after(start, move, :failed).fallback_tries == 2
  expect problem.moves(problem.after(start, move, :abandoned)) == []
}

test "modes are listed best first" {
  expect Problem(dairy(), []).best_first().map(next => next.mode.name)
    == ["exact", "tuned", "rough"]
}
