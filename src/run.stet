// Makes attempts until there's nothing better to try, with a new plan after each.
import tasks
import ./assignment { Assignment }
import ./attempt { Attempt }
import ./history { PastRun }
import ./moves { Position, Problem }
import ./plan
import ./process
import ./shift { Grade, Shift }
import ./span { WrittenSpan }
import ./wording

// Fails only if it can't begin. After that, trouble just ends the attempt that meets it.
pub fn to_the_end(assignment: Assignment, shift: Shift) -> Grade? {
  job = assignment.job
  process.require_program(job.command, assignment.folder)
  process.require_program(job.check, assignment.folder)

  var past = history.load(assignment.history_file())
  var answer = shift.published()
  var position = Position.start(job, assignment.due - Clock.now(), answer?.quality)
  while not tasks.is_canceled() {
    problem = Problem(job, past)
    now = Clock.now()
    position.left = assignment.due - now
    next = plan.next(problem, position) else break
    wording.announce(assignment, problem, next, now)

    // The cutoff counts from before the planning, so that slow planning can't eat into the reserve.
    mode = problem.contender(next.move.choice).mode
    made = attempt.make(assignment, shift, mode, now + next.move.limit)
    Console.print("{assignment.time_of_day(Clock.now())} {mode.name} {made.describe()}")
    if made.ending is :published(grade) { answer = grade }

    if made.ending.belongs_in_history() { past.push(remember(assignment, made)) }
    position = problem.after(position, next.move, made.ending.outcome())
  }

  answer
}

fn remember(assignment: Assignment, made: Attempt) -> PastRun {
  run = PastRun {
    mode: made.mode.name,
    outcome: made.ending.outcome(),
    took: WrittenSpan { length: made.took },
    started: made.started,
  }

  history.record(assignment.history_file(), run, patience: assignment.job.margin.length / 4)
  run
}
