// Makes attempts until there's nothing better to try, with a new plan after each.
import tasks
import ./assignment { Assignment }
import ./attempt { Attempt }
import ./history { PastRun }
import ./moves { Position, Problem }
import ./plan
import ./process
import ./report { Report }
import ./shift { Shift }
import ./span { WrittenSpan }
import ./wording

// Returns the exit code. It fails only if it can't begin, since later trouble just ends the attempt
// that meets it.
pub fn to_the_end(assignment: Assignment) -> u8 {
  job = assignment.job
  process.require_program(job.command, assignment.folder)
  process.require_program(job.check, assignment.folder)
  shift = Shift.open(assignment.shift_folder())
  answer = shift.published()
  Console.print(assignment.title())

  // The forecasts stay as they are for the whole run, so that a reserve that was kept stays enough.
  problem = Problem(job, history.load(assignment.history_file()))
  var now = Clock.now()
  var position = Position.start(job, assignment.due - now, answer?.quality)
  var report = Report { answer, left_at_start: position.left, left_at_end: position.left }
  while not tasks.is_canceled() {
    next = plan.next(problem, position) else break
    wording.announce(assignment, problem, next, now)

    // The cutoff counts from before the planning, so that slow planning can't eat into the reserve.
    mode = problem.contender(next.move.choice).mode
    made = attempt.make(assignment, shift, mode, now + next.move.limit)
    ended = Clock.now()
    Console.print("{assignment.time_of_day(ended)} {mode.name} {made.describe()}")
    report.add(made, assignment.due - ended)

    position = problem.after(position, next.move, made.ending.outcome())
    now = Clock.now()
    position.left = assignment.due - now
  }

  report.left_at_end = position.left
  report.is_interrupted = tasks.is_canceled()
  tasks.uncanceled(forever, () => {
    conclude(assignment, shift, report.explain(problem))

    // This comes last because it may have to wait for other runs.
    remember(assignment, report.attempts)
  })

  report.exit_code()
}

fn conclude(assignment: Assignment, shift: Shift, explanation: Str) {
  shift.add_report("{assignment.title()}\n{explanation}\n") catch e {
    Log.line("warning: can't save the report: {e}")
  }

  Console.print(explanation)
}

fn remember(assignment: Assignment, attempts: [Attempt]) {
  runs = attempts.filter(made => made.ending.belongs_in_history()).map(made => PastRun {
    mode: made.mode.name,
    outcome: made.ending.outcome(),
    took: WrittenSpan { length: made.took },
    started: made.started,
  })

  history.record(assignment.history_file(), runs)
}
