// Makes attempts until there's nothing better to try, with a new plan after each. If that leaves no
// answer, it waits and then starts another round of them.
import clock
import io
import tasks
import ./assignment { Assignment }
import ./attempt { Attempt }
import ./forecast { Forecast }
import ./history { PastRun }
import ./job { Mode }
import ./moves { Position, Problem }
import ./plan
import ./process { Invocation }
import ./report { Report }
import ./shift { Shift }
import ./span { Span, WrittenSpan }
import ./wording

// Each wait between rounds is twice as long as the last, within these bounds.
const first_wait = 1s
const longest_wait = 1m

// Returns the exit code. It fails only if it can't begin, since later trouble just ends the attempt
// that meets it.
pub fn to_the_end(assignment: Assignment) -> u8 {
  // Until there's an answer, each attempt is cut off in time to stop it and then run the fallback.
  claim before attempt.make(given, _, mode, cutoff) {
    given.due == assignment.due
      and given.job == assignment.job
      and any history.load(_) returned past {
        is_safe_cutoff(assignment, Forecast(assignment.job.fallback, past).allowance, mode, cutoff)
      }
  }

  // Each attempt is announced first, and one that starts without the reserve comes with a warning.
  claim before attempt.make(_, _, mode, _) {
    last wording.announce(_, problem, announced, now) returned _
      and wording.announce.calls.size == attempt.make.calls.size + 1
      and last Clock.now returned latest
      and latest == now
      and if not has_answer() and assignment.due - now < problem.reserve() {
        announced.reason is :too_slow and mode == assignment.job.fallback
      }
  }

  // It only ends with no answer if it's interrupted, or if the fallback had the last word.
  claim before Report.explain(report, _) {
    report.is_interrupted
      or report.answer is not none
      or (last attempt.make(_, _, mode, _) returned _ and mode == assignment.job.fallback)
  }

  // Nor does it give up while there's time for another round.
  claim before Report.explain(report, _) {
    report.is_interrupted
      or report.answer is not none
      or (last Clock.now returned now and any history.load(_) returned past {
        spare_micros(assignment, Forecast(assignment.job.fallback, past).allowance, now) <= 0
      })
  }

  // Each wait comes with a warning, and is cut off as early as an attempt would be.
  claim before wait_for_next_round(_, cutoff) {
    wording.announce_wait.calls.size == wait_for_next_round.calls.size + 1
      and any history.load(_) returned past {
        spare_micros(assignment, Forecast(assignment.job.fallback, past).allowance, cutoff) >= 0
      }
  }

  // It only ends with an answer once each better mode has been tried in the last round, or has run
  // out of time.
  claim before Report.explain(report, problem) {
    report.is_interrupted
      or (last Clock.now returned now
        and report.left_at_end == assignment.due - now
        and report.leaves_nothing_in_reach(problem))
  }

  // Exit code 0 means that this run published the answer, which it only does after the check, or
  // that the job's check has just passed the answer that's there.
  claim if succeeds and result == 0 {
    Shift.publish returned _
      or (last Invocation.run_for(checker, _) returned :exited(0)
        and checker.words == assignment.job.check
        and any Shift.open(_, _) returned opened {
          identical(checker.input, :file(opened.answer(), :read))
        })
  }

  job = assignment.job
  process.require_program(job.command, assignment.folder)
  process.require_program(job.check, assignment.folder)
  shift = Shift.open(assignment.shift_folder(), job.modes())
  answer = shift.published()
  Console.print(assignment.title())

  // The forecasts stay as they are for the whole run, so that a reserve that was kept stays enough.
  problem = Problem(job, history.load(assignment.history_file()))
  var now = Clock.now()
  var position = Position.start(job, assignment.due - now, answer?.quality)
  var report = Report { answer, left_at_start: position.left, left_at_end: position.left }
  var next_wait: Span = first_wait
  loop {
    invariant position.left == assignment.due - now and last Clock.now returned now
    invariant wording.announce.calls.size == attempt.make.calls.size
    invariant wording.announce_wait.calls.size == wait_for_next_round.calls.size
    invariant if position.held is not none { has_answer() }
    invariant report.recheck is none and if report.has_published() { Shift.publish returned _ }
    invariant (position.held is none) == (report.answer is none)
    invariant if position.held is some(held) and report.answer is some(grade) {
      grade.quality >= held
    }

    invariant every index in 0..problem.better.size {
      position.untried.has(index) or report.has_tried(problem.better[index].mode)
    }

    invariant if position.held is none and position.fallback_tries == 0 {
      last attempt.make(_, _, tried, _) returned _ and tried == job.fallback
    }

    report.is_interrupted = tasks.is_canceled()
    if report.is_interrupted { break }
    if plan.next(problem, position) is some(next) {
      wording.announce(assignment, problem, next, now)

      // The cutoff counts from before the planning, so slow planning can't eat into the reserve.
      mode = problem.contender(next.move.choice).mode
      made = attempt.make(assignment, shift, mode, now + next.move.limit)
      ended = Clock.now()
      Console.print("{assignment.time_of_day(ended)} {mode.name} {made.describe()}")
      report.add(made, assignment.due - ended)
      position = problem.after(position, next.move, made.ending.outcome())
    } else {
      spare = problem.longest_limit(position.left, has_answer: false)
      if position.held is not none or spare <= 0s { break }
      wording.announce_wait(assignment, min(next_wait, spare), now)
      wait_for_next_round(next_wait, now + spare)
      next_wait = min(next_wait * 2, longest_wait)
      report.start_round()
      position = Position.start(job, position.left, none)
    }

    now = Clock.now()
    position.left = assignment.due - now
  }

  report.left_at_end = position.left
  if report.answer is some(grade) and not report.has_published() and not report.is_interrupted {
    report.recheck = attempt.recheck(assignment, shift, grade.mode)
    if report.doubt() is some(doubt) {
      io.print_error("warning: the answer is from an earlier run, and {doubt}")
    }
  }

  tasks.uncanceled(forever, () => {
    conclude(assignment, shift, report.explain(problem))

    // This comes last because it may have to wait for other runs.
    remember(assignment, report.rounds())
  })

  report.exit_code()
}

// An answer was found on the disk, or has been put there.
spec fn has_answer() -> Bool { Shift.published returned some(_) or Shift.publish returned _ }

// It counts back from the deadline, so it holds however long the planning took. It takes the
// wrap-up from the job, and shares no sums with the plan.
spec fn is_safe_cutoff(
  assignment: Assignment,
  allowance: Span,
  mode: Mode,
  cutoff: Moment,
) -> Bool {
  job = assignment.job
  wrap_up = (max(job.stop_grace.length, job.check_limit.length) + job.margin.length).micros()
  left_once_stopped = assignment.due.micros() - cutoff.micros() - wrap_up
  is_last_resort = mode == job.fallback and cutoff >= assignment.due
  left_once_stopped >= allowance.micros() + wrap_up
    or is_last_resort
    or (has_answer() and left_once_stopped >= 0)
}

// The time from `moment` until one wrap-up before the fallback's reserve.
spec fn spare_micros(assignment: Assignment, allowance: Span, moment: Moment) -> Int {
  job = assignment.job
  wrap_up = (max(job.stop_grace.length, job.check_limit.length) + job.margin.length).micros()
  assignment.due.micros() - moment.micros() - wrap_up - (allowance.micros() + wrap_up)
}

// `length` doesn't follow the wall clock, so that setting that back can't stretch the wait.
fn wait_for_next_round(length: Span, cutoff: Moment) {
  claim before clock.sleep_until(until, _) { until == cutoff }

  tasks.cancel_when(
    () => { _ = tasks.sleep(length) },
    () => { _ = clock.sleep_until(cutoff, process.clock_check_interval) },
  )
}

fn conclude(assignment: Assignment, shift: Shift, explanation: Str) {
  shift.add_report("{assignment.title()}\n{explanation}\n") catch e {
    Log.line("warning: can't save the report: {e}")
  }

  Console.print(explanation)
}

fn remember(assignment: Assignment, rounds: [List<Attempt>]) {
  // One outage mustn't push out the successes that the allowance rests on.
  later = rounds[1..].flat_map(round => round.filter(made => made.ending.outcome() is not :failed))
  runs = (rounds[0] + later).filter(made => made.ending.belongs_in_history()).map(made => PastRun {
    mode: made.mode.name,
    outcome: made.ending.outcome(),
    took: WrittenSpan { length: made.took },
    started: made.started,
  })

  history.record(assignment.history_file(), runs)
}
