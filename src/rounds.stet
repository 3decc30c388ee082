// Makes attempts until there's nothing better to try, with a new plan after each. If that leaves no
// answer, it waits and then starts another round of them. A change to act on cuts it all short.
import clock
import tasks
import ./assignment { Assignment }
import ./attempt
import ./ending { Attempt }
import ./grade { Grade }
import ./job { Job, Mode }
import ./moves { Position, Problem }
import ./plan
import ./process
import ./record { Stint }
import ./shift { Shift }
import ./span { Span }
import ./watch { Watch }
import ./wording

// Each wait between rounds is twice as long as the last, within these bounds.
const first_wait = 1s
const longest_wait = 1m

// `answer` is the one to improve on, if there's one that's current. Only the fallback's allowance
// changes in `problem`, and it only grows.
pub fn play(
  assignment: Assignment,
  shift: Shift,
  edit problem: Problem,
  answer: Grade?,
  edit watch: Watch,
) -> Stint {
  proved require is_drawn_from(problem, assignment.job)
  proved require watch.last_call == problem.last_call(assignment.due)
  claim is_drawn_from(problem, assignment.job) and has_learned(problem, old problem, assignment.job)
  claim watch.last_call == problem.last_call(assignment.due)

  // Each plan, and the last call during its attempt, goes by the fallback's successes so far.
  claim before attempt.make(_, _, _, _, _, watching) {
    last wording.announce(_, planned, _, _) returned _
      and has_learned(planned, old problem, assignment.job)
      and watching.last_call == planned.last_call(assignment.due)
  }

  // Until there's an answer, each attempt is cut off in time to stop it and then run the fallback.
  claim before attempt.make(given, _, mode, cutoff, _, watching) {
    is_answered = has_had_answer(answer) and not watching.has_lost_answer()
    given.due == assignment.due
      and given.job == assignment.job
      and last wording.announce(_, planned, _, _) returned _
      and is_safe_cutoff(assignment, planned.fallback.forecast.allowance, mode, cutoff, is_answered)
  }

  // Each attempt knows of the first answer unless that was removed, and none starts while a change
  // is pending.
  claim before attempt.make(_, _, _, _, is_answered, watching) {
    (is_answered or answer is none or watching.disruptions.was_answer_removed)
      and not watching.is_upset()
  }

  // Each attempt is announced first, and one that starts without the reserve comes with a warning.
  claim before attempt.make(_, _, mode, _, _, watching) {
    is_answered = has_had_answer(answer) and not watching.has_lost_answer()
    last wording.announce(_, planned, announced, now) returned _
      and wording.announce.calls.size == attempt.make.calls.size + 1
      and last read_clock returned latest
      and latest == now
      and is_clock_fresh()
      and if not is_answered and assignment.due - now < planned.reserve() {
        announced.reason is :too_slow and mode == assignment.job.fallback
      }
  }

  // It only ends with no answer if it's interrupted, or if the fallback had the last word.
  claim result.is_interrupted
    or watch.is_upset()
    or result.counted_on is not none
    or (last attempt.make(_, _, mode, _) returned _ and mode == assignment.job.fallback)

  // Nor does it give up while there's time for another round.
  claim result.is_interrupted
    or watch.is_upset()
    or result.counted_on is not none
    or (last read_clock returned now
      and spare_micros(assignment, problem.fallback.forecast.allowance, now) <= 0)

  // Each wait comes with a warning, and is cut off as early as an attempt would be.
  claim before wait_for_next_round(_, cutoff) {
    wording.announce_wait.calls.size == wait_for_next_round.calls.size + 1
      and spare_micros(assignment, (old problem).fallback.forecast.allowance, cutoff) >= 0
      and every attempt.make(_) returned made {
        if is_success(made, assignment.job) {
          spare_micros(assignment, made.took + made.took / 2, cutoff) >= 0
        }
      }
  }

  // It only ends with an answer once each better mode has been tried in the last round, or has run
  // out of time.
  claim result.is_interrupted
    or watch.is_upset()
    or (last read_clock returned now
      and result.left_at_end == assignment.due - now
      and result.leaves_nothing_in_reach(problem))

  claim is_clock_fresh()
  claim result.names_own_routes()

  job = assignment.job
  var now = read_clock()
  var position = Position.start(job, assignment.due - now, answer?.quality)
  var stint = Stint { counted_on: answer, left_at_start: position.left, left_at_end: position.left }
  var next_wait: Span = first_wait
  loop {
    invariant position.left == assignment.due - now and last read_clock returned now
    invariant is_clock_fresh()
    invariant is_drawn_from(problem, job) and has_learned(problem, old problem, job)
    invariant watch.last_call == problem.last_call(assignment.due)
    invariant wording.announce.calls.size == attempt.make.calls.size
    invariant wording.announce_wait.calls.size == wait_for_next_round.calls.size
    invariant if position.held is not none { has_had_answer(answer) }
    invariant position.held is not none or answer is none or watch.disruptions.was_answer_removed
    invariant stint.names_own_routes()
    invariant (position.held is none) == (stint.counted_on is none)
    invariant if position.held is some(held) and stint.counted_on is some(grade) {
      grade.quality >= held
    }

    invariant every index in 0..problem.better.size {
      position.untried.has(index) or stint.has_tried_in_last_round(problem.better[index].mode)
    }

    invariant if position.held is none and position.fallback_tries == 0 {
      last attempt.make(_, _, tried, _) returned _ and tried == job.fallback
    }

    if position.held is not none and watch.has_lost_answer() {
      stint.counted_on = none
      position.lose_answer()
    }

    stint.is_interrupted = tasks.is_canceled() or watch.is_halted()
    if stint.is_interrupted or watch.is_upset() { break }
    if plan.next(problem, position) is some(next) {
      wording.announce(assignment, problem, next, now)

      // The cutoff counts from before the planning, so slow planning can't eat into the reserve.
      mode = problem.contender(next.move.choice).mode
      made = attempt.make(
        assignment,
        shift,
        mode,
        now + next.move.limit,
        position.held is not none,
        edit watch,
      )
      ended = Clock.now()
      wording.announce_ending(assignment, made, ended)
      if mode == job.fallback and made.has_passed() {
        problem.fallback.forecast.allow_for(made.took)
        watch.bring_last_call_forward(problem.last_call(assignment.due))
      }

      stint.add(made, assignment.due - ended)
      position.spend_try(next.move, made.outcome())

      // It's not only a success that leaves an answer: routes may be stopped early, or outranked.
      position.held = stint.counted_on?.quality
    } else {
      spare = problem.longest_limit(job.fallback, position.left, keeps_reserve: true)
      if position.held is not none or spare <= 0s { break }
      wording.announce_wait(assignment, min(next_wait, spare), now)
      watch.during(() => wait_for_next_round(next_wait, now + spare))
      next_wait = min(next_wait * 2, longest_wait)
      stint.start_round()
      position = Position.start(job, position.left, none)
    }

    watch.look()
    now = read_clock()
    position.left = assignment.due - now
  }

  stint.left_at_end = position.left
  stint
}

// The watch reads the clock too, in another task. This lets the claims name the plans' readings.
fn read_clock() -> Moment {
  claim last Clock.now returned result

  Clock.now()
}

// The clock has been read since each attempt and each wait.
spec fn is_clock_fresh() -> Bool {
  after attempt.make(_) returned _ { read_clock called }
    and after wait_for_next_round(_) returned _ { read_clock called }
}

pub spec fn is_drawn_from(problem: Problem, job: Job) -> Bool {
  problem.fallback.mode == job.fallback
    and problem.better.map(contender => contender.mode) == job.better
    and problem.wrap_up == max(job.stop_grace.length, job.check_limit.length) + job.margin.length
    and problem.long_wrap_up == job.stop_grace.length + job.check_limit.length + job.margin.length
}

// The fallback's allowance is what it was at first, or one and a half times its slowest success
// since then, whichever is longer.
spec fn has_learned(problem: Problem, first: Problem, job: Job) -> Bool {
  allowance = problem.fallback.forecast.allowance
  allowance >= first.fallback.forecast.allowance
    and covers_successes(allowance, job)
    and (allowance == first.fallback.forecast.allowance or is_from_success(allowance, job))
}

pub spec fn covers_successes(allowance: Span, job: Job) -> Bool {
  every attempt.make(_) returned made {
    if is_success(made, job) { allowance >= made.took + made.took / 2 }
  }
}

pub spec fn is_from_success(allowance: Span, job: Job) -> Bool {
  any attempt.make(_) returned made {
    is_success(made, job) and allowance == made.took + made.took / 2
  }
}

spec fn is_success(made: Attempt, job: Job) -> Bool {
  made.mode == job.fallback and made.has_passed()
}

// There was an answer to begin with, or one has been published.
spec fn has_had_answer(first: Grade?) -> Bool { first is not none or Shift.publish returned _ }

// It counts back from the deadline, so it holds however long the planning took. It takes the
// wrap-up from the job, and shares no sums with the plan.
spec fn is_safe_cutoff(
  assignment: Assignment,
  allowance: Span,
  mode: Mode,
  cutoff: Moment,
  is_answered: Bool,
) -> Bool {
  job = assignment.job
  wrap_up = (max(job.stop_grace.length, job.check_limit.length) + job.margin.length).micros()
  stop_and_check = (job.stop_grace.length + job.check_limit.length + job.margin.length).micros()
  own_wrap_up = if mode.stopped_quality is none { wrap_up } else { stop_and_check }
  left_once_stopped = assignment.due.micros() - cutoff.micros() - own_wrap_up
  is_last_resort = mode == job.fallback and cutoff >= assignment.due
  left_once_stopped >= allowance.micros() + wrap_up
    or is_last_resort
    or (is_answered and left_once_stopped >= 0)
}

// The time from `moment` until one wrap-up before the fallback's reserve.
pub spec fn spare_micros(assignment: Assignment, allowance: Span, moment: Moment) -> Int {
  job = assignment.job
  wrap_up = (max(job.stop_grace.length, job.check_limit.length) + job.margin.length).micros()
  assignment.due.micros() - moment.micros() - wrap_up - (allowance.micros() + wrap_up)
}

// `length` doesn't follow the wall clock, so that setting that back can't stretch the wait.
fn wait_for_next_round(length: Span, cutoff: Moment) {
  claim before clock.sleep_until(until, _) { until == cutoff }

  tasks.cancel_when(
    () => { _ = tasks.sleep(length) },
    () => { _ = clock.sleep_until(cutoff, process.clock_check_interval) },
  )
}
