// A whole run: it takes the shift, makes its rounds of attempts, again after each change to the
// inputs or removal of the answer, and reports how they went.
import tasks
import ./assignment { Assignment }
import ./attempt
import ./finding { Finding }
import ./forecast { Forecast }
import ./grade { Grade, if_current }
import ./history { PastRun }
import ./inputs { Basis }
import ./job { Job }
import ./lookup { ByHand }
import ./moves { Problem }
import ./process { Invocation }
import ./record { Record, Round, Stint }
import ./report { Report }
import ./rounds
import ./shift { Shift, was_published }
import ./span { WrittenSpan }
import ./watch { Watch }
import ./wording

// Returns the exit code. It fails only if it can't begin, since later trouble just ends the attempt
// that meets it.
pub fn to_the_end(assignment: Assignment) -> u8 {
  // The rounds keep their promises about this assignment, and only do without the reserve for an
  // answer that's on the disk, and current.
  claim before rounds.play(given, _, _, answer) {
    given.due == assignment.due
      and given.job == assignment.job
      and (answer is none or Shift.published returned some(_) or Shift.publish returned _)
      and last if_current returned counted
      and identical(answer, counted)
  }

  // They begin with the allowance that the history gives the fallback, unless one of its successes
  // in this run calls for a longer one.
  claim before rounds.play(_, _, problem) { is_up_to_date(problem, assignment.job) }

  // The last call is exactly one wrap-up before the reserve.
  claim before rounds.play(_, _, problem, _, watching) {
    allowance = problem.fallback.forecast.allowance
    every moment: Moment {
      (moment < watching.last_call) == (rounds.spare_micros(assignment, allowance, moment) > 0)
    }
  }

  // Unless it's interrupted, it doesn't end with rounds that a change cut short.
  claim before wording.explain(ended, _) {
    last rounds.play(_, _, _, _, left) returned played
      and (played.is_interrupted or ended.disruptions.halted_by is not none or not left.is_upset())
  }

  // Exit codes 0 and 3 mean that the answer was current at the last look.
  claim if succeeds and (result == 0 or result == 3) {
    last take_stock(watch: watched) returned some(stock)
      and watched.latest.confirms(stock.answer.basis)
  }

  // They also mean that the last look found it in place. Either its bytes are those that this run
  // published, which it only does after the check, or the job's check has just passed it.
  claim if succeeds and (result == 0 or result == 3) {
    last Shift.published returned some(seen)
      and (was_published(seen.digest)
        or (last Invocation.run_for(checker, _) returned :exited(0)
          and checker.words == assignment.job.check
          and any Shift.open(_, _) returned opened {
            identical(checker.input, :file(opened.answer(), :read))
          }))
  }

  job = assignment.job
  process.require_program(job.command, assignment.folder)
  process.require_program(job.check, assignment.folder)
  look = inputs.first_look(assignment.folder, job.inputs)
  shift = Shift.open(assignment.shift_folder(), job.modes())
  Console.print(assignment.title())
  wording.announce_staleness(shift.found, look)

  var problem = Problem(job, history.load(assignment.history_file()))
  var watch =
    Watch(assignment, shift.site, look, shift.found is not none, problem.last_call(assignment.due))
  var record = Record {
    latest: rounds.play(assignment, shift, edit problem, if_current(shift.found, look), edit watch),
  }

  var finding: Finding? = none
  loop {
    invariant record.names_own_routes()
    invariant rounds.is_drawn_from(problem, job) and is_up_to_date(problem, job)
    invariant watch.last_call == problem.last_call(assignment.due)
    invariant last rounds.play(_, _, _, _, left) returned played
      and played.is_interrupted == record.latest.is_interrupted
      and left.is_upset() == watch.is_upset()

    if assignment.stays_to_watch { keep_watching(assignment, edit watch) }
    finding = take_stock(assignment, shift, record, edit watch)
    if not calls_for_more(record.latest, watch) { break }

    watch.settle()
    answer = if_current(finding?.answer, watch.assumed)
    record.add(rounds.play(assignment, shift, edit problem, answer, edit watch))
  }

  report = Report { record, finding, disruptions: watch.disruptions }
  wording.announce_doubt(report)

  tasks.uncanceled(forever, () => {
    conclude(assignment, shift, wording.explain(report, problem))

    // This comes last because it may have to wait for other runs.
    remember(assignment, report.record.rounds())
  })

  report.exit_code()
}

fn calls_for_more(stint: Stint, watch: Watch) -> Bool {
  if stint.is_interrupted or watch.is_halted() { return false }

  // Even after the last call, the rounds have to make up for an answer that they counted on.
  watch.is_upset() or (stint.counted_on is not none and watch.has_lost_answer())
}

spec fn is_up_to_date(problem: Problem, job: Job) -> Bool {
  allowance = problem.fallback.forecast.allowance
  rounds.covers_successes(allowance, job) and any history.load(_) returned past {
    usual = Forecast(job.fallback, past).allowance
    allowance == usual or (allowance > usual and rounds.is_from_success(allowance, job))
  }
}

fn keep_watching(assignment: Assignment, edit watch: Watch) {
  claim if (old watch).is_upset() { watch.is_upset() }
  claim watch.last_call == old watch.last_call

  now = Clock.now()
  if now >= watch.last_call or watch.is_upset() or tasks.is_canceled() { return }
  wording.announce_watch(assignment, watch.last_call, now)
  watch.stay()
}

// Finds out what's in place, whether it's current, and if need be whether it passes today's check.
fn take_stock(assignment: Assignment, shift: Shift, record: Record, edit watch: Watch) -> Finding? {
  claim if result is some(finding) and finding.status is :checked {
    watch.latest.confirms(finding.answer.basis)
  }

  claim if result is some(finding) and finding.status is :checked {
    last Shift.published returned some(seen)
      and (record.last_published()?.digest == seen.digest
        or (last Invocation.run_for(checker, _) returned :exited(0)
          and checker.words == assignment.job.check
          and identical(checker.input, :file(shift.answer(), :read))))
  }

  claim if (old watch).is_upset() { watch.is_upset() }
  claim watch.last_call == old watch.last_call
  claim if result is not none and not watch.is_halted() {
    Shift.published returned some(_)
      or shift.found is not none
      or record.last_published() is not none
  }

  published = record.last_published()
  first = try look_at_answer(shift, published, record.latest.last_published, edit watch)
  if first.status is :checked or tasks.is_canceled() or watch.is_upset() { return first }

  verdict = watch.during(() => attempt.recheck(assignment, shift, first.answer.mode))
  watch.look()
  var second = try look_at_answer(shift, published, first.answer, edit watch)
  second.add_recheck(first.answer, verdict)
  second
}

// Only the disk can say what's in place, since anyone may change the answer, and publishing may
// fail and still take effect. But a halted run has lost its shift, and has to go by `last_known`.
fn look_at_answer(
  shift: Shift,
  published: Grade?,
  last_known: Grade?,
  edit watch: Watch,
) -> Finding? {
  claim if (old watch).is_upset() { watch.is_upset() }

  var answer = last_known, is_seen = false
  if not watch.is_halted() {
    expected = published else shift.found
    (answer, is_seen) = (read_answer(shift, expected), true) catch e {
      if e is ByHand(_) {
        watch.halt(:written_by_hand)
        (none, false)
      } else {
        Log.line("warning: can't tell which answer is in place: {e}")
        (expected.map(grade => with_unknown_basis(grade)), false)
      }
    }

    watch.look_at_shift()
  }

  if watch.has_lost_answer() { return none }
  Finding(try answer, is_seen, watch.latest, shift.found, published)
}

// An answer that can't be read may not be the expected one, so it isn't known to match any input.
fn with_unknown_basis(expected: Grade) -> Grade { Grade { ..expected, basis: Basis {} } }

fn read_answer(shift: Shift, expected: Grade?) -> Grade? {
  tasks.uncanceled(forever, () => {
    answer = shift.published()
    if answer != expected { shift.sync() }
    answer
  })
}

fn conclude(assignment: Assignment, shift: Shift, explanation: Str) {
  shift.add_report("{assignment.title()}\n{explanation}\n") catch e {
    Log.line("warning: can't save the report: {e}")
  }

  Console.print(explanation)
}

fn remember(assignment: Assignment, played: [Round]) {
  // One outage mustn't push out the successes that the allowance rests on.
  later = played[1..].flat_map(round => round.filter(made => made.outcome() is not :failed))
  runs = (played[0] + later).filter(made => made.belongs_in_history()).map(made => PastRun {
    mode: made.mode.name,
    outcome: made.outcome(),
    took: WrittenSpan { length: made.took },
    started: made.started,
  })

  history.record(assignment.history_file(), runs)
}
