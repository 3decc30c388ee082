// One attempt: run a mode, check its answer, and publish that.
import ./assignment { Assignment }
import ./digest { Digest }
import ./ending { Attempt, Ending, Fate }
import ./grade { Grade }
import ./inputs { Basis, Look }
import ./job { Mode, Name, Quality }
import ./logs
import ./lookup { ByHand }
import ./process { Exit, Invocation }
import ./shift { Shift, was_published }
import ./upset { Upset }
import ./watch { Watch }

// What a planner has left in the candidate.
data Routes { mode: Name, quality: Quality, is_stopped_early: Bool, basis: Basis }

// `watch` has just looked at the inputs.
pub fn make(
  assignment: Assignment,
  shift: Shift,
  mode: Mode,
  cutoff: Moment,
  counts_on_answer: Bool,
  edit watch: Watch,
) -> Attempt {
  claim Watch.begin_attempt.calls.size == 1
    and Invocation.run_until.calls.size <= 1
    and Invocation.run_for.calls.size <= 1

  // The planner starts once the inputs are noted, on a new file, with this cutoff and the job's
  // grace.
  claim before Invocation.run_until(_, until, grace) {
    Watch.begin_attempt returned _
      and Shift.prepare_candidate returned _
      and until == cutoff
      and grace == assignment.job.stop_grace.length
  }

  // The check starts once the file's state is noted, with the job's limit. Only a mode with a
  // stopped_quality, whose wrap-up allows for it, is checked after a stop.
  claim before Invocation.run_for(_, limit) {
    Shift.stat_candidate called
      and limit == assignment.job.check_limit.length
      and last Invocation.run_until returned exit
      and (exit is :exited(0)
        or (exit is :out_of_time(:exited(0)) and mode.stopped_quality is not none))
  }

  // Such a mode's stopped routes are always checked, unless an upset discards them.
  claim if mode.stopped_quality is not none and result.fate() is not some(:discarded(_, _)) {
    after Invocation.run_until(_, _, _) returned :out_of_time(:exited(0)) { run_check called }
  }

  // Routes are only offered if a look after the check left no upset, and are judged by that look.
  claim never uses Shift.publish except [offer]
  claim before offer(given, _, _, look, counted) {
    given.due == assignment.due
      and counted == counts_on_answer
      and last run_check returned :exited(0)
      and after run_check(_) returned _ { Watch.look returned _ }
      and last Watch.look(looked) returned _
      and not looked.is_upset()
      and identical(look, looked.latest)
  }

  // They carry what the inputs held before the planner started, and the digest of a file that was
  // as it had been before the check.
  claim before offer(_, _, grade) {
    last Watch.begin_attempt returned basis
      and identical(grade.basis, basis)
      and last Shift.digest_candidate(_, checked) returned digest
      and grade.digest == digest
      and (checked is none or last Shift.stat_candidate returned checked)
      and Shift.stat_candidate.calls.size == 1
  }

  // What's published is this mode's output, under its own grade, and the job's check has read it.
  claim before Shift.publish(_, grade) {
    grade.mode == mode.name
      and last Invocation.run_until(planner, _, _) returned exit
      and if grade.is_stopped_early {
        exit is :out_of_time(:exited(0)) and mode.stopped_quality == grade.quality
      } else {
        exit is :exited(0) and grade.quality == mode.quality
      }
      and planner.words == assignment.job.command + mode.arguments
      and identical(planner.output, :file(shift.candidate(), :truncate))
      and last Invocation.run_for(checker, _) returned :exited(0)
      and checker.words == assignment.job.check
      and identical(checker.input, :file(shift.candidate(), :read))
  }

  // The result tells what happened.
  claim result.mode == mode and result.has_passed() == (last run_check returned :exited(0))
  claim if result.outcome() is :succeeded { last Invocation.run_until returned :exited(0) }
  claim if result.fate() is some(:outranked(_)) { Shift.publish returned _ }
  claim if result.fate() is some(:published(grade)) {
    was_published(grade.digest)
      and if result.ending is :stopped(_) {
        grade.is_stopped_early and mode.stopped_quality == grade.quality
      } else {
        grade.quality >= mode.quality
      }
  }

  basis = watch.begin_attempt()
  started = Clock.now()
  began = Clock.monotonic()
  exit = watch.during(() => run_planner(assignment, shift, mode, cutoff))
  took = Clock.monotonic() - began
  ending: Ending = if routes_given(mode, exit, basis) is some(routes) {
    fate = check_and_offer(assignment, shift, routes, counts_on_answer, edit watch)
    if routes.is_stopped_early { :stopped(fate) } else { :finished(fate) }
  } else if look_for_upset(edit watch) is some(upset) {
    :overtaken(upset)
  } else {
    :unfinished(exit)
  }

  // A partial answer may have filled the disk.
  shift.discard_candidate() catch e { Log.line("warning: {e}") }
  Attempt { mode, started, took, ending }
}

// Returns none if what the planner printed has to be discarded.
fn routes_given(mode: Mode, exit: Exit, take basis: Basis) -> Routes? {
  (quality, is_stopped_early) = match exit {
    :exited(0) => (mode.quality, false)
    :out_of_time(:exited(0)) => (try mode.stopped_quality, true)
    else => return none
  }

  Routes { mode: mode.name, quality, is_stopped_early, basis }
}

fn look_for_upset(edit watch: Watch) -> Upset? {
  if not watch.is_upset() { watch.look() }
  watch.upset()
}

fn check_and_offer(
  assignment: Assignment,
  shift: Shift,
  routes: Routes,
  counts_on_answer: Bool,
  edit watch: Watch,
) -> Fate {
  if watch.upset() is some(upset) { return :discarded(upset, has_passed: false) }

  as_checked = shift.stat_candidate() catch _ { none }
  verdict = watch.during(() => run_check(assignment, shift, routes.mode, shift.candidate()))
  has_passed = verdict is :exited(0)

  // Routes that the check rejects get this look too, since a change may be the reason.
  if look_for_upset(edit watch) is some(upset) { return :discarded(upset, has_passed) }
  if not has_passed { return :unchecked(verdict) }

  fate = {
    grade = routes.graded(shift.digest_candidate(as_checked))
    offer(assignment, shift, grade, watch.latest, counts_on_answer)
  } catch e {
    if e is not ByHand(_) { return :disk_failed("{e}") }
    watch.halt(:written_by_hand)
    return :discarded(:halted(:written_by_hand), has_passed)
  }

  if fate is :published(_) | :outranked(_) { watch.note_answer(true) }
  fate
}

fn Routes.graded(self, digest: Digest) -> Grade {
  Grade {
    mode: @mode,
    quality: @quality,
    is_stopped_early: @is_stopped_early,
    basis: @basis,
    digest,
  }
}

// Runs today's check on the published answer, which came from `mode`.
pub fn recheck(assignment: Assignment, shift: Shift, mode: Name) -> Exit {
  claim before Invocation.run_for(_, limit) { limit == assignment.job.check_limit.length }
  claim Invocation.run_for.calls.size == 1

  run_check(assignment, shift, mode, shift.answer())
}

fn run_planner(assignment: Assignment, shift: Shift, mode: Mode, cutoff: Moment) -> Exit {
  shift.prepare_candidate() catch e { return :not_started("{e}") }
  planner = Invocation {
    words: assignment.job.command + mode.arguments,
    folder: assignment.folder,
    output: :file(shift.candidate(), :truncate),
    error: logs.stream(shift.site, mode.name),
  }

  planner.run_until(cutoff, assignment.job.stop_grace.length)
}

fn run_check(assignment: Assignment, shift: Shift, mode: Name, routes: Path) -> Exit {
  checker = Invocation {
    words: assignment.job.check,
    folder: assignment.folder,
    input: :file(routes, :read),
    output: logs.stream(shift.site, mode),
    error: :same_as_output,
  }

  checker.run_for(assignment.job.check_limit.length)
}

fn offer(
  assignment: Assignment,
  shift: Shift,
  grade: Grade,
  look: Look,
  counts_on_answer: Bool,
) -> Fate {
  claim before Shift.publish(_, offered, judged) {
    identical(offered, grade) and identical(judged, look)
  }

  // After the deadline, only a stale answer that the round counts as none is replaced.
  claim before Shift.publish(_) {
    Shift.published returned none
      or (not counts_on_answer
        and any Shift.published returned some(was) { not look.confirms(was.basis) })
      or any Clock.now returned now { now <= assignment.due }
  }

  // The trucks may already have left with the published answer.
  if Clock.now() > assignment.due and shift.published() is some(standing) {
    if counts_on_answer or look.matches(standing.basis) { return :too_late }
  }

  placing = shift.publish(grade, look)
  if placing.is_new { :published(placing.answer) } else { :outranked(placing.answer) }
}
