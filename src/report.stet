// How a run went, and why its answer isn't better. The wording module puts that into words.
import ./finding { Finding }
import ./job { Mode }
import ./moves { Contender, Problem }
import ./record { Record, Stint }
import ./upset { Disruptions }

pub data Report { record: Record, finding: Finding?, disruptions: Disruptions }

pub type Obstacle =
  | interrupted
  | already_answered
  | time_at_start
  | reserve_at_start
  | time_at_end
  | reserve_at_end
  | out_of_tries

pub fn Report.exit_code(self) -> u8 {
  claim if result == 0 or result == 3 { @finding is some(found) and found.status is :checked }

  if @disruptions.halted_by is not none { return 1 }
  finding = @finding else return 1
  match finding.status {
    :checked => if @record.latest.late_by is none { 0 } else { 3 }
    :stale(_, some(:exited(0))) => 4
    :stale(_, _) | :unchecked | :rejected(_) | :unconfirmed => 1
  }
}

// Whether the run has an answer that's as good as this mode's would be.
pub fn Report.has_matched(self, mode: Mode) -> Bool {
  if @record.latest.counted_on is some(grade) and grade.quality >= mode.quality { return true }
  finding = @finding else return false
  finding.status is not :stale(_, _) and finding.answer.quality >= mode.quality
}

// Why a mode that would have improved the answer wasn't tried.
pub fn find_obstacle(stint: Stint, problem: Problem, contender: Contender) -> Obstacle {
  claim bears_out(stint, result, problem, contender)

  if stint.is_interrupted { return :interrupted }

  // An earlier run's answer can rank below the fallback if its mode has since left the job.
  mode = contender.mode
  if mode.name == problem.fallback.mode.name { return :already_answered }

  quickest = contender.forecast.quickest()
  keeps_reserve = stint.counted_on is none
  if problem.longest_limit(mode, stint.left_at_start, keeps_reserve: false) < quickest {
    return :time_at_start
  }

  if problem.longest_limit(mode, stint.left_at_start, keeps_reserve) < quickest {
    return :reserve_at_start
  }

  if problem.longest_limit(mode, stint.left_at_end, keeps_reserve: false) < quickest {
    return :time_at_end
  }

  if problem.longest_limit(mode, stint.left_at_end, keeps_reserve) < quickest {
    return :reserve_at_end
  }

  // The fallback's last try waits until nothing else fits, so the clock has been set back since.
  :out_of_tries
}

// What has to be so for each reason to be true.
spec fn bears_out(
  stint: Stint,
  obstacle: Obstacle,
  problem: Problem,
  contender: Contender,
) -> Bool {
  need = problem.least_micros(contender)
  reserve = problem.fallback.forecast.allowance.micros() + problem.wrap_up.micros()
  at_start = stint.left_at_start.micros()
  at_end = stint.left_at_end.micros()
  match obstacle {
    :interrupted => stint.is_interrupted
    :already_answered => contender.mode.name == problem.fallback.mode.name
    :time_at_start => at_start < need
    :reserve_at_start => stint.counted_on is none and at_start - reserve < need
    :time_at_end => at_end < need <= at_start
    :reserve_at_end => stint.counted_on is none and at_end - reserve < need <= at_start
    :out_of_tries => at_end >= need
  }
}
