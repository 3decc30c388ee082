// What a run's rounds did. It knows nothing of what has become of their answer since.
import ./ending { Attempt }
import ./grade { Grade }
import ./job { Mode }
import ./moves { Problem }
import ./shift
import ./span { Span }

// Its attempts, in order.
pub type Round = List<Attempt>

// The rounds from the start of a run, or from a change that it acted on, until the next or the end.
pub data Stint {
  rounds: List<Round> = [[]],
  counted_on: Grade?,  // The answer to improve on. A stale one that the rounds began with is none.
  last_published: Grade? = none,
  late_by: Span? = none,
  left_at_start: Duration,
  left_at_end: Duration,
  is_interrupted: Bool = false,
} where rounds.size > 0

// Adds an attempt that ended with `left` to go.
pub fn Stint.add(edit self, take made: Attempt, left: Duration) {
  if made.fate() is some(:published(grade)) {
    if @counted_on is none and left < 0s { @late_by = -left }
    @counted_on = grade
    @last_published = grade
  }

  // A change that's undone can make an answer current again, and publishing may fail and still take
  // effect.
  if made.fate() is some(:outranked(grade)) { @counted_on = grade }

  @rounds[@rounds.size - 1].push(made)
}

pub fn Stint.start_round(edit self) { @rounds.push([]) }

pub fn Stint.tries_of(self, mode: Mode) -> List<Attempt> {
  @rounds.flat_map(round => round.filter(made => made.mode.name == mode.name))
}

pub spec fn Stint.names_own_routes(self) -> Bool {
  if @last_published is some(grade) { shift.was_published(grade.digest) } else { true }
}

pub spec fn Stint.has_tried_in_last_round(self, mode: Mode) -> Bool {
  any made in @rounds[@rounds.size - 1] { made.mode.name == mode.name }
}

pub spec fn Stint.leaves_nothing_in_reach(self, problem: Problem) -> Bool {
  every contender in problem.better {
    if @counted_on is some(grade) and contender.mode.quality > grade.quality {
      @has_tried_in_last_round(contender.mode)
        or @left_at_end.micros() < problem.least_micros(contender)
    }
  }
}

pub data Record { earlier: List<Stint> = [], latest: Stint }

pub fn Record.add(edit self, take next: Stint) { @earlier.push(replace(edit @latest, next)) }

pub fn Record.has_begun_again(self) -> Bool { not @earlier.is_empty() }

pub fn Record.rounds(self) -> List<Round> {
  @earlier.flat_map(stint => stint.rounds) + @latest.rounds
}

pub fn Record.last_published(self) -> Grade? {
  @latest.last_published
    else @earlier.last_where(stint => stint.last_published is not none)?.last_published
}

pub spec fn Record.names_own_routes(self) -> Bool {
  @latest.names_own_routes() and every stint in @earlier { stint.names_own_routes() }
}
