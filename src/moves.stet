// Which attempts may come next, and when each would have to be abandoned. The rules about time are
// all here. A plan only picks one of these moves, so a poor forecast of chances can't break them.
import ./forecast { Forecast }
import ./history { Outcome, PastRun }
import ./job { Job, Mode, Quality }
import ./span { Span }

const fallback_tries = 3

// A fallback that's slow today would be just as slow if it were restarted. So it's only abandoned
// for another attempt once it has run for this many allowances, and has most likely hung.
const allowances_until_hung = 4

pub data Contender { mode: Mode, forecast: Forecast }

pub data Problem {
  fallback: Contender,
  better: List<Contender>,
  // The most time that an attempt needs after its limit, either to be stopped, or to be checked and
  // published.
  wrap_up: Span,
  long_wrap_up: Span,  // The same for a mode with a stopped_quality, which may need both in turn.
  overtime: Span,
} where long_wrap_up >= wrap_up

// A better mode is identified by its index in the job.
pub type Choice = fallback | better(Size)

// How far a run has got.
pub data Position {
  left: Duration,  // It's negative after the deadline.
  held: Quality?,  // The quality of the answer that the round counts on.
  untried: List<Size>,
  fallback_tries: Size,
}

// An attempt, which is abandoned if it's still running after `limit`.
pub data Move { choice: Choice, limit: Span }

pub fn Problem.new(job: Job, past: [PastRun]) -> Problem {
  claim result.wrap_up >= job.stop_grace.length + job.margin.length
  claim result.wrap_up >= job.check_limit.length + job.margin.length
  claim result.long_wrap_up >= job.stop_grace.length + job.check_limit.length + job.margin.length

  Problem {
    fallback: Contender { mode: job.fallback, forecast: Forecast(job.fallback, past) },
    better: job.better.map(mode => Contender { mode, forecast: Forecast(mode, past) }),
    wrap_up: max(job.stop_grace.length, job.check_limit.length) + job.margin.length,
    long_wrap_up: job.stop_grace.length + job.check_limit.length + job.margin.length,
    overtime: job.overtime.length,
  }
}

pub fn Problem.contender(self, choice: Choice) -> read Contender {
  match choice {
    :fallback => @fallback
    :better(index) => @better[index]
  }
}

pub fn Problem.best_first(self) -> List<Contender> {
  @better.sorted_by(contender => -contender.mode.quality) + [@fallback]
}

// The time that's kept back for running, checking and publishing the fallback.
pub fn Problem.reserve(self) -> Span { @fallback.forecast.allowance + @wrap_up }

pub fn Problem.wrap_up_for(self, mode: Mode) -> Span {
  if mode.stopped_quality is none { @wrap_up } else { @long_wrap_up }
}

// How long an attempt that starts now may run, unless it's the last resort.
pub fn Problem.longest_limit(self, mode: Mode, left: Duration, keeps_reserve: Bool) -> Duration {
  if keeps_reserve { left - @wrap_up_for(mode) - @reserve() } else { left - @wrap_up_for(mode) }
}

// The last moment to start afresh, which is one wrap-up before the reserve.
pub fn Problem.last_call(self, due: Moment) -> Moment { due - @reserve() - @wrap_up }

pub fn Position.start(job: Job, left: Duration, held: Quality?) -> Position {
  Position { left, held, untried: List.filled_by(job.better.size, index => index), fallback_tries }
}

// The fallback has its tries afresh, but the modes that were tried stay so.
pub fn Position.lose_answer(edit self) {
  @held = none
  @fallback_tries = fallback_tries
}

pub fn Position.is_improved_by(self, mode: Mode) -> Bool {
  if @held is some(held) { mode.quality > held } else { true }
}

// A last resort may use all the time that's left, and more.
pub fn Move.is_last_resort(self, position: Position) -> Bool {
  @choice is :fallback and @limit >= position.left
}

// Counts an attempt against its mode's tries.
pub fn Position.spend_try(edit self, move: Move, outcome: Outcome) {
  match move.choice {
    :better(index) => @untried.retain(other => other != index)
    :fallback if outcome is not :abandoned => @fallback_tries -= 1
    // A fallback that has hung may well hang again, so it keeps only its last try.
    :fallback => @fallback_tries = if move.is_last_resort(self) { 0 } else { 1 }
  }

  if outcome is :succeeded { @fallback_tries = 0 }
}

// Where a plan expects an attempt to leave the run, apart from the time that it takes.
pub fn Problem.after(self, position: Position, move: Move, outcome: Outcome) -> Position {
  var next = position
  next.spend_try(move, outcome)
  if outcome is :succeeded { next.held = @contender(move.choice).mode.quality }
  next
}

// The rule that every move keeps. It's in exact microseconds, and doesn't use the code's sums.
pub spec fn Problem.allows(self, left: Duration, held: Quality?, move: Move) -> Bool {
  if move.choice is :better(index) and index >= @better.size { return false }

  own_wrap_up = @wrap_up_micros(@contender(move.choice).mode)
  left_once_stopped = left.micros() - move.limit.micros() - own_wrap_up
  keeps_reserve = left_once_stopped >= @fallback.forecast.allowance.micros() + @wrap_up.micros()
  match move.choice {
    :fallback => held is none
      and move.limit >= @fallback.forecast.allowance
      and (keeps_reserve or move.limit >= left)
    :better(index) => if held is some(quality) {
      @better[index].mode.quality > quality and left_once_stopped >= 0
    } else {
      keeps_reserve
    }
  }
}

// Whether a better mode would improve on the answer, and has some chance in the time that's left.
pub spec fn Problem.is_in_reach(self, index: Size, position: Position) -> Bool {
  index < @better.size
    and position.held is some(quality)
    and @better[index].mode.quality > quality
    and @least_micros(@better[index]) <= position.left.micros()
}

// The least time in which a mode has any chance, with its wrap-up.
pub spec fn Problem.least_micros(self, contender: Contender) -> Int {
  contender.forecast.quickest().micros() + @wrap_up_micros(contender.mode)
}

// The claims have their own version of `wrap_up_for`, so that a slip in that can't change them too.
pub spec fn Problem.wrap_up_micros(self, mode: Mode) -> Int {
  if mode.stopped_quality is not none { @long_wrap_up.micros() } else { @wrap_up.micros() }
}

// The run is over when there are no moves.
pub fn Problem.moves(self, position: Position) -> List<Move> {
  claim every move in result { @allows(position.left, position.held, move) }
  claim if position.held is none and position.fallback_tries > 0 { result.size > 0 }
  claim every index in position.untried {
    if @is_in_reach(index, position) { result.size > 0 }
  }

  if position.held is not none { return @better_moves(position) }
  if position.fallback_tries == 0 { return [] }

  better = @better_moves(position)
  last_resort = Move {
    choice: :fallback,
    limit: max(position.left, @fallback.forecast.allowance) + @overtime,
  }

  // The reserve is only of use while the fallback has a try left.
  if position.fallback_tries == 1 {
    return if better.is_empty() { [last_resort] } else { better }
  }

  until_hung = @fallback.forecast.allowance * allowances_until_hung
  [last_resort] + @moves_for(:fallback, position, until_hung) + better
}

fn Problem.better_moves(self, position: Position) -> List<Move> {
  claim every move in result { @allows(position.left, position.held, move) }
  claim every index in position.untried {
    if @is_in_reach(index, position) { result.size > 0 }
  }

  var found = List<Move>()
  for index in position.untried {
    contender = @better[index]
    if position.is_improved_by(contender.mode) {
      found.append(@moves_for(:better(index), position, contender.forecast.quickest()))
    }
  }

  found
}

// An attempt is abandoned as late as it can be, or at the last moment when another mode still fits.
fn Problem.moves_for(self, choice: Choice, position: Position, shortest: Span) -> List<Move> {
  keeps_reserve = position.held is none
  longest = @longest_limit(@contender(choice).mode, position.left, keeps_reserve)
  if longest < shortest { return [] }

  var found: List<Move> = [Move { choice, limit: longest }]
  for index in position.untried {
    other = @better[index]
    limit = longest - @wrap_up_for(other.mode) - other.forecast.allowance
    if choice != :better(index) and position.is_improved_by(other.mode) and limit >= shortest {
      found.push(Move { choice, limit })
    }
  }

  found
}
