// Works out where each move is likely to lead, by playing out the ways that the rest of the run
// could go (expectimax).
import ./moves { Move, Position, Problem }

// Having no answer at the deadline is this many times as bad as the best answer is good.
const miss_penalty = 10.0

// The work doubles with each mode that's weighed, so a plan only looks at the most promising few.
// The others get their turn in later plans.
const shortlist_size = 4

// Two positions count as one if their times agree in this many leading bits, which is within 3%.
const time_bits = 6

// What to expect at the deadline: the average quality, and the chance of having no answer.
pub data Odds { quality: F64 = 0.0, miss: F64 = 0.0 }

// The score is for comparing moves. A certain answer from the best mode scores 1.
pub data Rating { odds: Odds, score: F64 }

type Search { problem: read Problem, top_quality: F64, known: Map<Position, Odds> = Map() }

// Returns the position with only the untried modes that stand to gain the most.
pub fn shortlist(problem: Problem, position: Position) -> Position {
  claim result == Position { ..position, untried: result.untried }
  claim if position.untried.any(index => problem.is_in_reach(index, position)) {
    result.untried.size > 0 and problem.is_in_reach(result.untried[0], position)
  }

  // Unless the fallback is down to its last try, it can go first and so free the reserve.
  keeps_reserve = position.held is none and position.fallback_tries == 1
  ranked = position.untried.sorted_by(index => {
    contender = problem.better[index]
    limit = problem.longest_limit(contender.mode, position.left, keeps_reserve)
    gain = F64(contender.mode.quality - (position.held else 0))
    -gain * contender.forecast.chance_within(limit)
  })

  // Those that can't help go last, whatever the arithmetic on their chances gave.
  hopeful_first = ranked.sorted_by(index => {
    contender = problem.better[index]
    limit = problem.longest_limit(contender.mode, position.left, keeps_reserve)
    not position.is_improved_by(contender.mode) or contender.forecast.quickest() > limit
  })

  Position { ..position, untried: hopeful_first.first_items(shortlist_size) }
}

pub fn rate(problem: Problem, position: Position, options: [Move]) -> List<Rating> {
  claim result.size == options.size

  top_quality =
    problem.better.map(other => other.mode.quality).max() else problem.fallback.mode.quality
  var search = Search { problem, top_quality: F64(top_quality) }
  options.map(move => {
    odds = search.odds_of(position, move)
    Rating { odds, score: search.score(odds) }
  })
}

fn Search.score(self, odds: Odds) -> F64 { odds.quality / @top_quality - miss_penalty * odds.miss }

// The odds if this move is made now, and the best ones after it.
fn Search.odds_of(edit self, position: Position, move: Move) -> Odds {
  var succeeded = @problem.after(position, move, :succeeded)
  var failed = @problem.after(position, move, :failed)
  var odds = Odds {}, chance_running = 1.0
  problem = @problem
  contender = problem.contender(move.choice)
  for prospect in contender.forecast.prospects {
    if prospect.took > min(move.limit, position.left) { break }
    edit next = if prospect.is_success { succeeded } else { failed }
    next.left = position.left - prospect.took
    odds.add(prospect.chance, @best_odds(next))
    chance_running -= prospect.chance
  }

  // A plan doesn't count on any routes from an attempt that's stopped.
  var abandoned = @problem.after(position, move, :abandoned)
  abandoned.left = position.left - move.limit - problem.wrap_up_for(contender.mode)
  odds.add(chance_running, @best_odds(abandoned))
  odds
}

fn Search.best_odds(edit self, position: Position) -> Odds {
  key = Position { ..position, left: coarsen(position.left) }
  if @known.get(key) is some(odds) { return odds }

  options = @problem.moves(position).map(move => @odds_of(position, move))
  best = options.max_by(odds => @score(odds)) else final_odds(position)
  @known[key] = best
  best
}

fn final_odds(position: Position) -> Odds {
  if position.held is some(quality) { Odds { quality: F64(quality) } } else { Odds { miss: 1.0 } }
}

fn Odds.add(edit self, chance: F64, outcome: Odds) {
  @quality += chance * outcome.quality
  @miss += chance * outcome.miss
}

fn coarsen(left: Duration) -> Duration {
  if left <= 0s { return 0s }
  dropped_bits = max(left.micros().bit_width() - time_bits, 0)
  left.round_down((1 << dropped_bits) * 1us)
}
