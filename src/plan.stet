// Decides what to attempt next.
import ./moves { Move, Position, Problem }
import ./search { Odds, Rating }

// Forecasts from a few runs can't tell apart moves whose scores are this close.
const score_tolerance = 0.005

// A mode is dependable if it has at least this chance of succeeding within its limit.
const dependable_chance = 0.85

pub type Reason = too_slow | nothing_else_fits | secure_first | go_straight | improve

// Only the first move is fixed, since there's a new plan however that ends.
pub data Plan { move: Move, reason: Reason, odds: Odds }

// Returns none when there's nothing left to try.
pub fn next(problem: Problem, position: Position) -> Plan? {
  claim if result is some(plan) { problem.allows(position.left, position.held, plan.move) }

  // It never gives up empty-handed while the fallback has a try left.
  claim if position.held is none and position.fallback_tries > 0 { result is not none }

  // Nor does it settle for an answer while a mode that would improve on it still fits.
  claim if result is none and position.held is not none {
    every index in position.untried { not problem.is_in_reach(index, position) }
  }

  // If even the fallback seems too slow, the plan says so, and doesn't stop it before the deadline.
  claim if position.held is none and result is some(plan) {
    needed = problem.fallback.forecast.allowance.micros() + problem.wrap_up.micros()
    if position.left.micros() < needed {
      plan.reason is :too_slow
        and plan.move.choice is :fallback
        and plan.move.limit >= position.left
    }
  }

  narrowed = search.shortlist(problem, position)
  options = problem.moves(narrowed)
  ratings = search.rate(problem, narrowed, options)
  best = try ratings.max_by(rating => rating.score)
  chosen = try List.filled_by(options.size, index => index).max_by(index => {
    preference(problem, options[index], ratings[index], best.score)
  })

  move = options[chosen]
  Plan { move, reason: reason_for(problem, position, move, options), odds: ratings[chosen].odds }
}

// Among the moves that are about as good as the best, the best dependable mode comes first, since
// it will probably make the lesser ones needless. Without one, it's better to have an answer in
// hand.
fn preference(
  problem: Problem,
  move: Move,
  rating: Rating,
  best_score: F64,
) -> (Bool, Int, F64, Duration) {
  contender = problem.contender(move.choice)
  is_dependable =
    move.choice is :fallback or contender.forecast.chance_within(move.limit) >= dependable_chance
  (
    rating.score >= best_score - score_tolerance,
    if is_dependable { contender.mode.quality } else { 0 },
    (rating.score * 1e9).round(),  // A rounding error mustn't bring a limit forward.
    move.limit,
  )
}

fn reason_for(problem: Problem, position: Position, move: Move, options: [Move]) -> Reason {
  if position.held is not none { return :improve }
  if position.left - problem.wrap_up < problem.fallback.forecast.allowance { return :too_slow }
  if move.choice is :better(_) { return :go_straight }
  if options.any(other => other.choice is :better(_)) { :secure_first } else { :nothing_else_fits }
}
