// What a mode's past runs say about its next one.
import ./history { Outcome, PastRun }
import ./job { Mode }
import ./span { Span }

// Older runs are ignored, so that a forecast follows changes to the planner and its input.
const remembered_runs = 30

// With this many successes, a mode's allowance no longer depends on the operator's estimate.
const successes_to_trust = 5

// Any mode may hang, however good its record. That possibility counts as this much of a run.
const hang_weight = 0.25

// One way that a run may end by itself.
pub data Prospect { took: Span, is_success: Bool, chance: F64 }

pub data Forecast {
  // Quickest first. The chance that they leave over is that of a run that never ends.
  prospects: List<Prospect>,
  // How long to set aside for a run that has to have time to finish.
  allowance: Span,
}

data Sample { took: Span, outcome: Outcome, weight: F64 = 1.0 }

pub fn Forecast.new(mode: Mode, past: [PastRun]) -> Forecast {
  // The allowance is half as long again as each success among the mode's last 30 runs.
  claim every run in past.filter(run => run.mode == mode.name).last_items(30) {
    if run.outcome is :succeeded { result.allowance >= run.took.length + run.took.length / 2 }
  }

  runs = past.filter(run => run.mode == mode.name)
  recent = runs.last_items(remembered_runs)
    .map(run => Sample { took: run.took.length, outcome: run.outcome })
  Forecast {
    prospects: prospects_from(recent + estimate_as_samples(mode.estimate.length)),
    allowance: allowance_from(recent, mode.estimate.length),
  }
}

// The estimate counts as one successful run in all, spread out because it's only a guess.
fn estimate_as_samples(estimate: Span) -> List<Sample> {
  [
    Sample { took: estimate / 2, outcome: :succeeded, weight: 0.25 },
    Sample { took: estimate, outcome: :succeeded, weight: 0.5 },
    Sample { took: with_headroom(estimate), outcome: :succeeded, weight: 0.25 },
  ]
}

// This is the Kaplan-Meier estimator. An abandoned run counts neither as a success nor as a
// failure: its weight passes to the runs that lasted longer.
fn prospects_from(samples: [Sample]) -> List<Prospect> {
  var prospects = List<Prospect>(), chance_running = 1.0
  var weight_running = samples.sum(sample => sample.weight) + hang_weight
  for sample in samples.sorted_by(sample => (sample.took, sample.outcome is :abandoned)) {
    if sample.outcome is not :abandoned {
      chance = chance_running * sample.weight / weight_running
      prospects.push(Prospect {
        took: sample.took,
        is_success: sample.outcome is :succeeded,
        chance,
      })

      chance_running -= chance
    }

    weight_running -= sample.weight
  }

  prospects
}

// One long hang mustn't make a mode look hopelessly slow. So each abandoned run at most doubles the
// allowance, and only until the next success.
fn allowance_from(recent: [Sample], estimate: Span) -> Span {
  // It would have been enough for each recent success, with half as much to spare.
  claim every sample in recent {
    if sample.outcome is :succeeded { sample.took + sample.took / 2 <= result }
  }

  is_trusted = recent.count(sample => sample.outcome is :succeeded) >= successes_to_trust
  var slowest: Span = if is_trusted { 0s } else { estimate }, suspected: Span = 0s
  for at, sample in recent {
    invariant every seen in recent[..at] {
      if seen.outcome is :succeeded { seen.took <= slowest }
    }

    match sample.outcome {
      :succeeded => (slowest, suspected) = (max(slowest, sample.took), 0s)
      :abandoned => suspected = max(suspected, min(sample.took, max(slowest, suspected) * 2))
      :failed => {}
    }
  }

  with_headroom(max(slowest, suspected))
}

fn with_headroom(length: Span) -> Span { length + length / 2 }

// Makes the allowance cover a success that isn't in the history yet.
pub fn Forecast.allow_for(edit self, took: Span) {
  @allowance = max(@allowance, with_headroom(took))
}

pub fn Forecast.chance_within(self, limit: Duration) -> F64 {
  @prospects.sum(next => if next.is_success and next.took <= limit { next.chance } else { 0.0 })
}

// The least time in which it has any chance of success.
pub fn Forecast.quickest(self) -> Span {
  first = @prospects.first_where(next => next.is_success) else panic("the estimate is a success")
  first.took
}
