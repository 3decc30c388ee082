import ./history { PastRun }
import ./job { Job, Mode, Quality }
import ./samples { dairy, past_runs }
import ./span { WrittenSpan }

fn odds_for(past: [PastRun], left: Duration, held: Quality?, move: Move) -> Text {
  odds = rate(Problem(dairy(), past), Position.start(dairy(), left, held), [move])[0].odds
  "{odds.quality.to_fixed(2)} {odds.miss.to_fixed(3)}"
}

// With no history, a mode has a 20% chance of ending at half its estimate, 40% at its estimate, 20%
// at one and a half times that, and 20% of hanging. These odds were worked out from that by hand.
test "a single attempt has the odds of its own forecast" {
  expect odds_for([], 50m, 70, Move { choice: :better(1), limit: 49m }) == "88.00 0.000"
}

test "a second attempt has the time that the first one leaves" {
  // If tuned takes 5m, exact has a 60% chance, and otherwise 20%: .2 * 88 + .6 * 76 + .2 * 40.
  expect odds_for([], 50m, 40, Move { choice: :better(0), limit: 49m }) == "71.20 0.000"
}

test "an answer that comes in overtime counts as a miss" {
  expect odds_for([], 90s, none, Move { choice: :fallback, limit: 18m }) == "8.00 0.800"
}

test "a fallback that fails is tried three times" {
  // Each try fails 80% of the time, and succeeds 16%: .16 * (1 + .8 + .64) is .3904.
  past = past_runs("rough", :failed, 1s, 5)
  expect odds_for(past, 4m, none, Move { choice: :fallback, limit: 19m }) == "15.62 0.610"
}

test "on the fallback's last try, modes that only fit without the reserve don't crowd one out" {
  tight = List.filled_by(4, n => Mode {
    name: "tight{n}",
    quality: 900,
    estimate: WrittenSpan { length: 28m },
  })

  job = Job { ..dairy(), better: tight + dairy().better }
  position = Position { ..Position.start(job, 15m, none), fallback_tries: 1 }
  expect shortlist(Problem(job, []), position).untried == [4, 0, 1, 2]
}

test "modes that can't fit don't crowd out one that can" {
  slow = List.filled_by(9, n => Mode {
    name: "slow{n}",
    quality: 200,
    estimate: WrittenSpan { length: 9h },
  })

  job = Job { ..dairy(), better: slow + dairy().better }
  expect shortlist(Problem(job, []), Position.start(job, 2h, none)).untried == [10, 9, 0, 1]
}
