import ./samples { dairy, past_runs }

// The rough mode is estimated at 2m.
fn rough(past: [PastRun]) -> Forecast { Forecast(dairy().fallback, past) }

fn is_near(a: F64, b: F64) -> Bool { (a - b).abs() < 1e-9 }

test "with no history, it goes by the estimate" {
  forecast = rough(past_runs("exact", :failed, 1s))
  expect forecast.allowance == 3m and forecast.quickest() == 1m
  expect forecast.chance_within(59s) == 0.0
  expect is_near(forecast.chance_within(2m), 0.6) and is_near(forecast.chance_within(9h), 0.8)
}

test "five successes replace the estimate in the allowance" {
  expect rough(past_runs("rough", :succeeded, 10s, 4)).allowance == 3m
  expect rough(past_runs("rough", :succeeded, 10s, 5)).allowance == 15s
}

test "one slow success raises the allowance, for thirty runs" {
  slow = past_runs("rough", :succeeded, 10m)
  expect rough(slow + past_runs("rough", :succeeded, 10s, 29)).allowance == 15m
  expect rough(slow + past_runs("rough", :succeeded, 10s, 30)).allowance == 15s
}

test "each abandoned run at most doubles the allowance, until the next success" {
  hung = past_runs("rough", :abandoned, 2h)
  expect rough(hung).allowance == 6m and rough(hung + hung).allowance == 12m
  expect rough(past_runs("rough", :abandoned, 2h, 30)).allowance == 3h
  expect rough(hung + past_runs("rough", :succeeded, 1m)).allowance == 3m
}

test "being abandoned early says nothing, and being abandoned late counts against a mode" {
  expect is_near(rough(past_runs("rough", :abandoned, 5s, 10)).chance_within(1h), 0.8)
  expect is_near(rough(past_runs("rough", :abandoned, 30m, 10)).chance_within(1h), 1.0 / 11.25)
}

test "with nothing abandoned, a chance is a share of the runs" (runs: List<(Bool, u8)>, limit: u8) {
  past = runs.flat_map(((is_success, seconds)) => {
    past_runs("rough", if is_success { :succeeded } else { :failed }, Int(seconds) * 1s)
  })

  recent = runs.last_items(30)
  in_time = recent.count(((is_success, seconds)) => is_success and seconds <= limit)
  estimated = match limit {
    0..=59 => 0.0
    60..=119 => 0.25
    120..=179 => 0.75
    else => 1.0
  }

  share = (F64(in_time) + estimated) / (F64(recent.size) + 1.25)
  expect is_near(rough(past).chance_within(Int(limit) * 1s), share)
}
