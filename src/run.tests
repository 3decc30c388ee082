// The rules that must always hold, tried on the whole program while things go wrong.
import sim
import unix { SignalKind }
import server/scenarios {
  main_host, move_clock, power_loss, read_file, run_command, set_disk_fault, start_command, wait,
  write_file,
}
import ./fake_dairy {
  Behavior, answer, attempted, behave, behave_all, give_history, give_job, hide_farms, in_dairy,
  in_dairy_with_farms, in_shift, reject, run_in_dairy, saved_report, set_farms,
}
import ./job { Job, Mode }
import ./samples { dairy, spotless, stoppable }

with scenarios

// Rough's allowance is 3m, with or without its history, and wrapping up takes 14s.
const reserve = 194s

test "however the better modes behave, routes are on time and any drop is explained" (
  exact: Behavior,
  tuned: Behavior,
  spare_minutes: u8,
  has_history: Bool,
) {
  in_dairy(() => {
    if has_history { give_history(spotless()) }
    behave("exact", exact)
    behave("tuned", tuned)
    minutes = 4 + Int(spare_minutes) / 2
    running = start_command("run dairy --by {minutes}m")
    _ = running.wait_for_exit(minutes * 1m - reserve)  // `wait` would move the clock in jumps.
    expect attempted().contains("rough") or answer() is not none
    expect running.wait_for_exit(reserve) == 0 and running.stderr() == ""

    routes = (answer() else "none").replace("intricate ", "")
    expect routes == "rough routes\n"
      or (routes == "tuned routes\n" and tuned is :works | :is_quick | :slows_the_check)
      or (routes == "exact routes\n" and exact is :works | :is_quick | :slows_the_check)
    expect running.stdout().contains("  exact (100) ") == (routes != "exact routes\n")
    expect running.stdout().contains("  tuned (70) ") == (routes == "rough routes\n")
  })
}

// Tuned's stopped routes are worth less than either mode's finished ones, and exact's may be too.
test "however modes with a stopped_quality behave, routes are on time and truly reported" (
  exact: Behavior,
  tuned: Behavior,
  spare_minutes: u8,
  has_history: Bool,
  exact_stops_well: Bool,
) {
  in_dairy(() => {
    stopped_exact = if exact_stops_well { 80 } else { 45 }
    give_job(stoppable(tuned: 50, exact: stopped_exact))
    if has_history { give_history(spotless()) }
    behave("exact", exact)
    behave("tuned", tuned)
    minutes = 4 + Int(spare_minutes) / 2
    running = start_command("run dairy --by {minutes}m")
    _ = running.wait_for_exit(minutes * 1m - reserve)
    expect attempted().contains("rough") or answer() is not none
    expect running.wait_for_exit(reserve) == 0 and running.stderr() == ""

    // The best that the modes gave, of those that were tried.
    var best: (Int, Text, Text) = (40, "rough", "rough routes\n")
    for (mode, behavior, full, early) in [
      ("tuned", tuned, 70, 50),
      ("exact", exact, 100, stopped_exact),
    ] {
      if running.stdout().contains("{mode} finished")
          and behavior is :works | :is_quick | :slows_the_check {
        best = max(best, (full, mode, "{mode} routes\n"))
      } else if attempted().contains(mode) and behavior is :yields | :yields_intricate_routes {
        best = max(best, (early, "{mode}, stopped early", "unfinished {mode} routes\n"))
      }
    }

    (quality, origin, routes) = best
    expect answer()?.replace("intricate ", "") == routes
    expect running.stdout().contains("Published: {origin}, quality {quality} of 100.\n")
    expect running.stdout().contains("  exact (100) ") == (quality < 100)
    expect running.stdout().contains("  tuned (70) ") == (quality < 70)
  })
}

// The outage may last until just before the moment that's one wrap-up before the reserve.
test "however long an outage lasts, routes are on time if it ends before the reserve" (
  outage_length: u8,
  spare_length: u8,
  has_history: Bool,
) {
  in_dairy(() => {
    if has_history { give_history(spotless()) }
    behave_all(:lacks_input)
    outage = Int(outage_length) * 3s
    after_outage = 1s + Int(spare_length) * 3s + 14s + reserve
    running = start_command("run dairy --by {outage + after_outage}")
    expect running.wait_for_exit(outage) is none
    behave_all(:works)
    expect running.wait_for_exit(after_outage) == 0 and answer() is not none
    expect not running.stderr().contains("too slow")
  })
}

// Tuned takes 10m, and is cut off a second after that.
test "an attempt that uses all of its time and its wrap-up still leaves the reserve" {
  in_dairy(() => {
    give_history(spotless())
    behave("tuned", each(:hangs_the_check, :ignores_sigterm))
    running = start_command("run dairy --by {10m + 1s + 14s + reserve}")
    expect running.wait_for_exit(10m + 1s + 14s) is none and attempted() == "tuned rough"
  })
}

// Tuned takes 4s to stop, and then its check takes all of its 10s.
test "a stop and then a check still leave the reserve" {
  in_dairy(() => {
    give_job(stoppable(tuned: 50))
    give_history(spotless())
    behave("tuned", :yields_a_riddle)
    running = start_command("run dairy --by 15m")
    expect running.wait_for_exit(15m - reserve - 4s) is none and attempted() == "tuned rough"
    expect running.stdout().contains("but its routes were discarded: the check took too long")
  })
}

// Makes a run wait between a plan and its attempt. It only works without main's queues.
data SlowReader {}

SlowReader is Console {
  forward line

  fn print(self, line: Str) {
    if line.contains("going straight") { Sim.delay(30_500) }
    Console.print(line)
  }
}

test "time that's lost before an attempt starts comes out of that attempt, and not the reserve" {
  run_in_dairy(
    () => with Console = SlowReader {} {
      to_the_end(Assignment.load("dairy", "15m", none)) catch _ { 2 }
    },
    () => {
      behave("tuned", :hangs)
      running = start_command("run dairy --by 15m")
      expect running.wait_for_exit(15m - reserve) is none and attempted() == "tuned rough"
      expect running.stdout().contains("tuned was abandoned after 11m1s")
    },
  )
}

test "whatever fails during an improvement, the answer stays whole and gets no worse" {
  in_dairy(() => {
    // A long attempt would spend most of the simulation's faults on looking at the clock.
    for mode in ["tuned", "exact"] { behave(mode, :is_quick) }
    _ = run_command("run dairy --by 15m")
    result = simulate(() => run_command("run dairy --by 45m"))
    power_loss()
    survivor = answer()
    expect survivor == "exact routes\n"
      or (survivor == "tuned routes\n" and not result.stdout.contains("Published: exact"))
    expect run_command("run dairy --by 4m").exit_code == 0 and answer() == survivor
  })
}

test "whatever fails while stopped routes are published, the next run knows what they are" {
  set_time_limit(120s)
  in_dairy(() => {
    var job = stoppable(exact: 80)
    job.better[1].estimate.length = 1s  // So that few faults are spent on looking at the clock.
    give_job(job)
    behave("rough", :is_quick)
    behave("exact", :yields)
    _ = run_command("run dairy --by 1s")
    result = simulate(() => run_command("run dairy --by 21s"))
    power_loss()
    is_stopped = answer() == "unfinished exact routes\n"
    expect is_stopped
      or (answer() == "rough routes\n" and not result.stdout.contains("Published: exact"))
    expect not result.stdout.contains("Published: exact, quality")
    origin: Str = if is_stopped { "exact, stopped early, quality 80" } else { "rough, quality 40" }
    expect run_command("run dairy --by 1s").stdout.contains("Published: {origin} of 100")
  })
}

// The qualities in one version of job.json. Either better mode may be the best, or they may tie.
data Ratings { rough: u8, tuned_gain: u8, exact_gain: u8 }

fn Ratings.of(self, mode: Str) -> Int {
  rough = 1 + Int(@rough)
  match mode {
    "rough" => rough
    "tuned" => rough + 1 + @tuned_gain
    "exact" => rough + 1 + @exact_gain
    else => panic("no such mode")
  }
}

fn Ratings.write_job(self) {
  job = dairy()
  fallback = Mode { ..job.fallback, quality: @of("rough") }
  better = job.better.map(mode => Mode { ..mode, quality: @of(mode.name) })
  give_job(Job { ..job, fallback, better })
}

data Rerun { ratings: Ratings, tuned_works: Bool, exact_works: Bool }
type FewReruns = List<Rerun> where it.size <= 3

test "however the qualities change, a run ends with the best routes by its own job.json" (
  reruns: FewReruns,
) {
  in_dairy(() => {
    var held = "rough"
    for rerun in reruns {
      rerun.ratings.write_job()
      var best = rerun.ratings.of(held)
      for (mode, works) in [("tuned", rerun.tuned_works), ("exact", rerun.exact_works)] {
        behave(mode, if works { :is_quick } else { :crashes })
        if works { best = max(best, rerun.ratings.of(mode)) }
      }

      output = run_command("run dairy --by 3h").stdout
      held = (answer() else "").cut(' ').0
      expect rerun.ratings.of(held) == best
      expect output.contains("Published: {held}, quality {best} of ")
    }
  })
}

// A run for a shift, with the modes whose routes its check rejects.
data Recheck { minutes: u8, rejects_rough: Bool, rejects_tuned: Bool, rejects_exact: Bool }
type FewRechecks = List<Recheck> where it.size <= 3

test "however the check changes its mind, exit code 0 means that it passes the answer today" (
  reruns: FewRechecks,
) {
  in_dairy(() => {
    behave_all(:is_quick)
    _ = run_command("run dairy --by 4m")
    for rerun in reruns {
      var rejected = List<Text>()
      if rerun.rejects_rough { rejected.push("rough") }
      if rerun.rejects_tuned { rejected.push("tuned") }
      if rerun.rejects_exact { rejected.push("exact") }
      reject(rejected)

      exit_code = run_command("run dairy --by {rerun.minutes}m").exit_code
      routes = answer() else panic("an answer stays in place")
      expect exit_code == if rejected.any(mode => routes.contains(mode)) { 1 } else { 0 }
    }
  })
}

type Farms = ash | elm | oak

// What happens to the farms after a pause. With none, they become unreadable.
data Edit { pause: u8, farms: Farms? }
type FewEdits = List<Edit> where it.size <= 8

// The quality of some routes, or 0 unless they're for these farms.
fn worth(routes: Text?, farms: Farms) -> Int {
  text = routes else return 0
  if not text.contains(" {farms.name} ") { return 0 }
  dairy().modes().first_where(mode => text.contains(mode.name))?.quality else panic("no such mode")
}

// The last call comes 5m22s or more into the run, so tuned fits at first.
test "however the inputs change, routes are on time, and stale ones are never passed off" (
  edits: FewEdits,
  tuned: Behavior,
  is_rough_quick: Bool,
  spare_seconds: u8,
  watches: Bool,
) {
  in_dairy_with_farms("ash", () => {
    behave("tuned", tuned)
    if is_rough_quick { behave("rough", :is_quick) }
    length = 530s + Int(spare_seconds) * 1s
    due = Clock.now() + length
    running = start_command("run dairy --by {length}{if watches { " --watch" } else { "" }}")
    var farms = Farms.ash, is_hidden = false
    for next in edits {
      before = worth(answer(), farms)
      if running.wait_for_exit(130ms + Int(next.pause) * 700ms) is not none { break }
      expect is_hidden or worth(answer(), farms) >= before
      is_hidden = next.farms is none
      farms = next.farms else farms
      if is_hidden { hide_farms() } else { set_farms(farms.name) }
    }

    exit_code = running.wait_for_exit(max(due - Clock.now(), 0s))
    expect Clock.now() <= due and answer() is not none
    expect exit_code == if worth(answer(), farms) > 0 and not is_hidden { 0 } else { 4 }
    expect not running.stderr().contains("too slow")
  })
}

test "whatever fails while stale routes are replaced, the next run knows which farms they're for" {
  set_time_limit(120s)
  in_dairy_with_farms("ash", () => {
    behave_all(:is_quick)
    _ = run_command("run dairy --by 4m")
    set_farms("elm")
    result = simulate(() => run_command("run dairy --by 200s"))
    power_loss()
    survivor = answer()
    expect survivor == "rough elm routes\n"
      or (survivor == "rough ash routes\n" and result.exit_code != 0)

    behave_all(:lacks_input)
    for farms in [Farms.ash, Farms.elm] {
      set_farms(farms.name)
      exit_code = run_command("run dairy --by 1m").exit_code

      // If the farms couldn't be read as an attempt began, its routes aren't known to match them.
      may_be_blind =
        survivor == "rough elm routes\n" and result.stderr.contains("can't read an input")
      expected = if worth(survivor, farms) > 0 { 0 } else { 4 }
      expect exit_code == expected or (may_be_blind and exit_code == 4)
    }
  })
}

// The farms go back to what the first answer was for, as routes for others are being published.
test "a publish that fails and still takes effect isn't mistaken for the answer that it replaced" {
  successes = each(0..30)
  in_dairy_with_farms("ash", () => {
    behave_all(:is_quick)
    _ = run_command("run dairy --by 4m")
    set_farms("elm")
    behave("rough", :slows_the_check)
    running = start_command("run dairy --by 200s")
    _ = running.wait_for_exit(125s)
    behave("rough", :crashes)
    main_host().edit_disk(disk => { disk.failing_changes = [successes] })
    if running.wait_for_exit(10s) is not none { return }

    main_host().edit_disk(disk => { disk.failing_changes = [] })
    set_farms("ash")
    expect running.wait_for_exit(5m) == if worth(answer(), :ash) > 0 { 0 } else { 4 }
  })
}

test "of three runs that start together for one shift, one works and the others are refused" {
  in_dairy(() => {
    results = simulate(only: [], () => tasks.map_index(3, _ => run_command("run dairy --by 5m")))
    expect results.map(result => result.exit_code).sorted() == [0, 2, 2]
    expect attempted() == "rough" and answer() == "rough routes\n"
  })
}

test "runs for different shifts work side by side, and all reach the history" {
  in_dairy(() => {
    results = simulate(only: [], () => {
      tasks.map_index(3, n => run_command("run dairy --by 5m --shift depot{n}"))
    })

    expect results.all(result => result.exit_code == 0)
    expect read_file("dairy/history.jsonl")?.count("succeeded") == 3
  })
}

test "a cutoff follows the wall clock when that jumps forward" {
  in_dairy(() => {
    behave("tuned", :hangs)
    running = start_command("run dairy --by 09:15")
    wait(1m)
    move_clock(10m)
    expect running.wait_for_exit(4m) == 0 and answer() == "rough routes\n"
  })
}

test "a jump past the cutoff is noticed at once" {
  in_dairy(() => {
    behave("tuned", :hangs)
    _running = start_command("run dairy --by 09:15")
    wait(61s)
    move_clock(641s)
    wait(300ms)
    expect attempted() == "tuned rough"
  })
}

test "an answer isn't replaced after the deadline" {
  in_dairy(() => {
    _ = run_command("run dairy --by 4m")
    behave("tuned", :slows_the_check)
    running = start_command("run dairy --by 11m")
    wait(10m)
    wait(3s)
    move_clock(1h)
    expect running.wait_for_exit(1m) == 0 and answer() == "rough routes\n"
    expect running.stdout().contains("too late to replace the published answer")
  })
}

test "a check that ends just after the deadline is too late to improve on an answer" {
  (jump, routes) = each((49s, "intricate tuned routes\n"), (53s, "rough routes\n"))
  in_dairy(() => {
    _ = run_command("run dairy --by 4m")
    behave("tuned", :slows_the_check)
    running = start_command("run dairy --by 11m")
    expect running.wait_for_exit(10m + 3s) is none
    move_clock(jump)  // The check would have ended with 51s to spare.
    expect running.wait_for_exit(1m) == 0 and answer() == routes
  })
}

test "each stop signal ends the attempt, leaves no partial answer and writes the report" {
  (signal, exit_code) = each((SignalKind.hup, 129), (SignalKind.int, 130), (SignalKind.term, 143))
  in_dairy(() => {
    behave("tuned", :ignores_sigterm)
    running = start_command("run dairy --by 15m")
    wait(1m)
    set_disk_fault(:slow(100ms))
    running.signal(signal)
    expect running.wait_for_exit(9s) == exit_code and attempted() == "tuned" and answer() is none
    expect read_file(in_shift("candidate")) is none
    expect saved_report().contains("was interrupted")
  })
}

test "a disk that fails as one answer is published doesn't cost the fallback its turn" {
  in_dairy(() => {
    behave("tuned", :slows_the_check)
    running = start_command("run dairy --by 15m")
    wait(10m)
    wait(3s)
    set_disk_fault(:error)
    wait(30s)
    set_disk_fault(:ok)
    expect running.wait_for_exit(4m) == 0 and answer() == "rough routes\n"
    expect running.stdout().contains("tuned (70) finished in 10m, but couldn't be published")
  })
}

test "a colleague's private logs only cause warnings" {
  in_dairy(() => {
    logs = ["rough", "tuned", "exact"].map(mode => in_shift("{mode}.log"))
    for log in logs { write_file(log, "private") }
    main_host().edit_disk(disk => { disk.denied = logs })
    for _ in 0..2 {
      result = run_command("run dairy --by 1h")
      expect result.exit_code == 0 and answer() == "exact routes\n"
      expect result.stderr.contains("exact.log")
    }
  })
}

test "a reader that closes the output doesn't cost the trucks their routes" {
  in_dairy(() => {
    behave("tuned", :hangs)
    running = start_command("run dairy --by 15m")
    wait(1m)
    running.close_output()
    expect running.wait_for_exit(14m) == 0 and answer() == "rough routes\n"
  })
}

test "after a signal, a slow disk has the job's margin to take the report" {
  in_dairy(() => {
    behave("tuned", :ignores_sigterm)
    running = start_command("run dairy --by 15m")
    wait(1m)
    set_disk_fault(:slow(1s))
    running.signal(:term)
    expect running.wait_for_exit(10s) == 143
    expect running.stdout().ends_with("wasn't tried before the run was interrupted.\n")
  })
}
