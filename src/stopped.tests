// Runs whose planner gives routes when it's stopped, on the simulated machine.
import server/scenarios { main_host, read_file, run_command, start_command }
import ./fake_dairy {
  Behavior, answer, attempted, behave, checks_run, give_history, give_job, give_job_with_farms,
  in_dairy, recorded, reject, saved_report, set_farms,
}
import ./job { Quality }
import ./samples { past_runs, spotless, stoppable }

with scenarios

const stopped_routes = "unfinished exact routes\n"
const headline = "Published: exact, stopped early, quality 80 of 100"

// Tuned fails at once, rough takes 2m, and exact is cut off 19s before the deadline.
fn with_stoppable_exact(scene: fn()) {
  in_dairy(() => {
    give_job(stoppable(exact: 80))
    behave("tuned", :lacks_input)
    behave("exact", :yields)
    scene()
  })
}

fn after_a_stop(scene: fn()) {
  with_stoppable_exact(() => {
    expect run_command("run dairy --by 30m").exit_code == 0 and answer() == stopped_routes
    scene()
  })
}

test "stopped routes are checked, published and reported, and the attempt counts as abandoned" {
  with_stoppable_exact(() => {
    result = run_command("run dairy --by 30m")
    expect result.exit_code == 0 and result.stderr == "" and answer() == stopped_routes
    for report in [result.stdout, saved_report()] {
      expect report.ends_with("""
        {headline}.
          exact (100) was stopped after 27m44s, and its routes passed the check and were published.

        """)
    }

    expect recorded() == "tuned failed, rough succeeded, exact abandoned" and checks_run() == 2
  })
}

test "stopped routes are discarded unless the planner exits with 0 and the check passes them" {
  discarded = "and its routes were discarded: it"
  (behavior, fate) = each(
    (Behavior.yields_and_fails, "abandoned after 27m44s, {discarded} failed with code 9"),
    (Behavior.hangs, "abandoned after 27m40s, {discarded} was killed by signal 15"),
    (Behavior.ignores_sigterm, "abandoned after 27m45s, {discarded} was killed by signal 9"),
    (
      Behavior.yields_nonsense,
      "stopped after 27m44s, but the check rejected what it printed, with code 1",
    ),
  )
  with_stoppable_exact(() => {
    behave("exact", behavior)
    result = run_command("run dairy --by 30m")
    expect result.exit_code == 0 and answer() == "rough routes\n"
    expect result.stdout.contains("quality 40 of 100.\n  exact (100) was {fate}.\n")
    expect recorded() == "tuned failed, rough succeeded, exact abandoned"
  })
}

test "a mode with no stopped_quality has its stopped routes discarded unchecked" {
  with_stoppable_exact(() => {
    give_job(stoppable(tuned: 50))
    expect run_command("run dairy --by 30m").stdout.contains("(100) was abandoned after 27m49s.\n")
    expect answer() == "rough routes\n" and checks_run() == 1
  })
}

test "a later run values stopped routes by today's stopped_quality, or else as they were published" {
  today: Quality? = each(90, 60, none)
  worth = today else 80
  after_a_stop(() => {
    give_job(stoppable(exact: today))
    behave("tuned", :is_quick)
    expect run_command("run dairy --by 4m").stdout.contains(
      "exact, stopped early, quality {worth} of 100, from an earlier run.\n  exact (100) "
    )
    _ = run_command("run dairy --by 15m")
    expect answer() == if worth < 70 { "tuned routes\n" } else { stopped_routes }
  })
}

test "a mode improves on its own stopped routes by finishing" {
  after_a_stop(() => {
    give_job(stoppable(exact: each(80, none)))
    behave("exact", :works)
    expect run_command("plan dairy --by 1h").stdout.contains("exact: improving on")
    result = run_command("run dairy --by 1h")
    expect result.exit_code == 0 and answer() == "exact routes\n"
    expect result.stdout.ends_with("Published: exact, quality 100 of 100.\n")
  })
}

test "an answer that stopped routes don't improve on still needs today's check" {
  passes = each(true, false)
  after_a_stop(() => {
    if not passes { reject(["exact"]) }
    give_job(stoppable(tuned: 50, exact: 60))
    behave("tuned", :yields)
    result = run_command("run dairy --by 15m")
    expect result.exit_code == if passes { 0 } else { 1 }
    expect answer() == stopped_routes and checks_run() == 4
    expect result.stdout.contains("stopped early, quality 60 of 100, from an earlier run")
    expect result.stdout.ends_with("but its routes didn't improve on the published answer.\n")
    expect recorded().ends_with("exact abandoned, tuned abandoned")
  })
}

test "stopped routes aren't replaced by others that are only as good" {
  after_a_stop(() => {
    behave("exact", :yields_intricate_routes)
    expect run_command("run dairy --by 30m").stdout.contains("{headline}, from an earlier run.")
    expect answer() == stopped_routes
  })
}

// With a good record, exact goes first, and leaves time for tuned.
test "after stopped routes, a lesser mode is only tried if it's worth more than they are" {
  (worth, tried) = each((69, "exact tuned"), (70, "exact"))
  with_stoppable_exact(() => {
    give_job(stoppable(exact: worth))
    give_history(spotless())
    behave("tuned", :works)
    expect run_command("run dairy --by 2h").exit_code == 0 and attempted() == tried
    expect answer() == if worth < 70 { "tuned routes\n" } else { stopped_routes }
  })
}

// The disk fails during exact's check, which ends 6s before the deadline.
test "a publish that fails and still takes effect doesn't pass stopped routes off as finished" {
  successes = each(0..12)
  with_stoppable_exact(() => {
    behave("exact", :yields_intricate_routes)
    running = start_command("run dairy --by 30m")
    _ = running.wait_for_exit(30m - 10s)
    main_host().edit_disk(disk => { disk.failing_changes = [successes] })
    expect running.wait_for_exit(1m) == 0
    expect running.stdout().contains(headline) == (answer() != "rough routes\n")
  })
}

// Exact is stopped at 29m41s, exits at 29m45s, and has been checked at 29m54s.
test "a signal discards stopped routes, before the cutoff, in the grace or in the check" {
  (signaled_at, outcomes) = each(
    (10m, "tuned failed, rough succeeded"),
    (30m - 18s, "tuned failed, rough succeeded"),
    (30m - 10s, "tuned failed, rough succeeded, exact abandoned"),
  )
  with_stoppable_exact(() => {
    behave("exact", :yields_intricate_routes)
    running = start_command("run dairy --by 30m")
    _ = running.wait_for_exit(signaled_at)
    running.signal(:term)
    expect running.wait_for_exit(5s) == 143 and answer() == "rough routes\n"
    expect running.stdout().contains("was interrupted") and recorded() == outcomes
  })
}

test "a change before the last call discards stopped routes, though the planner exits with 0" {
  with_stoppable_exact(() => {
    give_job_with_farms(stoppable(exact: 80))
    running = start_command("run dairy --by 30m")
    _ = running.wait_for_exit(10m)
    set_farms("Elm")
    expect running.wait_for_exit(20m) == 0 and answer() == "rough Elm routes\n"
    expect running.stdout().contains("exact was discarded after ") and checks_run() == 2
    expect not recorded().contains("exact")
  })
}

// With a good record, exact goes first, and exits after 1h41m17s, to leave time for tuned.
test "a change in the grace or in the check discards stopped routes" {
  (changed_at, fate) = each(
    (1h + 41m + 15s, "was discarded after 1h41m, because the inputs changed"),
    (1h + 41m + 22s, "was stopped after 1h41m, but its routes were discarded: the inputs changed"),
  )
  with_stoppable_exact(() => {
    give_job_with_farms(stoppable(exact: 80))
    give_history(spotless())
    behave("tuned", :works)
    behave("exact", :yields_intricate_routes)
    running = start_command("run dairy --by 2h")
    _ = running.wait_for_exit(changed_at)
    set_farms("Elm")
    expect running.wait_for_exit(10s) is none and answer() is none
    expect running.stdout().contains("exact {fate}\n")
    expect running.wait_for_exit(20m) == 0 and answer() == "tuned Elm routes\n"
    expect not recorded().contains("abandoned")
  })
}

test "stopped routes replace a stale answer of any quality" {
  with_stoppable_exact(() => {
    give_job_with_farms(stoppable(exact: 80))
    behave("exact", :is_quick)
    _ = run_command("run dairy --by 1h")
    set_farms("Elm")
    behave("rough", :lacks_input)
    behave("exact", :yields)
    result = run_command("run dairy --by 30m")
    expect result.exit_code == 0 and answer() == "unfinished exact Elm routes\n"
    expect result.stdout.contains("{headline}.\n")
  })
}

test "a late change doesn't let stopped routes replace better ones for the same farms" {
  (worth, routes) = each((70, "tuned Ash routes\n"), (71, "unfinished exact Ash routes\n"))
  with_stoppable_exact(() => {
    give_job_with_farms(stoppable(exact: worth))
    behave("tuned", :is_quick)
    running = start_command("run dairy --by 30m")
    _ = running.wait_for_exit(29m)
    set_farms("Elm")
    expect running.wait_for_exit(1m) == 4 and answer() == routes
  })
}

// The farms change after the last call, while tuned is running, so exact begins with the new ones.
test "if stopped routes replace better ones that have gone stale, the report says why" {
  with_stoppable_exact(() => {
    var job = stoppable(exact: 50)
    job.better[1].estimate.length = 20s
    give_job_with_farms(job)
    give_history(spotless() + past_runs("exact", :abandoned, 3h, 30))
    behave("rough", :is_quick)
    behave("tuned", :works)
    running = start_command("run dairy --by 12m")
    _ = running.wait_for_exit(9m)
    set_farms("Elm")
    expect running.wait_for_exit(3m) == 0 and answer() == "unfinished exact Elm routes\n"
    expect running.stdout().ends_with("the check, but its routes went stale and were replaced.\n")
  })
}
