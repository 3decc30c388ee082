// How runs learn from the time that the fallback has taken, on the simulated machine.
import server/scenarios { start_command }
import ./fake_dairy {
  answer, attempted, behave, give_history, give_job_with_farms, in_dairy, remove_answer, set_farms,
}
import ./job { Job }
import ./samples { dairy, past_runs, spotless }

with scenarios

test "one slow success at the end of a long history enlarges the next run's reserve" {
  in_dairy(() => {
    give_history(spotless() + spotless() + past_runs("rough", :succeeded, 4m))
    behave("tuned", :hangs)
    running = start_command("run dairy --by 20m")
    expect running.wait_for_exit(20m - 6m - 14s) is none and attempted() == "tuned rough"
  })
}

// With these records, exact goes first in each round. Rough takes 2m, so once it has succeeded,
// the last call comes after 992s.
test "a fallback that has succeeded is on time again, however quick it used to be" {
  set_time_limit(120s)
  usual = each(20s, 1m, 110s)
  (moment, is_removal) =
    each((130s, false), (130s, true), (985s, false), (985s, true), (1000s, false))
  in_dairy(() => {
    var job = dairy()
    job.fallback.estimate.length = usual
    job.better = [job.better[1]]
    job.better[0].estimate.length = 10s
    give_job_with_farms(job)
    give_history(
      past_runs("exact", :succeeded, 10s, 30) + past_runs("rough", :succeeded, usual, 30)
    )
    behave("exact", :lacks_input)
    running = start_command("run dairy --by 20m --watch")
    _ = running.wait_for_exit(moment)
    expect attempted() == "exact rough"

    behave("exact", :hangs)
    if is_removal { remove_answer() } else { set_farms("Elm") }
    expect running.wait_for_exit(20m - moment) == 0
    farms: Str = if is_removal or moment > 992s { "Ash" } else { "Elm" }
    expect answer() == "rough {farms} routes\n"
  })
}

test "a success moves the last call, even if a change then discards its routes" {
  in_dairy(() => {
    var job = Job { ..dairy(), better: [] }
    job.fallback.estimate.length = 20s
    give_job_with_farms(job)
    behave("rough", :slows_the_check)
    running = start_command("run dairy --by 09:20 --watch")
    _ = running.wait_for_exit(128900ms)
    behave("rough", :is_quick)
    set_farms("Elm")
    _ = running.wait_for_exit(10s)
    expect running.stdout().contains("rough was discarded after 2m")
    expect running.stdout().contains("watching the inputs until 09:16:3")
  })
}
