# Notes

## Open questions
- **Should routes be kept if the cutoff comes during the wait for helpers?** The helpers haven't had
  their grace, so the routes may not be whole, and the attempt is stopped like any other. A planner
  that leaves a daemon running therefore has to finish `stop_grace` before its cutoff.

## Rules that must always hold
1. Until there are checked routes, every attempt leaves time to stop it, check any routes that it
   may then give, and run the fallback. Stale routes count as none. However often the inputs change,
   the fallback keeps its reserve, and one that works within its allowance gives me routes by the
   deadline.
2. Current routes are only ever replaced by better current ones, even after a crash or in a second
   run. Without inputs, all routes are current.
3. Only whole routes that passed the check are published.
4. If even the fallback seems too slow, I'm told at once, and it's tried anyway.
5. If I don't get the best mode's routes, I'm told truly what happened to each better mode.
6. An attempt that was abandoned leaves no process running.
7. Unless I interrupt it, a run never gives up without routes while there's time for another round,
   and waiting never eats into the fallback's reserve.
8. Exit code 0 means that the published routes passed the check during that run.
9. Trouble with a log that's there when a command starts never costs me routes.
10. Stale routes are never passed off as current, even after a crash. Exit codes 0 and 3 mean that
    they were current at the run's last look.
11. A stopped attempt's routes are only published if its planner exited with 0 and they passed the
    check.
12. They're never reported or valued as finished routes, even by a later run.
13. Waiting for helpers never eats into the fallback's reserve.
14. On exit 0 or 3, `answer` was there at the run's last look, with exactly the bytes that passed the
    check.
15. Routes that I wrote by hand before a run's look are never passed off as a mode's, replaced or
    deleted.

## Other rules
- Late routes are better than none, so a fallback that's the last resort may run past the deadline.
- The reserve has no exception. A mode that only fits without it isn't tried, even when the fallback
  keeps failing.
- The fallback gets three tries in a round, and the third is kept until no other mode fits.
- A time of day that passed less than six hours ago is a missed deadline, and not tomorrow's. When
  the clocks change, the earlier reading counts. Cutoffs follow the wall clock.
- A forecast uses a mode's last 30 runs, by name. The estimate counts as one more success, spread
  from half to one and a half times its length, and a hang always counts as a quarter of a run.
- An allowance also covers the estimate until there are five recent successes. Each abandoned run
  since the last success can double it, up to one and a half times that run's length.
- During a run, only the fallback's allowance changes, and not the chances. A try whose routes passed
  the check counts as a success for that, even if they weren't published.
- A plan maximizes expected quality, and counts a missed deadline as ten times as bad as the best
  answer is good. In a near tie it takes the best mode with an 85% chance, or else the fallback.
- A plan weighs the four most promising better modes. Others get their turn in later plans.
- Each better mode is tried at most once in a round, and only if it has some chance of finishing.
- The fallback only gives way to another attempt after four allowances, and then keeps just one try.
- A wait's cutoff follows the wall clock, but its length doesn't, so setting the clock back can't
  stretch it.
- The report gives a mode that had more than three tries by their number and how the last ended.
- A signal, or a change before the last call, discards stopped routes even if it comes after the
  cutoff, while the planner is stopping or they're being checked.
- Stopped routes are checked even if they can't improve on the answer. Routes that don't replace it
  don't stand in for today's check of it.
- Stopped routes never replace an answer that's as good and was planned for the same inputs, even if
  both have gone stale. If they replace a better one that's stale, its mode's line says so.
- Once a planner has handed over stopped routes, the attempt is in the history as abandoned whatever
  becomes of them, unless a change to the inputs or the shift discards them.
- Once a stopped planner has exited with 0, its helpers have the rest of `stop_grace` to print. Any
  that are left are killed, and what was printed by then is checked all the same.
- The helpers of a planner that fails are killed within half a second, and those of a check at once.
- A `stopped_quality` of `null` is refused.
- An answer whose check ends after the deadline doesn't replace one that's current, or that its round
  counts as current.
- An answer that's reported as published outlasts a power cut. One that "couldn't be published"
  because of a disk error may be in place all the same, but then it may not outlast one.
- The time that an untried mode "needs at least" is its quickest forecast success, plus its wrap-up.
- The fallback doesn't run while there's a current answer, even if it's now rated higher than that.
- Remove `answer` to plan a shift afresh, as when its check, a mode's arguments or a file that isn't
  in `inputs` have changed. Old shifts are never removed.
- The check of a stale answer or an earlier run's comes after the last attempt and any watching, even
  past the deadline. It writes to the log of the answer's mode, and adds nothing to the history. A
  signal stops it, and the report says so. A run that was interrupted before then skips it, and
  doesn't mention it. A change before the last call stops it too, and starts a round.
- A run won't begin if another is working on the shift, if `answer` can't be read, or if the planner
  or the check can't be found.
- An `answer` that isn't a link to a checked file counts as written by hand, whatever its bytes.
- If routes were written by hand through the link, and that's then moved or removed, they're renamed
  to `by-hand.DIGEST`, with a warning, when publishing would otherwise replace or remove their file.
- Routes whose file is written to during their check aren't published.
- A log is tried afresh for each command, with a warning each time that it's left out. One that opens
  is still left out if it isn't a regular file, or can't take another byte.
- A history that's damaged or can't be written only causes a warning. It's added to when a run ends,
  so a run that's killed adds nothing. It leaves out attempts that were interrupted, couldn't start
  or couldn't be published, and failures after the run's first round, whatever started the others.
- SIGINT, SIGTERM and SIGHUP stop the attempt or the wait, write the report, and end the program by
  that signal.
- Removing the file that `answer` links to counts as removing the answer, and so does removing a
  stale one. After the last call, a removal gives the fallback its tries afresh, but no other mode,
  unless the round had already ended.
- If a run's last look can't read the answer, the report says so, and the exit code isn't 0 or 3.
- Moving the job's folder moves the shift's, and so ends the run, even one that was started inside it.
  The report then names no answer. It goes to the folder that the run began in, if that's still
  there, and the history to the job's path.
- A run only waits for whoever reads its output at the very end, for two seconds. Lines that can't
  be written are dropped, and the run goes on. The report is in `report.txt` all the same.
- A link to nothing is a missing input, and an empty file isn't. Inputs are told apart by how they're
  spelled in `job.json`, and taking one off the list doesn't make an answer stale.
- Changes with no quiet second between them count as one, and each of their inputs is named once.
- An attempt that fails, with a change noticed as it ends, stays out of the history as a stopped one
  does.
- After a change, the waits between rounds start again from 1s.
- If a change is undone, the answer is current again, and keeps its place against lesser routes. That
  holds after the last call too, where the round would otherwise have replaced it.
- An answer whose record of its inputs is missing, damaged or private is stale.
- Publishing removes the shift's checked files whose record has other contents for the inputs, and
  those with other routes of the same mode and quality.
- `plan` takes `--watch` as `run` does, but doesn't stay.
