# Notes

## Open questions
There are none.

## Rules that must always hold
1. Until there are current, checked routes, the fallback keeps its reserve. Every attempt leaves time
   to stop it, check any routes that it may then give, and run the fallback, even one that keeps
   failing. No wait eats into the reserve, whether it's between rounds or for helpers. So however
   often the inputs change, a fallback that works within its allowance gives me routes by the deadline.
2. Unless I interrupt it, a run never gives up without routes while there's time for another round.
3. If even the fallback seems too slow, I'm told at once, and it's tried anyway.
4. Only whole routes are published, once their planner has exited with 0 and they've passed the check.
   That goes for a stopped attempt's too.
5. Current routes are only ever replaced by better current ones, even after a crash or in a second
   run. Without inputs, all routes are current.
6. Stale routes are never passed off as current, and stopped ones are never reported or valued as
   finished, even after a crash or by a later run.
7. Exit codes 0 and 3 mean that at the run's last look `answer` was there and current, with exactly
   the bytes that passed the check during that run.
8. If I don't get the best mode's routes, I'm told truly what happened to each better mode.
9. Routes that I wrote by hand before a run's look are never passed off as a mode's, replaced or
   deleted.
10. An attempt that was abandoned leaves no process running.
11. Trouble with a log that's there when a command starts never costs me routes.

## Other rules
### Time and plans
- A time of day that passed less than six hours ago is a missed deadline, and not tomorrow's. When
  the clocks change, the earlier reading counts.
- Cutoffs follow the wall clock. A wait's length doesn't, so setting the clock back can't stretch it.
- A forecast uses a mode's last 30 runs, by name. The estimate counts as one more success, spread
  from half to one and a half times its length, and a hang always counts as a quarter of a run. The
  chances don't change during a run.
- An allowance also covers the estimate until there are five recent successes. Each abandoned run
  since the last success can double it, up to one and a half times that run's length.
- A plan maximizes expected quality over the four most promising better modes, and counts a missed
  deadline as ten times as bad as the best answer is good. In a near tie it takes the best mode with
  an 85% chance, or else the fallback. Other modes get their turn in later plans.
- In a round, each better mode is tried at most once. The fallback gets three tries, and the third is
  kept until no other mode fits. It only gives way to another attempt after four allowances, and then
  keeps just one try.
- The fallback doesn't run while there's a current answer, even if it's now rated higher than that.
- After a change, the waits between rounds start again from 1s.

### Stopping
- Once a stopped planner has exited with 0, its helpers have only the rest of `stop_grace`.
- The helpers of a planner that fails are killed within half a second, and those of a check at once.
- A signal, or a change before the last call, discards stopped routes even if it comes after the
  cutoff, while the planner is stopping or they're being checked.
- Stopped routes are checked even if they can't improve on the answer. They never replace one that's
  as good and was planned for the same inputs, even if both have gone stale.
- A process that the planner didn't start, such as a server that it calls, isn't waited for.
- A `stopped_quality` of `null` is refused.
- SIGINT, SIGTERM and SIGHUP stop the attempt or the wait, write the report, and end the program by
  that signal.

### The shift
- A run won't begin if another is working on the shift, if `answer` can't be read, or if the planner
  or the check can't be found.
- An answer whose check ends after the deadline doesn't replace one that's current, or that its round
  counts as current.
- Routes whose file is written to during their check aren't published.
- An answer that's reported as published outlasts a power cut. One that "couldn't be published"
  because of a disk error may be in place all the same, but then it may not outlast one.
- Publishing removes the shift's checked files whose record has other contents for the inputs, and
  those with other routes of the same mode and quality. Old shifts are never removed.
- The check of a stale answer or an earlier run's comes after the last attempt and any watching, even
  past the deadline. It writes to the log of the answer's mode, and adds nothing to the history. A
  signal stops it, and the report says so. A run that was interrupted before then skips it, and
  doesn't mention it. A change before the last call stops it too, and starts a round.
- A log is tried afresh for each command, with a warning each time that it's left out. One that opens
  is still left out if it isn't a regular file.

### Changes
- A link to nothing is a missing input, and an empty file isn't. Inputs are told apart by how they're
  spelled in `job.json`, and taking one off the list doesn't make an answer stale.
- An answer whose record of its inputs is missing, damaged or private is stale.
- A look that takes over half a second is followed by as long a pause.
- Changes with no quiet second between them count as one, and each of their inputs is named once. The
  report counts the changes, and explains each better mode by what happened since the last.
- If a change is undone, the answer is current again, and keeps its place against lesser routes. That
  holds after the last call too, where the round would otherwise have replaced it, and though the
  planner may have read the other bytes.
- `plan` takes `--watch` as `run` does, but doesn't stay.
- Removing the file that `answer` links to counts as removing the answer, and so does removing a
  stale one. After the last call, a removal gives the fallback its tries afresh, but no other mode,
  unless the round had already ended.
- An `answer` that isn't a link to a checked file counts as written by hand, whatever its bytes. One
  from a version that kept no digest is trusted as a run finds it, but mustn't change during that run.
- If routes were written by hand through the link, and that's then moved or removed, they're renamed
  to `by-hand.DIGEST`, with a warning, when publishing would otherwise replace or remove their file.
- Moving the job's folder ends even a run that was started inside it. The report then names no
  answer. It goes to the folder that the run began in, if that's still there, and the history to the
  job's path.

### The report and the history
- The report gives a mode that had more than three tries by their number and how the last ended.
- The time that an untried mode "needs at least" is its quickest forecast success, plus its wrap-up.
- If stopped routes replace better ones that are stale, the line of the better ones' mode says so.
- If a run's last look can't read the answer, the report says so.
- A run only waits for whoever reads its output at the very end, for two seconds. Lines that can't
  be written are dropped, and the run goes on. The report is in `report.txt` all the same.
- A history that's damaged or can't be written only causes a warning. It's added to when a run ends,
  so a run that's killed adds nothing.
- The history leaves out any attempt that a change stopped, or that ended as one was noticed. Apart
  from that, it has every attempt that handed over stopped routes. Of the others, it leaves out those
  that were interrupted, couldn't start or couldn't be published, and failures after the run's first
  round, whatever started the later rounds.
