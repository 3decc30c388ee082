# Reviews

## 2027-01-08, at 96b669d
I ran the built program with real processes. Unless a case says otherwise, the job is that of
test/stopped_solver.sh: the check is `grep -q routes`, rough is worth 40, and exact 100, or 80 if
it's stopped.

### Bugs, worst first
**1. A planner that prints through a filter loses the end of its routes, or all of them.** The job
has `"command": ["bash", "plan.sh"]` and no better modes, and plan.sh keeps a copy in the usual way:

    exec > >(tee planner.out)
    echo routes; echo Ash; echo Birch; echo Elm

- *Right:* the four lines, as `bash plan.sh | cat` gives. The planner prints an answer and exits
  with 0, which is all that README.md asks. Rule 3 of NOTES.md says that only whole routes are
  published, and rule 1 that a working fallback gives routes.
- *Seen:* with `--by 10s` on an idle machine, 74 runs of 74 ended with no answer. The report blames
  the routes: "had 15 tries, and the last finished in 4ms, but the check rejected it with code 1".
- *Also seen:* with `echo routes; seq 3` as the second line, and 12 runs at a time, 8 of 60 published
  the one line "routes", with exit 0. With `seq 100000`, 2 of 60 published routes without their last
  23 to 32 KB. The report is a plain "Published: rough, quality 40 of 40."
- The only hint is a library's line on standard error, "Exec: a child started with group: :tree
  exited…", which isn't in report.txt.

**2. A `stop_grace` over a minute is cut to a minute for a solver behind a script, and its half-printed
routes are published.** The job has `"stop_grace": "80s"`, and is run with `--by 85s`. For exact,
plan.sh is `sh solver.sh & trap 'exit 0' TERM; wait`, as in test/stopped_solver.sh. solver.sh is:

    trap 'echo routes: tanker 1; sleep 65; echo tanker 2; exit 0' TERM
    while :; do sleep 0.05; done

- *Right:* both lines. NOTES.md gives a stopped planner's helpers "the rest of `stop_grace` to print",
  and README.md calls that "the time between SIGTERM and SIGKILL". The same solver gets both lines
  published when it's the command itself.
- *Seen:* the solver was killed 60s after SIGTERM, with 20s of its grace left. The answer is
  "routes: tanker 1" alone, in place of rough's whole routes. The exit code is 0, and the report says
  "was stopped after 1m4s, and its routes passed the check and were published".

**3. Routes that are written by hand over a published answer pass as the planner's, and are then
deleted.** The job has `"inputs": ["farms"]`, and a run has published exact's finished routes. Do
`echo my own routes > shifts/s/answer`, and run again. Then change `farms`, and run once more.

- *Right:* exit 2, with the file left alone. NOTES.md says that a run won't begin "if `answer` was
  written by hand".
- *Seen:* the second run exits with 0, and calls the hand-written routes "exact, quality 100 of 100,
  from an earlier run". The third replaces them without a word about the edit, and no copy is left.

### For the owner to decide
I saw each of these. The spec allows them, or README.md or NOTES.md names them, but they could hurt.
- **A search can be stopped early for a mode that's then never tried.** Add tuned (70, estimate 3s),
  give exact an estimate of 1s and ten past successes of 1s, and run with `--by 10s`. Exact is stopped
  after 2.2s to leave room for tuned. Its routes are worth 80, so the run ends there, with over 7s
  unused, in which exact might have finished.
- **SIGTERM goes to every process of the planner at once,** which README.md doesn't say where it tells
  a script to trap it. With `trap : TERM; solver | sort`, the filter dies, and the stopped routes are
  lost. A script that passes the signal on gives its solver a second one. A solver that quits on
  a second signal lost its routes in 2 runs of 3.
- **Stopped routes that pass today's check don't replace ones that fail it.** After stopped routes are
  published, tighten the check, and let exact be stopped again with routes that pass. They "didn't
  improve on the published answer". The rejected ones stay, the fallback isn't run, and the exit code
  is 1. In the same way, a long search never replaces the stopped routes of a short one.
- **Stopped routes can block their own mode.** Remove `stopped_quality` and lower exact to 70. It isn't
  tried, and the report is "exact, stopped early, quality 80 of 70".
- **A mode's line doesn't say that its stopped routes were replaced.** With a `stopped_quality` of 60 in
  the first case, "Published: tuned" is followed by "exact (100) was stopped after 2.2s, and its routes
  passed the check and were published."
- **A change that's undone between two looks goes unseen.** Routes for the other bytes were published
  as current, with exit 0.
- **Two deadlines on one date share a shift.** Without `--shift` or `inputs`, `--by 20:30` plans nothing
  after `--by 14:30`, and exits with 0 on the earlier routes.

### Tried, with nothing wrong
- Stopping: solvers behind `exec`, a trap, `timeout` and `setsid`. 180 scripts that could have exited
  with 0 as their solver was killed, and 120 that start a helper after SIGTERM. An input that changes
  during the grace, after the last call. Stopped routes that are worth more and less than tuned's.
- The wrapper under `nohup`, and sent SIGTERM, SIGQUIT, SIGUSR1 and SIGKILL. No process was left after
  the last three. Full and closed standard error. The planner's environment, signals and open files.
- Odd folder names, including one that isn't UTF-8. `shifts` and the history as links, and a history
  that's cut short. Ten spellings of the deadline, and eight of the time zone.
- `plan` on 700 random jobs and histories, with up to 12 better modes and extreme times and qualities.
  None panicked, or took over 0.05s.

## 2027-01-08, at 6c6b129
The code is the same as at the last review, so its bugs still stand. I looked at what an operator may
do during a run, and at what the forecasts remember. The job is again that of test/stopped_solver.sh,
with `stopped_quality` only where it's named, and the shift is `s`.

### Bugs, worst first
**1. If the job's folder is replaced during a run, an empty, unchecked file is published.** plan.sh is
`sleep 2; echo $1 routes`. Start `run job --by 1h`, and after a second put a copy in its place, as an
upgrade might: `mv job job.old; cp -a job.old job`.

- *Right:* "exact routes" as the answer, or else a report that publishing failed, and no exit 0. Rules
  3 and 8 of NOTES.md say that only routes that passed the check are published.
- *Seen:* exit 0 and "Published: exact, quality 100 of 100.", with no warning. `job/shifts/s/answer`
  doesn't exist, and `job.old/shifts/s/answer` is a file of 0 bytes, named `checked.exact.100`. The
  same happens if `job` is a link that's switched to the copy.
- If the old folder is put back, the empty answer keeps its 100. The next run tries no mode, and
  exits with 1.
- With `inputs`, the empty file is published too, and the run ends at once with "No answer was
  published." and exit 1.

**2. If `answer` is removed during a run, the trucks get no routes, and the exit code may be 0.**
README.md says to remove it "to plan the shift afresh", and doesn't say to wait for the run to end.
Give exact an estimate of 1h, and have it fail after 2s, while rough works at once. Start
`run job --by 1h`, and do `rm job/shifts/s/answer` while exact is running.

- *Right:* the fallback runs again, since rule 7 says that a run never gives up without routes while
  there's time for another round. At the least, a shift with no answer can't have exit 0.
- *Seen:* exit 0 and "Published: rough, quality 40 of 100.", with no `answer`. It's the same after
  `rm -r job/shifts/s`, but for warnings about the log and the report.
- With `inputs`, it's "No answer was published." and exit 1, with 59m58s unused.
- With `--watch` and both modes working, remove `answer` while the run is watching. It stays until the
  last call, plans nothing, and exits with 1. A second run can't help meanwhile, since it's refused
  with "another run is working on" the shift.

**3. After a change, the reserve ignores how long the fallback has just taken, and the routes are
late.** The job has `"inputs": ["farms"]` and no history. Rough has an estimate of 1s, and always takes
4s. Exact has an estimate of 10s, and never finishes. Run with `--by 30s`, and change `farms` after 7s,
when rough has already "finished in 4s, and passed the check".

- *Right:* routes on time. SPEC.md plans "from past durations" and "replans after every ending".
  README.md makes the allowance one and a half times the fallback's "slowest recent success", which
  is 6s, and only excuses one that "runs far slower than it ever has". A new run with that one success
  in its history, and the same 23s left, ends 3s early.
- *Seen:* the new round goes straight for exact, and keeps only 1.5s for rough. The result is exit 3 and
  "Published: rough, quality 40 of 100, 914ms after the deadline", with no warning that time was short.

**4. A planner that names `/dev/stdout` as its output file loses what it printed before.** That's the
usual way to get routes from a solver that only has `-o FILE`. The job has no better modes, and
plan.sh is `for t in 1 2 3; do echo routes of tanker $t > /dev/stdout; done`.

- *Right:* all three lines, as through a pipe. The planner prints an answer and exits with 0, and rule
  3 says that only whole routes are published. A shell's `> file` loses them too, but README.md
  doesn't say that the planner's output is a file.
- *Seen:* exit 0, and the answer is "routes of tanker 3" alone. In the same way, each
  `> /dev/stderr` wipes the mode's log.

### For the owner to decide
I saw each of these. The spec allows them, or README.md or NOTES.md names them, but they could hurt.
- **A solver that someone else stops counts as finished.** Give exact a `stopped_quality` of 80, and
  `kill` the solver alone. It prints its routes so far and exits with 0. They're "exact, quality 100 of
  100", and the history has a success of 1s. The ticket discards routes that are "stopped for any other
  reason", but the exit code can't show this, and README.md doesn't warn of it.
- **An input that's misspelled is never watched.** With `"inputs": ["farm"]`, routes for the old `farms`
  stay current, with exit 0. Nothing ever says that an input is missing. `farm*` is accepted too.
- **Listing `job.json` in `inputs` vouches for the old arguments.** Change `--tankers=3` to 2 during
  `--watch`. The run names the change, plans again with 3, and exits with 0. Later runs take those
  routes as current.
- **One outage can wipe out the fallback's record.** Ten runs with a broken planner add 30 failures,
  which push out its successes of 4s. Its allowance fell from 6s to 1.5s, and the next routes were late.
- **One slow run can turn `--watch` off.** With a fallback's success of 30s in the history and
  `--by 40s`, the run warns that the fallback seems too slow, and ends at once, without saying that it
  won't watch. Pausing the wrapper makes such an entry: 10s of SIGSTOP turned a 1s run into 10.5s.
- **A file that's away for a moment can cost the best routes.** Move `farms` away for 3s during
  `--watch`, with a planner and a check that accept that. Rough replaces exact's routes, and their file
  is deleted. The same bytes came back too late for exact, so the shift ended on rough. Rewriting an
  input slowly, with the same bytes, also discards a search each time.

### Tried, with nothing wrong
- Inputs in 13 oddly named folders, through a linked folder and `..`, listed twice, and in /proc.
  40,000 inputs, all changed at once. Misspelled keys and wrong types in job.json.
- 60 runs with `--watch`, three changes at random times, and planners that ignore SIGTERM. None was
  late, and the exit code was 0 just when the routes were current.
- SIGTERM to the wrapper and all its descendants at once, 50 times: no stopped routes were published.
  SIGKILL and a restart, 25 times. Ctrl-C, and a terminal that closes.
- A planner that's suspended at its cutoff, one that runs `kill 0`, and one that runs this program on
  another job. Scripts with no `#!`, or with Windows line ends, which are reported as not starting.
- 20 runs at once on one shift, and on 20 shifts with one history. A history of a million lines, and
  an answer of 1 GB. Deadlines in the hour that the clocks skip or repeat.
