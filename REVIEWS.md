# Reviews

## 2027-01-08, at 96b669d
I ran the built program with real processes. Unless a case says otherwise, the job is that of
test/stopped_solver.sh: the check is `grep -q routes`, rough is worth 40, and exact 100, or 80 if
it's stopped.

### Bugs, worst first
**1. A planner that prints through a filter loses the end of its routes, or all of them.** The job
has `"command": ["bash", "plan.sh"]` and no better modes, and plan.sh keeps a copy in the usual way:

    exec > >(tee planner.out)
    echo routes; echo Ash; echo Birch; echo Elm

- *Right:* the four lines, as `bash plan.sh | cat` gives. The planner prints an answer and exits
  with 0, which is all that README.md asks. Rule 3 of NOTES.md says that only whole routes are
  published, and rule 1 that a working fallback gives routes.
- *Seen:* with `--by 10s` on an idle machine, 74 runs of 74 ended with no answer. The report blames
  the routes: "had 15 tries, and the last finished in 4ms, but the check rejected it with code 1".
- *Also seen:* with `echo routes; seq 3` as the second line, and 12 runs at a time, 8 of 60 published
  the one line "routes", with exit 0. With `seq 100000`, 2 of 60 published routes without their last
  23 to 32 KB. The report is a plain "Published: rough, quality 40 of 40."
- The only hint is a library's line on standard error, "Exec: a child started with group: :tree
  exited…", which isn't in report.txt.

**2. A `stop_grace` over a minute is cut to a minute for a solver behind a script, and its half-printed
routes are published.** The job has `"stop_grace": "80s"`, and is run with `--by 85s`. For exact,
plan.sh is `sh solver.sh & trap 'exit 0' TERM; wait`, as in test/stopped_solver.sh. solver.sh is:

    trap 'echo routes: tanker 1; sleep 65; echo tanker 2; exit 0' TERM
    while :; do sleep 0.05; done

- *Right:* both lines. NOTES.md gives a stopped planner's helpers "the rest of `stop_grace` to print",
  and README.md calls that "the time between SIGTERM and SIGKILL". The same solver gets both lines
  published when it's the command itself.
- *Seen:* the solver was killed 60s after SIGTERM, with 20s of its grace left. The answer is
  "routes: tanker 1" alone, in place of rough's whole routes. The exit code is 0, and the report says
  "was stopped after 1m4s, and its routes passed the check and were published".

**3. Routes that are written by hand over a published answer pass as the planner's, and are then
deleted.** The job has `"inputs": ["farms"]`, and a run has published exact's finished routes. Do
`echo my own routes > shifts/s/answer`, and run again. Then change `farms`, and run once more.

- *Right:* exit 2, with the file left alone. NOTES.md says that a run won't begin "if `answer` was
  written by hand".
- *Seen:* the second run exits with 0, and calls the hand-written routes "exact, quality 100 of 100,
  from an earlier run". The third replaces them without a word about the edit, and no copy is left.

### For the owner to decide
I saw each of these. The spec allows them, or README.md or NOTES.md names them, but they could hurt.
- **A search can be stopped early for a mode that's then never tried.** Add tuned (70, estimate 3s),
  give exact an estimate of 1s and ten past successes of 1s, and run with `--by 10s`. Exact is stopped
  after 2.2s to leave room for tuned. Its routes are worth 80, so the run ends there, with over 7s
  unused, in which exact might have finished.
- **SIGTERM goes to every process of the planner at once,** which README.md doesn't say where it tells
  a script to trap it. With `trap : TERM; solver | sort`, the filter dies, and the stopped routes are
  lost. A script that passes the signal on gives its solver a second one. A solver that quits on
  a second signal lost its routes in 2 runs of 3.
- **Stopped routes that pass today's check don't replace ones that fail it.** After stopped routes are
  published, tighten the check, and let exact be stopped again with routes that pass. They "didn't
  improve on the published answer". The rejected ones stay, the fallback isn't run, and the exit code
  is 1. In the same way, a long search never replaces the stopped routes of a short one.
- **Stopped routes can block their own mode.** Remove `stopped_quality` and lower exact to 70. It isn't
  tried, and the report is "exact, stopped early, quality 80 of 70".
- **A mode's line doesn't say that its stopped routes were replaced.** With a `stopped_quality` of 60 in
  the first case, "Published: tuned" is followed by "exact (100) was stopped after 2.2s, and its routes
  passed the check and were published."
- **A change that's undone between two looks goes unseen.** Routes for the other bytes were published
  as current, with exit 0.
- **Two deadlines on one date share a shift.** Without `--shift` or `inputs`, `--by 20:30` plans nothing
  after `--by 14:30`, and exits with 0 on the earlier routes.

### Tried, with nothing wrong
- Stopping: solvers behind `exec`, a trap, `timeout` and `setsid`. 180 scripts that could have exited
  with 0 as their solver was killed, and 120 that start a helper after SIGTERM. An input that changes
  during the grace, after the last call. Stopped routes that are worth more and less than tuned's.
- The wrapper under `nohup`, and sent SIGTERM, SIGQUIT, SIGUSR1 and SIGKILL. No process was left after
  the last three. Full and closed standard error. The planner's environment, signals and open files.
- Odd folder names, including one that isn't UTF-8. `shifts` and the history as links, and a history
  that's cut short. Ten spellings of the deadline, and eight of the time zone.
- `plan` on 700 random jobs and histories, with up to 12 better modes and extreme times and qualities.
  None panicked, or took over 0.05s.
