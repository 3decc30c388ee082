#!/bin/sh
# The owner's own cases of a solver that gives routes when it's stopped, run with real processes.
set -eu

fail() { echo "$1"; cat out err; exit 1; }

broken='exit 1'
working='echo rough routes; exit 0'
search='while :; do sleep 0.05; done'
yields="trap 'echo exact routes so far; exit 0' TERM; $search"

# Takes the job's folder, and the shell lines of the fallback and of exact.
give_planner() { printf '%s\n' "if [ \"\$1\" = rough ]; then $2; fi" "$3" > "$1/plan.sh"; }

make_job() {
  mkdir "$1"
  give_planner "$@"
  cat > "$1/job.json" <<'JSON'
{
  "command": ["sh", "plan.sh"],
  "check": ["grep", "-q", "routes"],
  "fallback": {"name": "rough", "quality": 40, "arguments": ["rough"], "estimate": "200ms"},
  "better": [
    {"name": "exact", "quality": 100, "arguments": ["exact"], "estimate": "500ms", "stopped_quality": 80}
  ],
  "stop_grace": "500ms", "check_limit": "500ms", "margin": "300ms"
}
JSON
}

# Takes the exit code to expect, the job, and perhaps a command other than run.
run_job() {
  job=$2 code=0
  timeout -s KILL 30 "$PROGRAM" "${3:-run}" "$job" --by 6s --shift s > out 2> err || code=$?
  [ "$code" = "$1" ] || fail "$job: expected exit code $1, but got $code"
}

expect_answer() { [ "$(cat "$job/shifts/s/answer")" = "$1" ] || fail "$job: the answer isn't '$1'"; }
expect_no_answer() { [ ! -e "$job/shifts/s/answer" ] || fail "$job: there's an answer"; }
expect_line() { grep -qx -- "$1" "$job/shifts/s/report.txt" || fail "$job: no line '$1'"; }

expect_refusal() {
  for command in run plan; do
    run_job 2 "$1" $command
    grep -q stopped_quality err || fail "$job: the field isn't named"
    [ ! -e "$job/shifts" ] || fail "$job: a run began"
  done
}

echo "1. Stopped routes are published on time, and the attempt counts as abandoned."
make_job night "$broken" "$yields"
due=$(($(date +%s%3N) + 6000))
run_job 0 night
[ "$(date +%s%3N)" -lt $due ] || fail "the routes were late"
expect_answer "exact routes so far"
expect_line "Published: exact, stopped early, quality 80 of 100\."
expect_line "  exact (100) was stopped after [0-9.]*s, and its routes passed the check and were published\."
[ "$(grep exact night/history.jsonl | cut -d, -f2)" = '"outcome":"abandoned"' ] || fail "wrong history"

echo "2. The same mode improves on them by finishing."
give_planner night "$broken" 'echo exact routes'
run_job 0 night
expect_answer "exact routes"
expect_line "Published: exact, quality 100 of 100\."

echo "3. They're discarded if the planner exits with 1."
make_job failing "$broken" "trap 'echo exact routes so far; exit 1' TERM; $search"
run_job 1 failing
expect_no_answer
expect_line "  exact (100) was abandoned after .*, and its routes were discarded: it failed with code 1.*"

echo "4. And if the job has no stopped_quality."
make_job plain "$broken" "$yields"
sed -i 's/, "stopped_quality": 80//' plain/job.json
run_job 1 plain
expect_no_answer

echo "5. And if the check rejects them."
make_job empty "$working" "trap 'echo nothing yet; exit 0' TERM; $search"
run_job 0 empty
expect_answer "rough routes"
expect_line "  exact (100) was stopped after .*, but the check rejected what it printed, with code 1\."

echo "6. And if the planner has to be killed."
make_job stubborn "$working" "echo exact routes so far; trap '' TERM; $search"
run_job 0 stubborn
expect_answer "rough routes"
expect_line "  exact (100) was abandoned after .*: it was killed by signal 9\."

echo "7. A stopped_quality that's the mode's own quality is refused."
make_job equal "$working" "$yields"
sed -i 's/"stopped_quality": 80/"stopped_quality": 100/' equal/job.json
expect_refusal equal

echo "8. So is one on the fallback."
make_job rough "$working" "$yields"
sed -i 's/"200ms"/&, "stopped_quality": 30/' rough/job.json
expect_refusal rough

echo "A solver behind a script that exits first has the grace to print a large answer."
make_job wrapped "$working" "sh solver.sh & trap 'exit 0' TERM; wait"
echo "trap 'sleep 0.1; cat best; exit 0' TERM; $search" > wrapped/solver.sh
(seq 1000000; echo routes) > wrapped/best
sed -i 's/"stop_grace": "500ms"/"stop_grace": "3s"/' wrapped/job.json
run_job 0 wrapped
cmp wrapped/best wrapped/shifts/s/answer

echo "A helper that ignores SIGTERM is gone before the check reads the routes."
make_job helped "$working" "(trap '' TERM; exec setsid sleep 60) & echo \$! > helper; $yields"
echo '! kill -0 "$(cat helper)" || touch survived; grep -q routes' > helped/check.sh
sed -i 's|\["grep".*\]|["sh", "check.sh"]|' helped/job.json
run_job 0 helped
[ ! -e helped/survived ] || fail "the helper was still running"
expect_answer "exact routes so far"

echo "Stopped routes don't keep out their own mode once that's worth less."
make_job lowered "$working" "$yields"
run_job 0 lowered
expect_answer "exact routes so far"
expect_line "Published: exact, stopped early, quality 80 of 100\."
sed -i 's/, "stopped_quality": 80//; s/"quality": 100/"quality": 70/' lowered/job.json
give_planner lowered "$working" 'echo exact routes'
run_job 0 lowered
expect_answer "exact routes"
expect_line "Published: exact, quality 70 of 70\."
