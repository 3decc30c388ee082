#!/bin/sh
# The owner's own cases of trucks that left without usable routes, run with real processes.
set -eu

fail() { echo "$1"; cat out err; exit 1; }

grep_routes='["grep", "-q", "routes"]'

# Takes the job's folder, the planner's shell line and the check.
make_job() {
  mkdir "$1"
  echo "$2" > "$1/plan.sh"
  cat > "$1/job.json" <<JSON
{
  "command": ["sh", "plan.sh"],
  "check": ${3:-$grep_routes},
  "fallback": {"name": "rough", "quality": 40, "arguments": ["rough"], "estimate": "200ms"},
  "better": [{"name": "exact", "quality": 100, "arguments": ["exact"], "estimate": "200ms"}],
  "stop_grace": "200ms", "check_limit": "500ms", "margin": "300ms"
}
JSON
}

# Takes the exit code to expect, the job and the deadline.
run_job() {
  code=0
  timeout -s KILL 30 "$PROGRAM" run "$2" --by "$3" --shift s > out 2> err || code=$?
  [ "$code" = "$1" ] || fail "$2: expected exit code $1, but got $code"
}

expect_answer() { [ "$(cat "$1/shifts/s/answer")" = "$2" ] || fail "$1: the answer isn't '$2'"; }

# Takes a file, a pattern and the number of lines that should match it.
expect_lines() { [ "$(grep -c -- "$2" "$1")" = "$3" ] || fail "expected $3 of '$2' in $1"; }

echo "A planner that only works from its fifth call gives routes after one wait."
make_job fifth 'echo $1 >> calls; [ $(wc -l < calls) -gt 4 ] && echo routes $1'
run_job 0 fifth 2h
expect_answer fifth "routes exact"
expect_lines err again 1

echo "A planner that never works gets rounds at about 0s, 1s, 3s and 5.1s."
make_job never 'exit 1'
began=$(date +%s%3N)
run_job 1 never 7s
took=$(($(date +%s%3N) - began))
[ $took -ge 5100 ] && [ $took -lt 7000 ] || fail "it ended after ${took}ms"
sed -n 1p err | grep -q "again in 1s," || fail "the first wait is wrong"
sed -n 2p err | grep -q "again in 2s," || fail "the second wait is wrong"
expect_lines err again 3
expect_lines out "rough (40) had 12 tries, and the last failed" 1
expect_lines out "exact (100) failed[^;]*; then it failed[^;]*; then it failed[^;]*$" 1
expect_lines never/history.jsonl . 4

echo "With too little time, there are three tries and no wait."
make_job hurried 'exit 1'
run_job 1 hurried 1s
expect_lines err slow 3
expect_lines err again 0
expect_lines out " rough failed" 3

echo "Once there's an answer, a mode that fails doesn't get another round."
make_job answered '[ $1 = rough ] && echo routes $1'
run_job 0 answered 2h
expect_answer answered "routes rough"
expect_lines out " exact failed" 1
expect_lines err again 0

echo "Routes that miss a new farm stay in place, but aren't vouched for until the check passes them."
make_job farms 'cat farms.csv' '["cmp", "-s", "-", "farms.csv"]'
echo Ash > farms/farms.csv
run_job 0 farms 2h
expect_answer farms Ash
expect_lines out "^Published: exact, quality 100 of 100.$" 1
cp farms/history.jsonl history_before

echo Birch >> farms/farms.csv
run_job 1 farms 2h
for file in out err farms/shifts/s/report.txt; do
  expect_lines $file "check rejected it with code 1. Removing .answer. plans the shift afresh" 1
done
expect_answer farms Ash
cmp history_before farms/history.jsonl

echo Ash > farms/farms.csv
run_job 0 farms 2h
expect_lines out "^Published: exact, quality 100 of 100, from an earlier run.$" 1
expect_lines err . 0

echo "Folders in place of the logs only cause warnings."
make_job unlogged 'echo working >&2 && echo routes $1'
mkdir -p unlogged/shifts/s/rough.log/keep unlogged/shifts/s/exact.log/keep
run_job 0 unlogged 2h
expect_answer unlogged "routes exact"
grep -q "exact.log" err || fail "no warning names the log"

for modes in 022:644 002:664 077:600; do
  echo "New logs get the umask's permissions: $modes."
  make_job $modes 'echo working >&2 && echo routes $1'
  (umask ${modes%:*} && run_job 0 $modes 2h)
  [ "$(stat -c %a $modes/shifts/s/exact.log)" = ${modes#*:} ] || fail "the log's mode is wrong"
  expect_lines $modes/shifts/s/exact.log working 1
done
