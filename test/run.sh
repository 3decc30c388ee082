#!/bin/sh
# Runs the built program, $PROGRAM, with real processes and real time. It starts in an empty folder.
set -eu

fail() { echo "$1"; cat out err; exit 1; }

# Makes a job whose two modes, rough and exact, run the given shell lines. Its history is spotless,
# so a run goes straight for exact.
make_job() {
  mkdir "$1"
  echo "$2" > "$1/rough"
  echo "$3" > "$1/exact"
  cat > "$1/job.json" <<'JSON'
{
  "command": ["sh"],
  "check": ["grep", "-q", "routes"],
  "fallback": {"name": "rough", "quality": 40, "arguments": ["rough"], "estimate": "1s"},
  "better": [{"name": "exact", "quality": 100, "arguments": ["exact"], "estimate": "1s"}],
  "stop_grace": "1s", "check_limit": "2s", "margin": "1s"
}
JSON
  for mode in rough exact; do
    for _ in $(seq 30); do echo "{\"mode\":\"$mode\",\"outcome\":\"succeeded\",\"took\":\"1s\"}"; done
  done > "$1/history.jsonl"
}

# Takes the exit code to expect, the job and the deadline.
run_job() {
  code=0
  "$PROGRAM" run "$2" --by "$3" --shift today > out 2> err || code=$?
  [ "$code" = "$1" ] || fail "$2: expected exit code $1, but got $code"
}

expect_text() { grep -qF -- "$2" "$1" || fail "expected '$2' in $1"; }

eventually() {
  for _ in $(seq 200); do
    if "$@"; then return; fi
    sleep 0.1
  done
  fail "never true: $*"
}

is_gone() { ! kill -0 "$(cat "$1")" 2> /dev/null; }

# It ignores SIGTERM, and so does a helper that has left its process group and its session.
stubborn='trap "" TERM; echo exact routes; setsid sleep 60 & echo $! > helper; sleep 60'

echo "A stubborn attempt is gone before the fallback starts, and the fallback is on time."
make_job stubborn 'kill -0 "$(cat helper)" || echo rough routes' "$stubborn"
run_job 0 stubborn 10s
expect_text stubborn/shifts/today/answer "rough routes"
expect_text stubborn/shifts/today/report.txt "exact (100) was abandoned after"

echo "An attempt that exits with 0 when it's stopped isn't published."
make_job polite 'echo rough routes' 'trap "echo exact routes; echo bye >&2; exit 0" TERM; sleep 60'
run_job 0 polite 10s
expect_text polite/shifts/today/answer "rough routes"
expect_text polite/shifts/today/exact.log bye

echo "A helper that outlives a successful planner is killed before it can add to the answer."
make_job lingering 'echo rough routes' \
  'echo exact routes; setsid sh -c "sleep 10; echo junk" & echo $! > helper'
run_job 0 lingering 1m
is_gone lingering/helper || fail "the planner's helper is still running"
[ "$(cat lingering/shifts/today/answer)" = "exact routes" ] || fail "the answer was changed"

echo "A check that hangs is killed with its helpers, and what it was checking isn't published."
make_job stuck 'echo rough routes' 'echo exact routes'
echo "grep -q rough && exit; $stubborn" > stuck/check
sed -i 's|\["grep".*\]|["sh", "check"]|' stuck/job.json
run_job 0 stuck 1m
is_gone stuck/helper || fail "the check's helper is still running"
expect_text stuck/shifts/today/answer "rough routes"
expect_text out "but the check took too long"

echo "A planner that's killed by a signal isn't published, and its output is removed."
make_job killed 'echo rough routes; exit 1' 'echo exact routes; kill -KILL $$'
run_job 1 killed 10s
expect_text out "exact (100) was killed by signal 9"
[ "$(echo $(ls killed/shifts/today))" = "exact.log report.txt rough.log" ] || fail "files were left"

for signal in TERM KILL; do
  echo "SIG$signal leaves no process running, and no lock."
  make_job $signal 'echo rough routes' "$stubborn"
  "$PROGRAM" run $signal --by 1m --shift today > first_out &
  first=$!
  eventually test -s $signal/helper
  run_job 2 $signal 1m
  expect_text err "another run is working on"
  kill -$signal $first
  wait $first || true
  eventually is_gone $signal/helper
  run_job 0 $signal 8s
  expect_text $signal/shifts/today/answer "rough routes"
done

echo "A deadline that has passed gets a warning and a late answer."
make_job late 'echo rough routes' 'echo exact routes'
run_job 3 late 2020-01-01T05:30:00Z
expect_text err "even the fallback seems too slow"
expect_text late/shifts/today/answer "rough routes"

echo "In a log of both streams, the warning comes before its plan."
"$PROGRAM" run late --by 2020-01-01T05:30:00Z --shift logged > out 2>&1 || [ $? = 3 ]
sed -n 2p out | grep -q "^warning: even the fallback" || fail "out of order"

echo "A large answer is published whole, and other users can read it."
umask 022
make_job large 'echo rough routes' 'echo routes; seq 5000000'
run_job 0 large 1m
sh large/exact | cmp - large/shifts/today/answer
[ "$(stat -L -c %a large/shifts/today/answer)" = 644 ] || fail "the answer is private"

for name in job.json history.jsonl shifts; do
  echo "What's in the job's folder may be a link to somewhere else: $name."
  make_job linked_$name 'echo rough routes' 'echo exact routes'
  mkdir linked_$name/shifts
  mv linked_$name/$name moved_$name
  ln -s ../moved_$name linked_$name/$name
  run_job 0 linked_$name 1m
  expect_text linked_$name/shifts/today/answer "exact routes"
  [ ! -s err ] || fail "there was a warning"
done

for make in mkfifo mkdir "ln -s /dev/null"; do
  echo "A history that isn't a file only causes warnings: $make."
  rm -rf odd
  make_job odd 'echo rough routes' 'echo exact routes'
  rm odd/history.jsonl
  $make odd/history.jsonl
  timeout -s KILL 20 "$PROGRAM" run odd --by 1m --shift today > out 2> err || fail "the run failed"
  expect_text odd/shifts/today/answer "exact routes"
  expect_text err "warning: can't read the history"
  expect_text err "warning: can't add to the history"
done

for program in grep sh; do
  echo "A missing checker or planner is reported before any attempt: $program."
  make_job no_$program 'touch ran' 'touch ran'
  sed -i "s|\"$program\"|\"./missing\"|" no_$program/job.json
  run_job 2 no_$program 1m
  expect_text err "can't run ./missing"
  [ ! -e no_$program/ran ]
done
