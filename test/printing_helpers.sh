#!/bin/sh
# Planners whose helpers are still printing when they exit, run with real processes.
set -eu

fail() { echo "$1"; cat out err; exit 1; }

# Takes the job's folder, its stop_grace and the planner's lines.
make_job() {
  mkdir "$1"
  printf '%s\n' "$3" > "$1/plan.sh"
  cat > "$1/job.json" <<JSON
{
  "command": ["bash", "plan.sh"],
  "check": ["grep", "-q", "routes"],
  "fallback": {"name": "rough", "quality": 40, "arguments": ["rough"], "estimate": "200ms"},
  "better": [],
  "stop_grace": "$2", "check_limit": "500ms", "margin": "300ms"
}
JSON
}

# Takes the exit code to expect, the job and the deadline.
run_job() {
  job=$2 code=0
  timeout -s KILL 30 "$PROGRAM" run "$job" --by "$3" --shift s > out 2> err || code=$?
  [ "$code" = "$1" ] || fail "$job: expected exit code $1, but got $code"
}

expect_answer() { [ "$(cat "$job/shifts/s/answer")" = "$1" ] || fail "$job: the answer isn't '$1'"; }

echo "A filter that's slow to start gives both lines, from the first try."
make_job filtered 500ms 'exec > >(sleep 0.1; tee planner.out); echo routes; echo Elm'
run_job 0 filtered 5s
expect_answer "$(printf 'routes\nElm')"
[ "$(wc -l < filtered/history.jsonl)" = 1 ] || fail "it took more than one try"

echo "However a planner's helpers print within the grace, the answer is what a pipe would have got."
count=0
for delay in 0 0.2; do
  for last in 3 100000; do
    for planner in \
      "exec > >(sleep $delay; cat); echo routes; seq $last" \
      "exec > >(sort -rn | (sleep $delay; tee copy)); echo routes; seq $last" \
      "echo routes; (sleep $delay; seq $last) &" \
      "echo routes; setsid sh -c 'sleep $delay; seq $last' &" \
      "echo routes; (sleep $delay; (sleep $delay; seq $last) &) &"
    do
      count=$((count + 1))
      make_job piped$count 10s "$planner"
      run_job 0 piped$count 1h
      (cd $job && bash plan.sh) | cmp - $job/shifts/s/answer || fail "lines were lost: $planner"
      [ ! -s err ] || fail "there was a warning: $planner"
    done
  done
done

# It ignores SIGTERM, and has left the planner's session.
daemon='(trap "" TERM; exec setsid sh -c "sleep 60; echo junk") & echo $! > helper'
expect_helper_gone() { ! kill -0 "$(cat "$job/helper")" 2> /dev/null || fail "$job: a helper is left"; }

echo "A helper that outlasts the grace is killed, and the wait counts as the attempt's time."
make_job lingering 1s "echo routes; $daemon"
run_job 0 lingering 1h
expect_answer routes
expect_helper_gone
grep -q '"outcome":"succeeded","took":"[1-9][0-9.]*s"' lingering/history.jsonl || fail "wrong history"

for ending in 'exit 3:failed with code 3' 'kill -KILL $$:was killed by signal 9'; do
  echo "The helpers of a planner that fails aren't waited for: ${ending%:*}."
  rm -rf failing
  make_job failing 50s "echo routes; [ ! -e helper ] || exit 0; $daemon; sleep 0.1; ${ending%:*}"
  run_job 0 failing 1h
  expect_helper_gone
  grep -q "rough ${ending#*:} after" out || fail "the failure isn't described"
done

# Exact's cutoff comes after 2.1s, which is halfway through the wait for its helper.
echo "Waiting for helpers doesn't move the cutoff, so the fallback is on time."
make_job late 2s "echo \$1 routes; [ \$1 = rough ] || { $daemon; sleep 1; }"
exact='{"name": "exact", "quality": 100, "arguments": ["exact"], "estimate": "200ms"}'
sed -i "s/\"better\": \[/&$exact/" late/job.json
for mode in rough exact; do
  yes "{\"mode\":\"$mode\",\"outcome\":\"succeeded\",\"took\":\"200ms\"}" | head -n 30
done > late/history.jsonl
run_job 0 late 7s
expect_answer "rough routes"
expect_helper_gone
grep -q "exact (100) was abandoned after" out || fail "exact wasn't abandoned"
