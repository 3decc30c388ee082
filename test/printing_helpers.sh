#!/bin/sh
# Planners whose helpers are still printing when they exit.
. "$(dirname "$0")/helpers.sh"

shell=bash has_exact=false

echo "A filter that's slow to start gives both lines, from the first try."
make_job filtered 'exec > >(sleep 0.1; tee planner.out); echo routes; echo Elm'
run_job 0 5s
expect_answer "$(printf 'routes\nElm')"
[ "$(wc -l < filtered/history.jsonl)" = 1 ] || fail "it took more than one try"

echo "However a planner's helpers print within the grace, the answer is what a pipe would have got."
count=0
for delay in 0 0.2; do
  for last in 3 100000; do
    for planner in \
      "exec > >(sleep $delay; cat); echo routes; seq $last" \
      "exec > >(sort -rn | (sleep $delay; tee copy)); echo routes; seq $last" \
      "echo routes; (sleep $delay; seq $last) &" \
      "echo routes; setsid sh -c 'sleep $delay; seq $last' &" \
      "echo routes; (sleep $delay; (sleep $delay; seq $last) &) &"
    do
      count=$((count + 1))
      make_job piped$count "$planner" stop_grace=10s
      run_job 0 1h
      (cd $job && bash plan.sh) | cmp - $job/shifts/s/answer || fail "lines were lost: $planner"
      [ ! -s err ] || fail "there was a warning: $planner"
    done
  done
done

# It ignores SIGTERM, and has left the planner's session.
daemon='(trap "" TERM; exec setsid sh -c "sleep 60; echo junk") & echo $! > helper'

echo "A helper that outlasts the grace is killed, and the wait counts as the attempt's time."
make_job lingering "echo routes; $daemon" stop_grace=1s
run_job 0 1h
expect_answer routes
expect_helper_gone
grep -q '"outcome":"succeeded","took":"[1-9][0-9.]*s"' lingering/history.jsonl || fail "wrong history"

for ending in 'exit 3:failed with code 3' 'kill -KILL $$:was killed by signal 9'; do
  echo "The helpers of a planner that fails aren't waited for: ${ending%:*}."
  rm -rf failing
  make_job failing "echo routes; [ ! -e helper ] || exit 0; $daemon; sleep 0.1; ${ending%:*}" \
    stop_grace=50s
  run_job 0 1h
  expect_helper_gone
  expect_text out "rough ${ending#*:} after"
done

# Exact's cutoff comes after 2.1s, which is halfway through the wait for its helper.
echo "Waiting for helpers doesn't move the cutoff, so the fallback is on time."
make_job late "echo \$1 routes; [ \$1 = rough ] || { $daemon; sleep 1; }" stop_grace=2s has_exact=true
write_spotless_history 200ms
run_job 0 7s
expect_answer "rough routes"
expect_helper_gone
expect_text out "exact (100) was abandoned after"

echo "A cutoff that comes while a finished planner's helper is waited for abandons the attempt."
make_job overdue "$(by_mode 'echo rough routes' 'echo exact routes; sleep 1.7; sleep 60 &')" \
  has_exact=true exact_estimate=500ms stop_grace=2s
run_job 0 5s
expect_answer "rough routes"
expect_in_report "  exact (100) was abandoned after .*"
