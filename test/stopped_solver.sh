#!/bin/sh
# Solvers that give routes when they're stopped.
. "$(dirname "$0")/helpers.sh"

exact_estimate=500ms exact_stopped_quality=80

broken='exit 1'
working='echo rough routes'
search='while :; do sleep 0.05; done'
yields="trap 'echo exact routes so far; exit 0' TERM; $search"

expect_refusal() {
  for command in run_job plan_job; do
    $command 2 6s
    expect_text err stopped_quality
    [ ! -e "$job/shifts" ] || fail "a run began"
  done
}

echo "Stopped routes are published on time, and the attempt counts as abandoned."
make_job night "$(by_mode "$broken" "$yields")"
run_job 0 6s
expect_ms 0 6000
expect_answer "exact routes so far"
expect_in_report "Published: exact, stopped early, quality 80 of 100\."
expect_in_report \
  "  exact (100) was stopped after [0-9.]*s, and its routes passed the check and were published\."
[ "$(grep exact night/history.jsonl | cut -d, -f2)" = '"outcome":"abandoned"' ] || fail "wrong history"

echo "A mode improves on its own stopped routes by finishing."
write_planner "$(by_mode "$broken" 'echo exact routes')"
run_job 0 6s
expect_answer "exact routes"
expect_in_report "Published: exact, quality 100 of 100\."

echo "Stopped routes are discarded if the planner exits with 1."
make_job failing "$(by_mode "$broken" "trap 'echo exact routes so far; exit 1' TERM; $search")"
run_job 1 6s
expect_no_answer
expect_in_report \
  "  exact (100) was abandoned after .*, and its routes were discarded: it failed with code 1.*"

echo "Stopped routes are discarded if the job has no stopped_quality."
make_job plain "$(by_mode "$broken" "$yields")" exact_stopped_quality=
run_job 1 6s
expect_no_answer

echo "Stopped routes are discarded if the check rejects them."
make_job empty "$(by_mode "$working" "trap 'echo nothing yet; exit 0' TERM; $search")"
run_job 0 6s
expect_answer "rough routes"
expect_in_report \
  "  exact (100) was stopped after .*, but the check rejected what it printed, with code 1\."

echo "Stopped routes are discarded if the planner has to be killed."
make_job stubborn "$(by_mode "$working" "echo exact routes so far; trap '' TERM; $search")"
run_job 0 6s
expect_answer "rough routes"
expect_in_report "  exact (100) was abandoned after .*: it was killed by signal 9\."

echo "A stopped_quality that's the mode's own quality is refused."
make_job equal "$(by_mode "$working" "$yields")" exact_stopped_quality=100
expect_refusal

echo "A stopped_quality on the fallback is refused."
make_job rough "$(by_mode "$working" "$yields")" rough_stopped_quality=30
expect_refusal

echo "A solver behind a script that exits first has the grace to print a large answer."
make_job wrapped "$(by_mode "$working" "sh solver.sh & trap 'exit 0' TERM; wait")" stop_grace=3s
echo "trap 'sleep 0.1; cat best; exit 0' TERM; $search" > wrapped/solver.sh
(seq 1000000; echo routes) > wrapped/best
run_job 0 6s
cmp wrapped/best wrapped/shifts/s/answer

echo "A helper that ignores SIGTERM is gone before the check reads the routes."
daemon='(trap "" TERM; exec setsid sleep 60) & echo $! > helper'
make_job helped "$(by_mode "$working" "$daemon; $yields")" check='["sh", "check.sh"]'
echo '! kill -0 "$(cat helper)" || touch survived; grep -q routes' > helped/check.sh
run_job 0 6s
[ ! -e helped/survived ] || fail "the helper was still running"
expect_answer "exact routes so far"

echo "Stopped routes don't keep out their own mode once that's worth less."
make_job lowered "$(by_mode "$working" "$yields")"
run_job 0 6s
expect_answer "exact routes so far"
expect_in_report "Published: exact, stopped early, quality 80 of 100\."
write_job exact_quality=70 exact_stopped_quality=
write_planner 'echo $1 routes'
run_job 0 6s
expect_answer "exact routes"
expect_in_report "Published: exact, quality 70 of 70\."
