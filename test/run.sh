#!/bin/sh
# A run's attempts, and what they leave behind.
. "$(dirname "$0")/helpers.sh"

rough_estimate=1s exact_estimate=1s stop_grace=1s check_limit=2s margin=1s

# Takes the same as make_job. A run of this job goes straight for exact.
make_proven_job() {
  make_job "$@"
  write_spotless_history 1s
}

eventually() {
  for _ in $(seq 200); do
    if "$@"; then return; fi
    sleep 0.1
  done
  fail "never true: $*"
}

working='echo $1 routes'

# It ignores SIGTERM, and so does a helper that has left its process group and its session.
stubborn='trap "" TERM; echo exact routes; setsid sleep 60 & echo $! > helper; sleep 60'

echo "A stubborn attempt is gone before the fallback starts, and the fallback is on time."
make_proven_job stubborn "$(by_mode 'kill -0 "$(cat helper)" || echo rough routes' "$stubborn")"
run_job 0 10s
expect_answer "rough routes"
expect_in_report "  exact (100) was abandoned after .*"

echo "An attempt that exits with 0 when it's stopped isn't published."
polite='trap "echo exact routes; echo bye >&2; exit 0" TERM; sleep 60'
make_proven_job polite "$(by_mode "$working" "$polite")"
run_job 0 10s
expect_answer "rough routes"
expect_text polite/shifts/s/exact.log bye

echo "A helper that outlives a successful planner is killed before it can add to the answer."
lingering='echo exact routes; setsid sh -c "sleep 10; echo junk" & echo $! > helper'
make_proven_job lingering "$(by_mode "$working" "$lingering")"
run_job 0 1m
expect_helper_gone
expect_answer "exact routes"

echo "A check that hangs is killed with its helpers, and what it was checking isn't published."
make_proven_job stuck "$working" check='["sh", "check.sh"]'
echo "grep -q rough && exit; $stubborn" > stuck/check.sh
run_job 0 1m
expect_helper_gone
expect_answer "rough routes"
expect_text out "but the check took too long"
expect_in_report "  exact (100) .* but the check took too long\."

echo "A planner that's killed by a signal isn't published, and its output is removed."
make_proven_job killed "$working; $(by_mode 'exit 1' 'kill -KILL $$')"
run_job 1 10s
expect_text out "exact (100) was killed by signal 9"
[ "$(echo $(ls killed/shifts/s))" = "exact.log report.txt rough.log" ] || fail "files were left"

for signal in TERM KILL; do
  echo "SIG$signal leaves no process running, and no lock."
  make_proven_job $signal "$(by_mode "$working" "$stubborn")"
  "$PROGRAM" run $job --by 1m --shift s > first_out &
  first=$!
  eventually test -s $job/helper
  run_job 2 1m
  expect_text err "another run is working on"
  kill -$signal $first
  wait $first || true
  eventually is_helper_gone
  run_job 0 8s
  expect_answer "rough routes"
done

echo "A deadline that has passed gets a warning and a late answer."
make_proven_job late "$working"
run_job 3 2020-01-01T05:30:00Z
expect_text err "even the fallback seems too slow"
expect_answer "rough routes"

echo "In a log of both streams, the warning comes before its plan."
"$PROGRAM" run late --by 2020-01-01T05:30:00Z --shift logged > out 2>&1 || [ $? = 3 ]
sed -n 2p out | grep -q "^warning: even the fallback" || fail "out of order"

echo "A large answer is published whole, and other users can read it."
umask 022
make_proven_job large "$(by_mode "$working" 'echo routes; seq 5000000')"
run_job 0 1m
sh large/plan.sh exact | cmp - large/shifts/s/answer
[ "$(stat -L -c %a large/shifts/s/answer)" = 644 ] || fail "the answer is private"

for name in job.json history.jsonl shifts; do
  echo "What's in the job's folder may be a link to somewhere else: $name."
  make_proven_job linked_$name "$working"
  mkdir $job/shifts
  mv $job/$name moved_$name
  ln -s ../moved_$name $job/$name
  run_job 0 1m
  expect_answer "exact routes"
  expect_no_warning
done

echo "A torn line in the history only causes a warning."
make_job torn "$working"
echo '{"mode":"exact","outcome":"succ' > torn/history.jsonl
run_job 0 1h
expect_text err damaged
expect_answer "exact routes"

for make in mkfifo mkdir "ln -s /dev/null"; do
  echo "A history that isn't a file only causes warnings: $make."
  rm -rf odd
  make_job odd "$working"
  $make odd/history.jsonl
  (patience=20 && run_job 0 1m)
  expect_answer "exact routes"
  expect_text err "warning: can't read the history"
  expect_text err "warning: can't add to the history"
done

for missing in 'check=["./missing"]' shell=./missing; do
  echo "A missing checker or planner is reported before any attempt: $missing."
  make_proven_job no_${missing%=*} 'touch ran' "$missing"
  run_job 2 1m
  expect_text err "can't run ./missing"
  [ ! -e $job/ran ] || fail "a planner ran"
  [ ! -e $job/shifts ] && [ ! -s out ] || fail "a run began"
done
