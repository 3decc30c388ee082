#!/bin/sh
# Runs whose inputs change. The last call is 1.9s before the deadline.
. "$(dirname "$0")/helpers.sh"

inputs='"farms.csv"' check='["sh", "check.sh"]' stop_grace=200ms

plan='sed "s/^/$1 /" farms.csv'

# Takes the same as make_job. The check wants a line for each farm.
make_job_with_farms() {
  make_job "$@"
  echo '[ $(wc -l) = $(wc -l < farms.csv) ]' > "$job/check.sh"
  echo Ash,2,9 > "$job/farms.csv"
}

expect_no_attempt() { expect_no_text out "to be abandoned"; }

echo "--watch stays until the last call."
make_job_with_farms night "$plan" inputs='"farms.csv", "closures.csv"'
run_job 0 4s --watch
expect_answer "exact Ash,2,9"
expect_text out "watching the inputs"
expect_ms 2100 4000

echo "The same bytes leave the answer current."
echo Ash,2,9 > night/farms.csv
write_planner 'exit 1'
run_job 0 2h
expect_no_attempt
expect_text out "from an earlier run"

echo "With a farm moved and the planner broken, the answer stays, as stale."
echo Ash,9,2 > night/farms.csv
run_job 4 3s
expect_answer "exact Ash,2,9"
expect_text err farms.csv
expect_text night/shifts/s/report.txt stale

echo "With a farm added, the check rejects the stale answer, and it still stays."
echo Elm,1,1 >> night/farms.csv
run_job 1 3s
expect_answer "exact Ash,2,9"
expect_text err stale

echo "The fallback replaces a stale answer."
write_planner "[ \$1 = rough ] && $plan"
run_job 0 2h
expect_answer "$(printf 'rough Ash,9,2\nrough Elm,1,1')"
expect_text out "exact (100) failed"

echo "A change stops the attempt, which stays out of the history."
make_job_with_farms moved \
  "if [ \$1 = exact ] && grep -q Ash farms.csv; then echo Elm,1,1 > farms.csv; sleep 60; fi; $plan"
run_job 0 2h
expect_answer "exact Elm,1,1"
expect_text err farms.csv
expect_text out "acted on 1 change "
expect_ms 1000 5000
! grep -v succeeded moved/history.jsonl || fail "the history has more than successes"

echo "If every try changes the input, stale routes come after the last call, and on time."
make_job_with_farms restless "echo \$1 >> calls; wc -l < calls > farms.csv; $plan"
last_call=$(($(now_ms) + 3100))
(sleep 2.9; [ ! -e restless/shifts/s/answer ] || [ $(now_ms) -ge $last_call ]) &
run_job 4 5s
wait $! || fail "something was published before the last call"
expect_text err stale
expect_ms 3100 5000
[ -s restless/shifts/s/answer ] || fail "there's no answer"

echo "A folder as an input is refused."
make_job_with_farms roads "$plan" inputs='"farms.csv", "roads"'
mkdir roads/roads
run_job 2 2h
expect_text err roads/roads
expect_no_attempt

echo "A change from another process is planned for."
make_job_with_farms ordered "$plan" inputs='"farms.csv", "closures.csv"'
(sleep 2; echo Elm,1,1 > ordered/farms.csv) &
run_job 0 8s --watch
expect_answer "exact Elm,1,1"
expect_ms 6100 8000

echo "A change to 8 MB behind a link is noticed within 2s, though it keeps the size and the time."
make_job_with_farms mapped "$plan" inputs="\"roads\", \"../beside\", \"$PWD/absolute\""
head -c 8000000 /dev/zero > map
ln -s ../map mapped/roads
(
  sleep 1
  touch -r map stamp
  printf x | dd of=map bs=1 seek=7999999 conv=notrunc status=none
  touch -r stamp map
  sleep 2
  grep -q "changed: roads" err
) &
run_job 0 6s --watch
wait $! || fail "the change wasn't noticed in time"

echo "Inputs may lie outside the job's folder."
touch beside absolute
plan_job 0 2h
expect_text out "stale: it isn't known to match ../beside, $PWD/absolute."

echo "An input that becomes a pipe holds nothing up, and leaves the answer stale."
make_job_with_farms piped "[ \$1 = rough ] || mkfifo closures.csv; $plan" \
  inputs='"farms.csv", "closures.csv"'
run_job 4 2h
expect_text err "can't read an input"
expect_answer "exact Ash,2,9"

echo "After a change, the reserve allows for a fallback that has just been slower than its estimate."
slow='sleep 1.5; echo rough routes $(cat farms.csv)'
adds_a_farm='grep -q Elm farms.csv || echo Elm >> farms.csv; while :; do sleep 0.05; done'
make_job slow "$(by_mode "$slow" "$adds_a_farm")" exact_estimate=3s check_limit=200ms margin=200ms
echo Ash > slow/farms.csv
echo 'grep -q routes' > slow/check.sh
run_job 0 9s
expect_answer "rough routes Ash Elm"
expect_ms 3000 9000
