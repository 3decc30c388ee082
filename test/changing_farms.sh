#!/bin/sh
# The owner's own cases of farms that change, run with real processes. The last call is 1.9s before
# the deadline.
set -eu

fail() { echo "$1"; cat out err; exit 1; }

plan='sed "s/^/$1 /" farms.csv'

# Takes the job's folder, its inputs and the planner's shell line.
make_job() {
  mkdir "$1"
  echo "$3" > "$1/plan.sh"
  echo '[ $(wc -l) = $(wc -l < farms.csv) ]' > "$1/check.sh"
  echo Ash,2,9 > "$1/farms.csv"
  cat > "$1/job.json" <<JSON
{
  "command": ["sh", "plan.sh"],
  "check": ["sh", "check.sh"],
  "inputs": [$2],
  "fallback": {"name": "rough", "quality": 40, "arguments": ["rough"], "estimate": "200ms"},
  "better": [{"name": "exact", "quality": 100, "arguments": ["exact"], "estimate": "200ms"}],
  "stop_grace": "200ms", "check_limit": "500ms", "margin": "300ms"
}
JSON
}

# Takes the exit code to expect, the job, the deadline and any other options.
run_job() {
  expected=$1 job=$2 due=$3 code=0 began=$(date +%s%3N)
  shift 3
  timeout -s KILL 30 "$PROGRAM" run "$job" --by "$due" --shift s "$@" > out 2> err || code=$?
  took=$(($(date +%s%3N) - began))
  [ "$code" = "$expected" ] || fail "$job: expected exit code $expected, but got $code"
}

expect_answer() { [ "$(cat "$job/shifts/s/answer")" = "$1" ] || fail "$job: the answer isn't '$1'"; }
expect_text() { grep -qF -- "$2" "$1" || fail "expected '$2' in $1"; }
expect_ms() { [ $took -ge "$1" ] && [ $took -lt "$2" ] || fail "$job: it ended after ${took}ms"; }
expect_no_attempt() { ! grep -q "to be abandoned" out || fail "$job: a planner ran"; }

echo "1. --watch stays until the last call."
make_job night '"farms.csv", "closures.csv"' "$plan"
run_job 0 night 4s --watch
expect_answer "exact Ash,2,9"
expect_text out "watching the inputs"
expect_ms 2100 4000

echo "2. The same bytes leave the answer current."
echo Ash,2,9 > night/farms.csv
echo 'exit 1' > night/plan.sh
run_job 0 night 2h
expect_no_attempt
expect_text out "from an earlier run"

echo "3. With a farm moved and the planner broken, the answer stays, as stale."
echo Ash,9,2 > night/farms.csv
run_job 4 night 3s
expect_answer "exact Ash,2,9"
expect_text err farms.csv
expect_text night/shifts/s/report.txt stale

echo "4. With a farm added too, the check rejects it, and it still stays."
echo Elm,1,1 >> night/farms.csv
run_job 1 night 3s
expect_answer "exact Ash,2,9"
expect_text err stale

echo "5. The fallback replaces it."
echo "[ \$1 = rough ] && $plan" > night/plan.sh
run_job 0 night 2h
expect_answer "$(printf 'rough Ash,9,2\nrough Elm,1,1')"
expect_text out "exact (100) failed"

echo "6. A change stops the attempt, which stays out of the history."
make_job moved '"farms.csv"' \
  "if [ \$1 = exact ] && grep -q Ash farms.csv; then echo Elm,1,1 > farms.csv; sleep 60; fi; $plan"
run_job 0 moved 2h
expect_answer "exact Elm,1,1"
expect_text err farms.csv
expect_text out "acted on 1 change "
expect_ms 1000 5000
! grep -v succeeded moved/history.jsonl || fail "the history has more than successes"

echo "7. If every try changes the input, stale routes come after the last call, and on time."
make_job restless '"farms.csv"' "echo \$1 >> calls; wc -l < calls > farms.csv; $plan"
last_call=$(($(date +%s%3N) + 3100))
(sleep 2.9; [ ! -e restless/shifts/s/answer ] || [ $(date +%s%3N) -ge $last_call ]) &
run_job 4 restless 5s
wait $! || fail "something was published before the last call"
expect_text err stale
expect_ms 3100 5000
[ -s restless/shifts/s/answer ] || fail "there's no answer"

echo "8. A folder as an input is refused."
make_job roads '"farms.csv", "roads"' "$plan"
mkdir roads/roads
run_job 2 roads 2h
expect_text err roads/roads
expect_no_attempt

echo "A change from another process is planned for."
make_job ordered '"farms.csv", "closures.csv"' "$plan"
(sleep 2; echo Elm,1,1 > ordered/farms.csv) &
run_job 0 ordered 8s --watch
expect_answer "exact Elm,1,1"
expect_ms 6100 8000

echo "A change to 8 MB behind a link is noticed within 2s, though it keeps the size and the time."
make_job mapped "\"roads\", \"../beside\", \"$PWD/absolute\"" "$plan"
head -c 8000000 /dev/zero > map
ln -s ../map mapped/roads
(
  sleep 1
  touch -r map stamp
  printf x | dd of=map bs=1 seek=7999999 conv=notrunc status=none
  touch -r stamp map
  sleep 2
  grep -q "changed: roads" err
) &
run_job 0 mapped 6s --watch
wait $! || fail "the change wasn't noticed in time"

echo "Inputs may lie outside the job's folder."
touch beside absolute
"$PROGRAM" plan mapped --by 2h --shift s > out 2> err
expect_text out "stale: it isn't known to match ../beside, $PWD/absolute."

echo "An input that becomes a pipe holds nothing up, and leaves the answer stale."
make_job piped '"farms.csv", "closures.csv"' "[ \$1 = rough ] || mkfifo closures.csv; $plan"
run_job 4 piped 2h
expect_text err "can't read an input"
expect_answer "exact Ash,2,9"

echo "After a change, the reserve allows for a fallback that has just been slower than its estimate."
make_job slow '"farms.csv"' 'if [ $1 = rough ]; then sleep 1.5; echo rough routes $(cat farms.csv); exit 0; fi
if ! grep -q Elm farms.csv; then echo Elm >> farms.csv; fi
while :; do sleep 0.05; done'
echo Ash > slow/farms.csv
echo 'grep -q routes' > slow/check.sh
sed -i '/"exact"/s/200ms/3s/; s/"[35]00ms"/"200ms"/g' slow/job.json
run_job 0 slow 9s
expect_answer "rough routes Ash Elm"
expect_ms 3000 9000
