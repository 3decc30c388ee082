# What the scripts share. Each runs the built program, $PROGRAM, with real processes and real time,
# and starts in an empty folder. The helpers act on $job, which is the last job that was made.
set -eu

# A job's settings. A script may change them for all of its jobs, and a case for one, by passing
# NAME=VALUE to make_job or write_job.
shell=sh
check='["grep", "-q", "routes"]'
inputs=  # Quoted, with commas between them.
rough_name=rough rough_quality=40 rough_estimate=200ms rough_stopped_quality=
exact_quality=100 exact_estimate=200ms exact_stopped_quality=
has_exact=true
stop_grace=500ms check_limit=500ms margin=300ms

patience=30  # The seconds after which a run is killed.

fail() { echo "$job: $1"; cat out err; exit 1; }

now_ms() { date +%s%3N; }

# Takes the job's folder, its planner's shell lines and any settings.
make_job() {
  job=$1
  mkdir "$job"
  write_planner "$2"
  shift 2
  write_job "$@"
}

# The planner's $1 is its mode.
write_planner() { printf '%s\n' "$1" > "$job/plan.sh"; }

# Prints a planner that runs the first argument for rough, and the second for exact.
by_mode() { printf '%s\n' 'if [ "$1" = rough ]; then' "$1" else "$2" fi; }

write_job() (
  for setting; do eval "${setting%%=*}=\${setting#*=}"; done
  inputs_field=${inputs:+"\"inputs\": [$inputs],"} better=
  if $has_exact; then
    better=$(mode_json exact "$exact_quality" "$exact_estimate" "$exact_stopped_quality")
  fi

  cat > "$job/job.json" <<JSON
{
  "command": ["$shell", "plan.sh"],
  "check": $check,
  $inputs_field
  "fallback": $(mode_json "$rough_name" "$rough_quality" "$rough_estimate" "$rough_stopped_quality"),
  "better": [$better],
  "stop_grace": "$stop_grace", "check_limit": "$check_limit", "margin": "$margin"
}
JSON
)

mode_json() {
  printf '{"name": "%s", "quality": %s, "arguments": ["%s"], "estimate": "%s"' "$1" "$2" "$1" "$3"
  [ -z "$4" ] || printf ', "stopped_quality": %s' "$4"
  echo "}"
}

# Gives each mode thirty successes of this length, so that a run goes straight for exact.
write_spotless_history() {
  for mode in rough exact; do
    yes "{\"mode\":\"$mode\",\"outcome\":\"succeeded\",\"took\":\"$1\"}" | head -n 30
  done > "$job/history.jsonl"
}

# These take the exit code to expect, the deadline and any other options. The shift is s, and the
# output goes to the files out and err.
run_job() { call_program run "$@"; }
plan_job() { call_program plan "$@"; }

call_program() {
  action=$1 expected=$2 due=$3 code=0 began=$(now_ms)
  shift 3
  timeout -s KILL $patience "$PROGRAM" $action "$job" --by "$due" --shift s "$@" > out 2> err \
    || code=$?
  took=$(($(now_ms) - began))
  [ "$code" = "$expected" ] || fail "expected exit code $expected, but got $code"
}

expect_answer() { [ "$(cat "$job/shifts/s/answer")" = "$1" ] || fail "the answer isn't '$1'"; }
expect_no_answer() { [ ! -e "$job/shifts/s/answer" ] || fail "there's an answer"; }
expect_no_warning() { [ ! -s err ] || fail "there was a warning"; }

# These take a file, and the text to look for in it.
expect_text() { grep -qF -- "$2" "$1" || fail "expected '$2' in $1"; }
expect_no_text() { ! grep -qF -- "$2" "$1" || fail "didn't expect '$2' in $1"; }

# Takes a file, a pattern and the number of lines that should match it.
expect_lines() { [ "$(grep -c -- "$2" "$1")" = "$3" ] || fail "expected $3 of '$2' in $1"; }

# Takes a pattern for a whole line.
expect_in_report() { grep -qx -- "$1" "$job/shifts/s/report.txt" || fail "no line '$1' is reported"; }

# Takes the least time that the last run may have taken, and a time that's too long.
expect_ms() { [ $took -ge "$1" ] && [ $took -lt "$2" ] || fail "it ended after ${took}ms"; }

# A planner or a check leaves its helper's process id in the file named helper.
is_helper_gone() { ! kill -0 "$(cat "$job/helper")" 2> /dev/null; }
expect_helper_gone() { is_helper_gone || fail "a helper is still running"; }
