#!/bin/sh
# What a run makes of an earlier run's answer.
. "$(dirname "$0")/helpers.sh"

echo "Routes that miss a new farm stay in place, but aren't vouched for until the check passes them."
make_job farms 'cat farms.csv' check='["cmp", "-s", "-", "farms.csv"]' stop_grace=200ms
echo Ash > farms/farms.csv
run_job 0 2h
expect_answer Ash
expect_lines out "^Published: exact, quality 100 of 100.$" 1
cp farms/history.jsonl history_before

echo Birch >> farms/farms.csv
run_job 1 2h
for file in out err farms/shifts/s/report.txt; do
  expect_lines $file "check rejected it with code 1. Removing .answer. plans the shift afresh" 1
done
expect_answer Ash
cmp history_before farms/history.jsonl

echo Ash > farms/farms.csv
run_job 0 2h
expect_lines out "^Published: exact, quality 100 of 100, from an earlier run.$" 1
expect_no_warning

export TZ=UTC
exact_estimate=500ms
past=2020-01-01T05:30:00Z
title="Shift s, due 2020-01-01 05:30:00 UTC"
no_time="  exact (100) wasn't tried: it needs at least 1s, and the run began with no time left."

# Takes each line.
expect_output() { printf '%s\n' "$@" | cmp - out || fail "the output is wrong"; }

echo "An answer that's published after the deadline is reported as late."
make_job revalued 'echo $1 routes'
run_job 3 $past
expect_text err slow
expect_answer "rough routes"
expect_in_report "Published: rough, .* after the deadline\."

echo "An answer is worth what its mode is worth now."
write_job rough_quality=55
run_job 0 $past
expect_output "$title" "Published: rough, quality 55 of 100, from an earlier run." "$no_time"

echo "An answer whose mode has been renamed keeps the quality that it was published with."
write_job rough_name=quick rough_quality=55
run_job 0 $past
expect_output "$title" "Published: rough, quality 40 of 100, from an earlier run." "$no_time" \
  "  quick (55) wasn't tried: the fallback only runs while there's no answer."
