#!/bin/sh
# Runs that end with an earlier run's answer.
. "$(dirname "$0")/helpers.sh"

echo "Routes that miss a new farm stay in place, but aren't vouched for until the check passes them."
make_job farms 'cat farms.csv' check='["cmp", "-s", "-", "farms.csv"]' stop_grace=200ms
echo Ash > farms/farms.csv
run_job 0 2h
expect_answer Ash
expect_lines out "^Published: exact, quality 100 of 100.$" 1
cp farms/history.jsonl history_before

echo Birch >> farms/farms.csv
run_job 1 2h
for file in out err farms/shifts/s/report.txt; do
  expect_lines $file "check rejected it with code 1. Removing .answer. plans the shift afresh" 1
done
expect_answer Ash
cmp history_before farms/history.jsonl

echo Ash > farms/farms.csv
run_job 0 2h
expect_lines out "^Published: exact, quality 100 of 100, from an earlier run.$" 1
expect_no_warning
