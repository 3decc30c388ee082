#!/bin/sh
# Runs that wait and try again while they have no answer.
. "$(dirname "$0")/helpers.sh"

stop_grace=200ms

echo "A planner that only works from its fifth call gives routes after one wait."
make_job fifth 'echo $1 >> calls; [ $(wc -l < calls) -gt 4 ] && echo routes $1'
run_job 0 2h
expect_answer "routes exact"
expect_lines err again 1

echo "A planner that never works gets rounds at about 0s, 1s, 3s and 5.1s."
make_job never 'exit 1'
run_job 1 7s
expect_ms 5100 7000
sed -n 1p err | grep -q "again in 1s," || fail "the first wait is wrong"
sed -n 2p err | grep -q "again in 2s," || fail "the second wait is wrong"
expect_lines err again 3
expect_lines out "rough (40) had 12 tries, and the last failed" 1
expect_lines out "exact (100) failed[^;]*; then it failed[^;]*; then it failed[^;]*$" 1
expect_lines never/history.jsonl . 4

echo "With too little time, there are three tries and no wait."
make_job hurried 'exit 1'
run_job 1 1s
expect_lines err slow 3
expect_lines err again 0
expect_lines out " rough failed" 3

echo "Once there's an answer, a mode that fails doesn't get another round."
make_job answered '[ $1 = rough ] && echo routes $1'
run_job 0 2h
expect_answer "routes rough"
expect_lines out " exact failed" 1
expect_lines err again 0
