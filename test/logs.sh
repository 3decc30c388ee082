#!/bin/sh
# Whatever is wrong with the logs, a run warns and ends with the best routes, and so does a second
# run that only has to check them. The planner and the check both fail if they can't write.
. "$(dirname "$0")/helpers.sh"

check='["sh", "-c", "echo checking && echo checking >&2 && grep -q routes"]'
rough_estimate=1s exact_estimate=1s stop_grace=5s check_limit=10s margin=4s patience=20

working='echo working >&2 && echo routes $1'

# Each of these spoils the log that it's given.
folder() { mkdir "$1"; }
folder_with_contents() { mkdir -p "$1/keep"; }
unread_pipe() { mkfifo "$1"; }
link_to_full_device() { ln -s /dev/full "$1"; }
link_to_nowhere() { ln -s missing/log "$1"; }
link_to_itself() { ln -s "$(basename "$1")" "$1"; }
at_size_limit() { head -c 51200 /dev/zero > "$1"; }

# Takes the mode whose routes to expect. No file may grow beyond 51,200 bytes.
expect_routes_without_log() {
  (ulimit -f 100 && run_job 0 2h)
  expect_answer "routes $1"
  grep -q "^warning: .*$1.log" err || fail "no warning names $1.log"
}

for spoil in folder folder_with_contents unread_pipe link_to_full_device link_to_nowhere \
  link_to_itself at_size_limit
do
  echo "The logs are spoiled before the run: $spoil."
  make_job $spoil "$working"
  mkdir -p $job/shifts/s
  for mode in rough exact; do $spoil $job/shifts/s/$mode.log; done
  expect_routes_without_log exact
  expect_routes_without_log exact
done

echo "A log is spoiled between the planner and the check."
make_job between 'rm shifts/s/$1.log && mkdir shifts/s/$1.log && echo routes $1'
expect_routes_without_log exact

echo "A log that fills up during an attempt is left out of the next one."
make_job filling 'seq 100000 >&2 && echo routes $1'
expect_routes_without_log rough

echo "A sound log keeps what it had, and gains just what the commands wrote."
make_job sound "$working"
mkdir -p sound/shifts/s
echo before > sound/shifts/s/exact.log
for _ in 1 2; do
  run_job 0 2h
  expect_no_warning
done
printf '%s\n' before working checking checking checking checking | cmp - sound/shifts/s/exact.log

for modes in 022:644 002:664 077:600; do
  echo "New logs get the umask's permissions: $modes."
  make_job $modes "$working"
  (umask ${modes%:*} && run_job 0 2h)
  [ "$(stat -c %a $job/shifts/s/exact.log)" = ${modes#*:} ] || fail "the log's mode is wrong"
  expect_lines $job/shifts/s/exact.log working 1
done
