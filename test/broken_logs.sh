#!/bin/sh
# Whatever is wrong with the logs, a run warns and ends with the best routes, and so does a second
# run that only has to check them. The planner and the check both fail if they can't write.
set -eu

fail() { echo "$1"; cat out err; exit 1; }

# Each of these spoils the log that it's given.
folder() { mkdir "$1"; }
unread_pipe() { mkfifo "$1"; }
link_to_full_device() { ln -s /dev/full "$1"; }
link_to_nowhere() { ln -s missing/log "$1"; }
link_to_itself() { ln -s "$(basename "$1")" "$1"; }
at_size_limit() { head -c 51200 /dev/zero > "$1"; }

# Takes the job's folder and the planner's shell line.
make_job() {
  mkdir -p "$1/shifts/s"
  echo "$2" > "$1/plan.sh"
  cat > "$1/job.json" <<'JSON'
{
  "command": ["sh", "plan.sh"],
  "check": ["sh", "-c", "echo checking && echo checking >&2 && grep -q routes"],
  "fallback": {"name": "rough", "quality": 40, "arguments": ["rough"], "estimate": "1s"},
  "better": [{"name": "exact", "quality": 100, "arguments": ["exact"], "estimate": "1s"}]
}
JSON
}

# Takes the job, and the mode whose routes to expect. No file may grow beyond 51,200 bytes.
expect_routes() {
  (ulimit -f 100 && exec timeout -s KILL 20 "$PROGRAM" run "$1" --by 2h --shift s > out 2> err) \
    || fail "$1: the run failed"
  [ "$(cat "$1/shifts/s/answer")" = "routes $2" ] || fail "$1: the routes aren't $2's"
  grep -q "^warning: .*$2.log" err || fail "$1: no warning names $2.log"
}

for spoil in folder unread_pipe link_to_full_device link_to_nowhere link_to_itself at_size_limit; do
  echo "The logs are spoiled before the run: $spoil."
  make_job $spoil 'echo working >&2 && echo routes $1'
  for mode in rough exact; do $spoil $spoil/shifts/s/$mode.log; done
  expect_routes $spoil exact
  expect_routes $spoil exact
done

echo "A log is spoiled between the planner and the check."
make_job between 'rm shifts/s/$1.log && mkdir shifts/s/$1.log && echo routes $1'
expect_routes between exact

echo "A log that fills up during an attempt is left out of the next one."
make_job filling 'seq 100000 >&2 && echo routes $1'
expect_routes filling rough

echo "A sound log keeps what it had, and gains just what the commands wrote."
make_job sound 'echo working >&2 && echo routes $1'
echo before > sound/shifts/s/exact.log
for _ in 1 2; do
  "$PROGRAM" run sound --by 2h --shift s > out 2> err && [ ! -s err ] || fail "there was trouble"
done
printf '%s\n' before working checking checking checking checking | cmp - sound/shifts/s/exact.log
