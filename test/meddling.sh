#!/bin/sh
# The owner's own cases of what's done by hand during a run, with real processes. Rough is published
# first, and exact's planner then does it.
set -eu

fail() { echo "$1"; cat out err; exit 1; }

# Takes the job's folder and exact's shell line.
make_job() {
  mkdir "$1"
  printf '%s\n' 'if [ "$1" = rough ]; then echo rough routes; exit 0; fi' "$2" > "$1/plan.sh"
  cat > "$1/job.json" <<'JSON'
{
  "command": ["sh", "plan.sh"],
  "check": ["grep", "-q", "routes"],
  "fallback": {"name": "rough", "quality": 40, "arguments": ["rough"], "estimate": "200ms"},
  "better": [{"name": "exact", "quality": 100, "arguments": ["exact"], "estimate": "1h"}],
  "stop_grace": "500ms", "check_limit": "500ms", "margin": "300ms"
}
JSON
}

# Takes the exit code to expect, the job, and perhaps a command other than run.
run_job() {
  job=$2 code=0
  timeout -s KILL 30 "$PROGRAM" "${3:-run}" "$job" --by 1h --shift s > out 2> err || code=$?
  [ "$code" = "$1" ] || fail "$job: expected exit code $1, but got $code"
}

expect_answer() { [ "$(cat "$1/shifts/s/answer")" = "$2" ] || fail "$1: the answer isn't '$2'"; }
expect_text() { grep -qF -- "$2" "$1" || fail "expected '$2' in $1"; }
expect_no_text() { ! grep -qF -- "$2" "$1" || fail "didn't expect '$2' in $1"; }

echo "The job's folder is replaced by a copy."
make_job copied 'cd ..; mv copied copied.old; cp -a copied.old copied; echo exact routes'
run_job 1 copied
expect_text err folder
expect_no_text out "Published: exact"
for folder in copied copied.old; do expect_answer $folder "rough routes"; done

echo "It's replaced while rough runs, which is how an empty file came to be published."
make_job early 'echo exact routes'
sed -i '1i [ -e ../early.old ] || { echo rough routes; mv ../early ../early.old; cp -a ../early.old ../early; }' early/plan.sh
run_job 1 early
expect_text err folder
for folder in early early.old; do [ ! -e $folder/shifts/s/answer ] || fail "$folder has an answer"; done

echo "A link to the job is switched."
make_job blue 'cd ..; cp -a blue green; ln -sfn green linked; sleep 60'
ln -s blue linked
run_job 1 linked
expect_text err folder
for folder in blue green; do expect_answer $folder "rough routes"; done

echo "The job's folder is moved with the run inside it."
make_job inside 'mv ../inside ../inside.old; sleep 60'
(cd inside && run_job 1 . && expect_text err folder)
expect_answer inside.old "rough routes"

echo "The answer is removed once, and exact always fails."
make_job removed 'if [ ! -e done ]; then touch done; rm shifts/s/answer; fi; exit 1'
run_job 0 removed
expect_text err removed
expect_answer removed "rough routes"

echo "The answer is written over while exact runs."
make_job mine 'echo my own routes > shifts/s/answer; echo exact routes'
run_job 1 mine
expect_text err "by hand"
expect_answer mine "my own routes"
for word in Published rough quality; do expect_no_text mine/shifts/s/report.txt $word; done

echo "A second run on that shift starts no planner, and plan refuses too."
echo 'touch ran; echo $1 routes' > mine/plan.sh
for command in run plan; do
  run_job 2 mine $command
  expect_text err "by hand"
  expect_answer mine "my own routes"
  [ ! -e mine/ran ] || fail "a planner ran"
done

echo "An edit between runs is found though it keeps the size and the time, and an input has changed."
make_job edited 'echo exact routes'
sed -i 's/"stop_grace"/"inputs": ["farms"], &/' edited/job.json
run_job 0 edited
touch -r edited/shifts/s/answer stamp
echo my o. routes > edited/shifts/s/answer
touch -r stamp edited/shifts/s/answer
for farms in Ash Elm; do
  run_job 2 edited
  expect_text err "by hand"
  expect_answer edited "my o. routes"
  echo $farms > edited/farms
done
