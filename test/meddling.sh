#!/bin/sh
# What's done by hand during a run. Rough is published first, and exact's planner then does it.
. "$(dirname "$0")/helpers.sh"

exact_estimate=1h

# Prints a planner whose rough mode works, and whose exact mode runs this line.
meddler() { by_mode 'echo rough routes' "$1"; }

echo "The job's folder is replaced by a copy."
make_job copied "$(meddler 'cd ..; mv copied copied.old; cp -a copied.old copied; echo exact routes')"
run_job 1 1h
expect_text err folder
expect_no_text out "Published: exact"
for job in copied copied.old; do expect_answer "rough routes"; done

echo "The job's folder is replaced while rough runs, and neither copy gets an answer."
make_job early '
  [ -e ../early.old ] || { echo rough routes; mv ../early ../early.old; cp -a ../early.old ../early; }
  echo $1 routes'
run_job 1 1h
expect_text err folder
for job in early early.old; do expect_no_answer; done

echo "A link to the job is switched."
make_job blue "$(meddler 'cd ..; cp -a blue green; ln -sfn green linked; sleep 60')"
ln -s blue linked
job=linked
run_job 1 1h
expect_text err folder
for job in blue green; do expect_answer "rough routes"; done

echo "The job's folder is moved with the run inside it."
make_job inside "$(meddler 'mv ../inside ../inside.old; sleep 60')"
(cd inside && job=. && run_job 1 1h && expect_text err folder)
job=inside.old
expect_answer "rough routes"

echo "The answer is removed once, and exact always fails."
make_job removed "$(meddler 'if [ ! -e done ]; then touch done; rm shifts/s/answer; fi; exit 1')"
run_job 0 1h
expect_text err removed
expect_answer "rough routes"

echo "The answer is written over while exact runs."
make_job mine "$(meddler 'echo my own routes > shifts/s/answer; echo exact routes')"
run_job 1 1h
expect_text err "by hand"
expect_answer "my own routes"
for word in Published rough quality; do expect_no_text mine/shifts/s/report.txt $word; done

echo "A run on a shift whose answer was written over starts no planner, and plan refuses too."
write_planner 'touch ran; echo $1 routes'
for command in run_job plan_job; do
  $command 2 1h
  expect_text err "by hand"
  expect_answer "my own routes"
  [ ! -e mine/ran ] || fail "a planner ran"
done

echo "Routes that are written over the answer are kept, even if that's then removed."
make_job rescued "$(meddler '
  [ -e done ] || { touch done; echo my own routes > shifts/s/answer; rm shifts/s/answer; exit 1; }
  echo exact routes')"
run_job 0 1h
expect_text err by-hand.ba83d043d481
[ "$(cat rescued/shifts/s/by-hand.ba83d043d481)" = "my own routes" ] || fail "my routes were lost"
expect_answer "exact routes"

echo "An edit between runs is found though it keeps the size and the time, and an input has changed."
make_job edited 'echo $1 routes' inputs='"farms"'
run_job 0 1h
touch -r edited/shifts/s/answer stamp
echo my o. routes > edited/shifts/s/answer
touch -r stamp edited/shifts/s/answer
for farms in Ash Elm; do
  run_job 2 1h
  expect_text err "by hand"
  expect_answer "my o. routes"
  echo $farms > edited/farms
done
