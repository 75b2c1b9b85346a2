#!/bin/sh
# Changes the folder while the built program, $PROGRAM, is writing a town there.
set -eu

city="--meters 100000 --routes 50"

# Starts a run with these arguments, and suspends it once it has written its second book.
suspend_run() {
  "$PROGRAM" "$@" >/dev/null 2>errors &
  run=$!
  until [ -e "$1/route-02.csv" ]; do kill -0 $run; sleep 0.01; done
  kill -STOP $run
  test ! -e "$1/route-49.csv"
}

resume_run() {
  kill -CONT $run
  status=0
  wait $run || status=$?
  run=
}

run=
trap 'test -z "$run" || kill -KILL $run' EXIT

"$PROGRAM" whole $city
"$PROGRAM" second --seed 2

# A run follows its folder when that's moved aside, and leaves the next town there alone.
suspend_run town $city
mv town town.old
"$PROGRAM" town --seed 2
resume_run
diff -rq town second
diff -rq town.old whole
test $status -eq 0

# It keeps to its folder if it was given a link, which is then pointed at a finished town.
mkdir first
ln -s first latest
suspend_run latest $city
ln -sfn town latest
resume_run
diff -rq town second
diff -rq first whole
test $status -eq 0

# A run that's waiting its turn doesn't replace a town that has been moved aside meanwhile.
suspend_run queue $city
"$PROGRAM" queue --replace 2>/dev/null &
sleep 0.5
mv queue queue.old
resume_run
wait
diff -rq queue.old whole

# If its folder is removed, it says so.
suspend_run gone $city
rm -r gone
"$PROGRAM" gone --seed 2
resume_run
diff -rq gone second
test $status -eq 1
grep -q "the folder changed" errors

# Checks that the run in city stopped at this name, and wrote no key.
check_stopped_at() {
  test $status -eq 1
  grep -q "$1 appeared" errors
  test "$1" = answer-key.csv || test ! -e city/answer-key.csv
}

# A file of the user's that arrives during a run is kept.
suspend_run city $city
echo mine >city/map.svg
resume_run
test "$(cat city/map.svg)" = mine
check_stopped_at map.svg

# So is anything else, even with --replace.
rm -r city
suspend_run city $city --replace
mkdir city/route-50.csv
resume_run
test -d city/route-50.csv
check_stopped_at route-50.csv

rm -r city
suspend_run city $city --replace
ln -s nothing city/answer-key.csv
resume_run
test -L city/answer-key.csv
test ! -e city/nothing
check_stopped_at answer-key.csv
