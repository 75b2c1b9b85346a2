#!/bin/sh
# Runs the built program, $PROGRAM, in an empty folder.
set -eu

"$PROGRAM" --help | grep -q usage
"$PROGRAM" --help | grep -q -e "--every N"
"$PROGRAM" town
test "$(cat town/route-0[1-6].csv | wc -l)" -eq $((6 + 1200 * 25))

# The same seed gives the same bytes, and another seed changes every file.
"$PROGRAM" again
diff -r town again
"$PROGRAM" other --seed 2
test "$(diff -rq town other | wc -l)" -eq 8

# Testers keep seeds in place of files, so a change to this sum changes their test data too.
sum=$(cat town/answer-key.csv town/map.svg town/route-0[1-6].csv | cksum)
test "$sum" = "2886521147 1228165" || { echo "the default town has changed: $sum"; exit 1; }

# Reading every month is the default.
summary=$("$PROGRAM" monthly --every 1)
test "$summary" = "1,200 meters on 6 routes, each read 25 times: 49 rollovers, 141 swaps, 40 stuck meters"
diff -r town monthly

# The README's example gets the score that it shows.
awk -F, 'BEGIN { print "meter,visit,kind" }
  FNR > 1 && $5 > 0 && $7 < last { print $1 "," $5 ",rollover" }
  FNR > 1 && $5 > 0 && $7 == last { print $1 "," $5 ",stuck" }
  { last = $7 }' town/route-*.csv >findings.csv
test "$("$PROGRAM" --score findings.csv town)" = "\
rollover: caught 49, misnamed 0, late 0, missed 0, of 49
swap: caught 0, misnamed 0, late 0, missed 141, of 141
stuck: caught 40, misnamed 0, late 0, missed 0, of 40
false alarms: 66 of 29627"

# However the folder is spelled, it gets the same town and the same score.
score=$("$PROGRAM" --score town/answer-key.csv town)
for folder in new/. new/ new/./ new/./. new//. ./new/. "$PWD/new/."; do
  test "$("$PROGRAM" "$folder")" = "$summary"
  "$PROGRAM" "$folder" --replace
  diff -r town new
  test "$("$PROGRAM" --score "$folder/answer-key.csv" "$folder")" = "$score"
  rm -r new
done

mkdir -p here/below
(cd here && "$PROGRAM" ./. && test "$("$PROGRAM" --score answer-key.csv ./.)" = "$score")
(cd here/below && "$PROGRAM" ../. --replace && "$PROGRAM" --score ../answer-key.csv ../. >../../score)
test "$(cat score)" = "$score"
rmdir here/below
diff -r town here

# A town that's too large to lay out leaves the earlier run as it was, and makes no new folder.
for meters in 1000000000000000 9223372036854775807; do
  for folder in again huge; do
    status=0
    "$PROGRAM" $folder --replace --meters $meters 2>/dev/null || status=$?
    test $status -eq 102
  done

  diff -r town again
  test ! -e huge
done

# A book may be a link to another file in the folder, and --replace removes only the link.
cp -r town linked
mv linked/route-01.csv linked/kept
ln -s kept linked/route-01.csv
test "$("$PROGRAM" --score linked/answer-key.csv linked/.)" = "$score"
"$PROGRAM" linked --replace --seed 2
cmp linked/kept town/route-01.csv
cmp linked/route-01.csv other/route-01.csv

# Findings may come through a pipe. Scoring leaves the folder as it was, and doesn't make one.
cat town/answer-key.csv | "$PROGRAM" --score /dev/stdin --min-caught 100 --max-false-alarms 0 town
diff -r town again
status=0
"$PROGRAM" --score town/answer-key.csv nowhere 2>/dev/null || status=$?
test $status -eq 1
test ! -e nowhere

# While the folder is replaced again and again, its own key always has a perfect score.
(for seed in $(seq 20); do "$PROGRAM" other --replace --seed "$seed" >/dev/null; done) &
status=0
for _ in $(seq 40); do
  "$PROGRAM" --score other/answer-key.csv --min-caught 100 --max-false-alarms 0 other >/dev/null ||
    status=$?
done
wait $!
test $status -eq 0
