#!/bin/sh
# Runs the built program, $PROGRAM, on a large town and on the longest span.
set -eu

# Checks that the books have this many readings, that the key has a rollover or a swap before each
# drop in them, and that it has a stuck run for each repeat. Then scores the town.
check() {
  awk -F, -v expected="$2" '
    FNR == 1 { next }
    FILENAME ~ /answer-key/ {
      for (visit = $3; visit <= $4; visit++) kind[$2 "," visit] = $5
      next
    }
    {
      readings++
      reading = $7 ""  # As text, since 18 digits are too many for awk.
      here = ($1 "," $5) in kind ? kind[$1 "," $5] : ""
      if ($5 > 0 && (reading == last) != (here == "stuck")) wrong++
      if ($5 > 0 && before != "swap" && (reading < last) != (here == "rollover")) wrong++
      last = reading
      before = here
    }
    END { if (wrong || readings != expected) { print wrong + 0, "wrong of", readings; exit 1 } }
  ' "$1/answer-key.csv" "$1"/route-*.csv

  # The key catches everything, and flagging every row makes a false alarm of each sound one.
  "$PROGRAM" --score "$1/answer-key.csv" --min-caught 100 --max-false-alarms 0 "$1" >score
  sound=$(awk -F, -v rows="$2" 'NR > 1 { rows -= $4 - $3 + 1 } END { print rows }' "$1/answer-key.csv")
  test "$(tail -n 1 score)" = "false alarms: 0 of $sound"
  awk -F, 'NR == 1 { print "meter,visit,kind" } FNR > 1 { print $1 "," $5 ",stuck" }' \
    "$1"/route-*.csv >all.csv
  "$PROGRAM" --score all.csv --list "$1" >list
  test "$(grep -c 'false alarm' list)" -eq "$sound"
  rm -r "$1"
}

"$PROGRAM" city --meters 100000 --routes 120
check city $((100000 * 25))

longest="--meters 2 --routes 2 --year 0 --seasons 39996 --swap-rate 0.1 --stuck-rate 1"
"$PROGRAM" narrow $longest --digits 2 --usage 24
check narrow $((2 * 119989))
"$PROGRAM" wide $longest --digits 18 --usage 1000000000000 --rollover-rate 1
check wide $((2 * 119989))
"$PROGRAM" yearly $longest --every 12 --digits 2 --usage 2
check yearly $((2 * 10000))
