#!/bin/sh
# Runs the built program, $PROGRAM, in an empty folder.
set -eu

"$PROGRAM" --help | grep -q usage
"$PROGRAM" town
test "$(cat town/route-0[1-6].csv | wc -l)" -eq $((6 + 1200 * 25))
