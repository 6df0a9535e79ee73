#!/bin/sh
# Runs the built program, $PROGRAM, on a cut-off drift in which every fifth miner sets off late, and
# checks where and when they all shelter.
set -eu
. "$(dirname "$0")/mines.sh"

cut_off_drift 400 299 410 > drift
awk 'BEGIN {
  for (i = 1; i <= 400; i++) print "miner", "m" i, "at", i, "from", (i % 5 ? 0 : i * 7)
}' | "$PROGRAM" --summary drift - > out
test "$(grep -c ': shelters in 204 at 84067$' out)" -eq 160
test "$(grep -c ': shelters in 204 at 84068$' out)" -eq 240
grep -qxF 'Messages: 632432 sent, 6 lost, 0 duplicated.' out
