#!/bin/sh
# Runs the built program, $PROGRAM, with a thousand miners in a cut-off drift of 10,000 junctions.
# Side rooms keep falling in, so the miners follow search after search up and down it.
set -eu
. "$(dirname "$0")/mines.sh"

cut_off_drift 9800 199 10000 > drift
awk 'BEGIN { for (i = 1; i <= 1000; i++) print "miner", i, "at", i * 9 }' > miners

# This takes seconds, and would take many minutes if each miner walked all of it for themselves.
timeout 60 "$PROGRAM" --summary drift miners > out
test "$(grep -c ': shelters in 199 at 201745[67]$' out)" -eq 1000
