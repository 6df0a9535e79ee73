#!/bin/sh
# Times the built program, $PROGRAM, on a cut-off drift, and checks that a thousand miners add
# little to it, whatever their pace against the signs' searches.
set -eu
. "$(dirname "$0")/mines.sh"

# Prints how many seconds of processor time a study takes, which other work hardly changes.
seconds() (
  timeout 30 "$PROGRAM" --summary "$@" > out || exit 1
  times > used
  awk -F '[ms]' 'NR == 2 { print $1 * 60 + $2 }' used
)

awk 'BEGIN { for (i = 1000; i > 0; i--) print "miner", i, "at", i * 7919 % 5000 + 1, "from", i }' \
  > miners

# Takes a line to add to the study, and ticks between falls that are too few for a search to end.
expect_miners_to_add_little() {
  cut_off_drift 5000 99 "$2" > drift
  echo "$1" >> drift

  alone=$(seconds drift)
  with_miners=$(seconds drift miners)
  echo "$1: $alone s alone, and $with_miners s with miners"

  # It's about three times as long. The rest is room for a noisy machine.
  awk "BEGIN { exit !($with_miners <= 8 * $alone) }"
}

# Miners may keep pace with the searches, fall behind them or catch up with them.
expect_miners_to_add_little 'walk 1' 5000
expect_miners_to_add_little 'walk 2' 5000
expect_miners_to_add_little 'walk 10' 5000
expect_miners_to_add_little 'delay 3' 15000
expect_miners_to_add_little 'delay 1 to 3' 10000
expect_miners_to_add_little 'hold 1000000000' 5000
