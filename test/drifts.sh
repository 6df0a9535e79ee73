#!/bin/sh
# Runs the built program, $PROGRAM, with a thousand miners in a cut-off drift of 10,000 junctions.
# Side rooms keep falling in, so the miners follow search after search up and down it.
set -eu

awk 'BEGIN {
  for (i = 0; i < 9800; i++) print "passage", i, i + 1
  print "exit 0\nclose 0 1 at 0"
  for (i = 1; i < 200; i++) print "passage", i, "room" i "\nclose", i, "room" i, "at", i * 10000
}' > drift
awk 'BEGIN { for (i = 1; i <= 1000; i++) print "miner", i, "at", i * 9 }' > miners

# This takes seconds, and would take many minutes if each miner walked all of it for themselves.
timeout 60 "$PROGRAM" --summary drift miners > out
test "$(grep -c ': shelters in 199 at 201745[67]$' out)" -eq 1000

# In a shorter drift, every fifth miner sets off late.
awk 'BEGIN {
  for (i = 0; i < 400; i++) print "passage", i, i + 1
  print "exit 0\nclose 0 1 at 0"
  for (i = 1; i < 300; i++) print "passage", i, "r" i "\nclose", i, "r" i, "at", i * 410
  for (i = 1; i <= 400; i++) print "miner", "m" i, "at", i, "from", (i % 5 ? 0 : i * 7)
}' | "$PROGRAM" --summary > out
test "$(grep -c ': shelters in 204 at 84067$' out)" -eq 160
test "$(grep -c ': shelters in 204 at 84068$' out)" -eq 240
grep -qxF 'Messages: 632432 sent, 6 lost, 0 duplicated.' out

# Prints how many seconds of processor time a study takes, which other work hardly changes.
seconds() (
  timeout 30 "$PROGRAM" --summary "$@" > out || exit 1
  times > used
  awk -F '[ms]' 'NR == 2 { print $1 * 60 + $2 }' used
)

awk 'BEGIN { for (i = 1000; i > 0; i--) print "miner", i, "at", i * 7919 % 5000 + 1, "from", i }' \
  > miners

# Takes a line to add to the study, and ticks between falls that are too few for a search to end.
expect_miners_to_add_little() {
  awk -v line="$1" -v interval="$2" 'BEGIN {
    for (i = 0; i < 5000; i++) print "passage", i, i + 1
    print "exit 0\nclose 0 1 at 0\n" line
    for (i = 1; i < 100; i++) print "passage", i, "room" i "\nclose", i, "room" i, "at", i * interval
  }' > drift

  alone=$(seconds drift)
  with_miners=$(seconds drift miners)
  echo "$1: $alone s alone, and $with_miners s with miners"

  # It's about three times as long. The rest is room for a noisy machine.
  awk "BEGIN { exit !($with_miners <= 8 * $alone) }"
}

# Miners may keep pace with the searches, fall behind them or catch up with them.
expect_miners_to_add_little 'walk 1' 5000
expect_miners_to_add_little 'walk 2' 5000
expect_miners_to_add_little 'walk 10' 5000
expect_miners_to_add_little 'delay 3' 15000
expect_miners_to_add_little 'delay 1 to 3' 10000
expect_miners_to_add_little 'hold 1000000000' 5000
