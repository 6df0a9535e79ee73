#!/bin/sh
# Runs the built program, $PROGRAM, on a cable with 200,000 jams. That takes under a second, and
# would take minutes if each message looked through them all.
set -eu

# The cable works for one tick in ten, so each repeat is sent, and then lost in the next jam.
awk 'BEGIN {
  print "passage out a b\nexit out\nclose out a at 1"
  for (at = 0; at < 200000; at++) print "jam a b from", at * 10 + 1, "until", at * 10 + 10
}' > study

timeout 20 "$PROGRAM" --summary study > out
grep -qxF 'Messages: 200008 sent, 200000 lost, 0 duplicated.' out
grep -qxF 'The last change was at tick 2000003.' out
