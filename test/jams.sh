#!/bin/sh
# Runs the built program, $PROGRAM, on a cable with 200,000 jams. Each run takes a fraction of a
# second, and would take far longer if each message looked through them all.
set -eu

# The cable works for one tick in ten, so each repeat is sent, and then lost in the next jam.
awk 'BEGIN {
  print "passage out a b\nexit out\nclose out a at 1"
  for (at = 0; at < 200000; at++) print "jam a b from", at * 10 + 1, "until", at * 10 + 10
}' > study

timeout 10 "$PROGRAM" --summary study > out
grep -qxF 'Messages: 200008 sent, 200000 lost, 0 duplicated.' out
grep -qxF 'The last change was at tick 2000003.' out

# However one long jam is written as pieces, and whatever their order, the run is the same.
printf 'passage out a b\nexit out\nclose out a at 1\n' > map
echo 'jam a b from 0 until 2000000' | "$PROGRAM" map - > expected
for step in 1 199999 7919; do  # forward, backward and scattered
  for length in 10 25; do      # touching and overlapping
    awk -v step="$step" -v size="$length" 'BEGIN {
      for (piece = 0; piece < 200000; piece++) {
        start = piece * step % 200000 * 10
        print "jam a b from", start, "until", (start + size < 2000000 ? start + size : 2000000)
      }
    }' > pieces

    timeout 10 "$PROGRAM" map pieces > out
    cmp out expected
  done
done
