#!/bin/sh
# Runs the built program, $PROGRAM, with a thousand miners in mines of 10,000 junctions. Each run
# takes seconds, and would take hours if it went tick by tick, or lap by lap.
set -eu
. "$(dirname "$0")/mines.sh"

# Everyone crosses a room-and-pillar mine, after the nearer shaft is lost.
faulty_grid > grid
awk 'BEGIN {
  for (row = 0; row < 100; row++) for (at = 1; at < 100; at++)
    print "walk", (at - 1) "/" row, at "/" row, 1 + (row * 7919 + at * at * 31) % 50
  print "close north 0/0 at 10\nwalk 20"
  for (miner = 0; miner < 1000; miner++) print "miner", miner, "at", int(miner / 40) "/" miner % 40
}' >> grid

timeout 60 "$PROGRAM" grid > out
grep -q '^  1000 of 1000 out, the last at ' out

# They all still get out if the signs hold their arrows for a billion ticks.
echo 'hold 1000000000' | timeout 60 "$PROGRAM" grid - > out
grep -q '^  1000 of 1000 out, the last at ' out

# With both shafts lost, they wait a billion ticks for a sign to notice, and then all shelter.
echo 'close south 99/99 at 500 noticed after 0 1000000000' | timeout 60 "$PROGRAM" grid - > out
test "$(grep -c 'MINER .*: waits at 99/99' out)" -eq 1000
test "$(grep -c 'MINER .*: shelters in ' out)" -eq 1000

# Junction 0's search gets out by one side only, and no answer gets back, so all of a ring's arrows
# lead around it. Rooms off the ring close for a billion ticks, which changes none of those arrows.
awk 'BEGIN {
  for (at = 0; at < 5000; at++) print "passage", at, (at + 1) % 5000
  for (at = 0; at < 5000; at++) {
    print "passage", at, "room" at
    print "close", at, "room" at, "at", at * 200000
  }
  print "passage shaft 0\nexit shaft\nclose shaft 0 at 0\njam 0 4999 from 0\njam 0 1 from 2"
  for (miner = 0; miner < 1000; miner++) print "miner", miner, "at", miner * 5, "from", miner
}' > ring

code=0
timeout 60 "$PROGRAM" ring > out || code=$?
test "$code" -eq 1
test "$(awk -F, '/CIRCLING/ && NF == 5000' out | wc -l)" -eq 1000

# The same circle, but past 3,300 pillars. One side of each closes in turn, so it keeps moving.
awk 'BEGIN {
  print "passage top next 0"
  for (at = 0; at < 3300; at++) {
    print "passage", at, "left" at, at + 1, "right" at, at
    print "close", at, "left" at, "at", (at + 1) * 300000
  }
  print "passage 3300 top shaft\nexit shaft\nclose shaft top at 0"
  print "jam top 3300 from 0\njam top next from 2"
  for (miner = 0; miner < 1000; miner++) print "miner", miner, "at", miner
}' > pillars

code=0
timeout 60 "$PROGRAM" pillars > out || code=$?
test "$code" -eq 1
test "$(awk -F, '/CIRCLING/ && NF == 6603 && !/left/' out | wc -l)" -eq 1000
