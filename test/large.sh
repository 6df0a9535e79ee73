#!/bin/sh
# Runs the built program, $PROGRAM, on a room-and-pillar mine of 10,000 junctions, with a shaft at
# two opposite corners. Messages are faulty, and roofs fall all through the run.
set -eu
. "$(dirname "$0")/mines.sh"

faulty_grid > mine
awk 'BEGIN {
  # Row 0 and every column stay open, so these closures cut nobody off.
  for (row = 1; row < 100; row++) for (at = 1; at < 100; at++) {
    if ((row * 7 + at * 13) % 5 == 0)
      print "close", row "/" (at - 1), row "/" at, "at", (row * at * 31) % 3000
  }
  print "close north 0/0 at 100"
}' >> mine

"$PROGRAM" --summary mine > out
test "$(grep -c ' to south' out)" -eq 10000

# The longest hold takes no longer to run, and changes nothing here but the tick of the last change.
echo 'hold 1000000000' | timeout 60 "$PROGRAM" --summary mine - > held
grep -q '^The last change was at tick 1000[0-9]\{6\}\.$' held
test "$(grep -v '^The last change' held)" = "$(grep -v '^The last change' out)"

echo 'close south 99/99 at 500' | "$PROGRAM" --summary mine - > out
test "$(grep -c SHELTER out)" -eq 10000

# Falls across every column split the mine in two. Each part shelters as one group.
awk 'BEGIN { for (at = 0; at < 100; at++) print "close", "29/" at, "30/" at, "at", 600 + at }' > split
echo 'close south 99/99 at 500' | "$PROGRAM" --summary mine split - > out
test "$(awk -F, '/^  .*,/ { printf "%d ", NF }' out)" = '3000 7000 '

# With no cables at all, the north corner is misled, although it can still get out by the south.
code=0
echo 'lose 100%' | "$PROGRAM" --summary mine - > out || code=$?
test "$code" -eq 1
grep -q '^MISLED: 0/0, ' out
