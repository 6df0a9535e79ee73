#!/bin/sh
# Measures the built program's memory on 5,000 falls in a cut-off drift. This takes minutes, so run
# it by hand, as `PROGRAM=tmp/main slow/memory.sh`. It needs GNU time.
set -eu

for hold in 0 5 100000 1000000000; do
  kilobytes=$(awk -v hold="$hold" 'BEGIN {
    for (i = 0; i < 5000; i++) print "passage", i, i + 1
    print "exit 0\nclose 0 1 at 0\nhold", hold
    for (i = 1; i < 5000; i++) print "passage", i, "room" i "\nclose", i, "room" i, "at", i * 5000
  }' | env time -f %M "$PROGRAM" --summary 2>&1 > /dev/null)

  echo "hold $hold: $kilobytes kB"
  test "$kilobytes" -lt 100000
done
