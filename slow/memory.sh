#!/bin/sh
# Measures the built program's memory on 5,000 falls in a cut-off drift. This takes minutes, so run
# it by hand, as `PROGRAM=tmp/main slow/memory.sh`. It needs GNU time.
set -eu
. "$(dirname "$0")/../test/mines.sh"

for hold in 0 5 100000 1000000000; do
  kilobytes=$({ cut_off_drift 5000 4999 5000; echo "hold $hold"; } |
    env time -f %M "$PROGRAM" --summary 2>&1 > /dev/null)

  echo "hold $hold: $kilobytes kB"
  test "$kilobytes" -lt 100000
done
