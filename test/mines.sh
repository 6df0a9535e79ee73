# The large mines that several scripts use. Each function prints a study's lines.

# cut_off_drift LENGTH ROOMS INTERVAL
# A drift of junctions 0 to LENGTH loses its only exit at tick 0. Its side rooms, off junctions 1 to
# ROOMS, then fall in one by one, INTERVAL ticks apart, and each starts a new search.
cut_off_drift() {
  awk -v size="$1" -v rooms="$2" -v interval="$3" 'BEGIN {
    for (at = 0; at < size; at++) print "passage", at, at + 1
    print "exit 0\nclose 0 1 at 0"
    for (at = 1; at <= rooms; at++) {
      print "passage", at, "room" at
      print "close", at, "room" at, "at", at * interval
    }
  }'
}

# A room-and-pillar mine of 10,000 junctions, named ROW/COLUMN, whose cables are faulty. It has the
# shafts north and south at two opposite corners.
faulty_grid() {
  awk 'BEGIN {
    for (row = 0; row < 100; row++) for (at = 1; at < 100; at++) {
      print "passage", row "/" (at - 1), row "/" at
      print "passage", (at - 1) "/" row, at "/" row
    }
    print "passage north 0/0\npassage south 99/99\nexit north south"
    print "lose 20%\nduplicate 10%\ndelay 1 to 5"
  }'
}
