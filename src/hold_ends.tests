fn take_all(edit ends: HoldEnds) -> List<(Int, Junction)> {
  var taken = List<(Int, Junction)>()
  while ends.first() is some(end) {
    taken.push((end.time, end.junction))
    ends.move(end.junction, end.time, none)
  }

  taken
}

test "holds end in order of time, and then in the map's order" {
  var ends = HoldEnds()
  ends.move(0, none, 6)
  ends.move(2, none, 5)
  ends.move(1, none, 5)
  expect take_all(edit ends) == [(5, 1), (5, 2), (6, 0)]
}

test "the end of a sign's hold replaces its last one, and no other sign's" {
  var ends = HoldEnds()
  ends.move(1, none, 5)
  ends.move(2, none, 5)
  ends.move(1, 5, 7)
  expect take_all(edit ends) == [(5, 2), (7, 1)]
}
