// Junction 1 started this search.
const search = Search { round: 1, origin: 1 }

fn outward(junction: Junction, offset: Int) -> Height { Height { search, offset, junction } }

fn reflected(junction: Junction, offset: Int) -> Height {
  Height { search, is_reflected: true, offset, junction }
}

test "a sign with a downhill passage stays, even beside one that's cut off" {
  expect next_raise(surveyed(2, 2), [surveyed(3, 1), outward(1, 0)], false) is none
  expect next_raise(surveyed(2, 2), [surveyed(3, 1), surveyed(1, none)], false) is none
}

test "a sign that loses its last downhill passage starts a search" {
  expect next_raise(surveyed(1, 1), [surveyed(2, 2)], false)
    == Raise { reason: :start_search, height: outward(1, 0) }
}

test "a sign passes a search on from just below those who sent it" {
  expect next_raise(surveyed(2, 2), [outward(1, 0), outward(4, -1), surveyed(3, 3)], false)
    == Raise { reason: :pass_search, height: outward(2, -2) }
}

test "a dead end reflects a search" {
  expect next_raise(surveyed(3, 3), [outward(2, -1)], false)
    == Raise { reason: :reflect_search, height: reflected(3, 0) }
}

test "a reflection is passed back" {
  expect next_raise(outward(2, -1), [outward(1, 0), reflected(3, 0)], true)
    == Raise { reason: :pass_reflection, height: reflected(2, -1) }
}

test "only a search that's reflected from every direction reveals a cutoff" {
  expect next_raise(outward(1, 0), [reflected(2, -1), outward(4, -1)], true) is none
  expect next_raise(outward(1, 0), [reflected(2, -1), reflected(4, 0)], true)
    == Raise { reason: :find_cutoff, height: Height { ..outward(1, 0), is_cut_off: true } }
}

test "a sign that lost a passage during a search starts over" {
  own = each(outward(1, 0), outward(2, -1))
  restarted = Height { search: Search { round: 2, origin: own.junction }, junction: own.junction }
  expect next_raise(own, [reflected(3, 0)], false)
    == Raise { reason: :start_search, height: restarted }
}

test "a stranded sign shelters if a neighbor does, or if it has none" {
  expect next_raise(reflected(2, 0), [surveyed(1, none)], false)?.reason == :hear_cutoff
  expect next_raise(surveyed(2, 2), [], false)?.reason == :walled_in
  expect next_raise(surveyed(2, none), [], false) is none
}
