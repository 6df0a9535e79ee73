import random
import ./helpers { mine_of, random_study }
import ./models

test "distances are to the nearest exit, by open passages" {
  mine = mine_of(6, [(0, 2), (2, 3), (3, 4), (4, 1), (3, 5)], exits: 2)
  expect mine.distances(Set()) == [0, 0, 1, 2, 1, 3]
  expect mine.distances(Set.of([Passage(2, 0)])) == [0, 0, 3, 2, 1, 3]
  expect mine.distances(Set.of([Passage(2, 3), Passage(4, 3)])) == [0, 0, 1, none, 1, none]
}

test "distances agree with a model, in random mines" (seed: u32) {
  var rng = random.new(seed)
  study = random_study(edit rng)
  closed = Set.of(study.closures.keys())
  expect study.mine.distances(closed) == models.distances(study.mine, closed)
}

test "a name always means the same junction" {
  var mine = Mine()
  expect mine.find_or_add("dome") == 0 and mine.find_or_add("ramp") == 1
  expect mine.find_or_add("dome") == 0 and mine.name(1) == "ramp"
  expect mine.find("Dome") is none
}

test "junctions are grouped by the open passages between them" {
  mine = mine_of(5, [(0, 1), (1, 2), (2, 3), (3, 4)])
  expect mine.groups([1, 2, 4], Set.of([Passage(1, 2)])) == [[1], [2, 4]]
}
