// Why the search outward from the exits finds the fewest passages.
part of mines

// The queue has the junctions that have a distance, nearest first, and those that are still to be
// done are at most one passage apart.
spec fn is_nearest_first(queue: [Junction], done: Int, distances: [Int?]) -> Bool {
  (every at, known in distances {
    known is none or any queued in queue { queued == at }
  })
    and (every at in queue { at < distances.size and distances[at] is not none })
    and every late in 0..queue.size {
      every early in 0..late {
        gap = (distances[queue[late]] else 0) - (distances[queue[early]] else 0)
        gap >= 0 and (early < done or gap <= 1)
      }
    }
}

proof fn measures_are_shortest(
  mine: Mine,
  closed: Set<Passage>,
  distances: [Int?],
  from: Junction,
  passages: Int,
) {
  require mine.is_measured(closed, distances) and from < distances.size
  claim mine.can_leave(closed, from, passages)
    == (distances[from] is some(fewest) and fewest <= passages)
  decreases passages

  if passages > 0 {
    prove every to in mine.places[from].neighbors {
      mine.can_leave(closed, to, passages - 1)
        == (distances[to] is some(fewest) and fewest < passages)
    } by {
      measures_are_shortest(mine, closed, distances, to, passages - 1)
    }
  }
}
