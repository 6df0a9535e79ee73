// The tunnel map. The simulation and the final check use it, and the signs never see it.
part proofs/distances

import graph
import ./heights { Junction }

// A passage is the same whichever end is named first.
pub data Passage { low: Junction, high: Junction }

pub fn Passage.new(a: Junction, b: Junction) -> Passage {
  // Every claim about a closure relies on this.
  claim result.low <= result.high
  claim (result.low, result.high) == (a, b) or (result.low, result.high) == (b, a)

  Passage { low: min(a, b), high: max(a, b) }
}

pub data Place { name: Text, is_exit: Bool = false, neighbors: List<Junction> = [] }

pub type Mine {
  pub readonly places: List<Place> = [],
  pub readonly passages: Set<Passage> = Set(),
  by_name: Map<Text, Junction> = Map(),
}
  // Every passage leads both ways.
  claim every junction, place in @places {
    every neighbor in place.neighbors {
      neighbor < @places.size and neighbor != junction and @places[neighbor].neighbors.has(junction)
    }
  }

pub fn Mine.new() -> Mine { Mine {} }

pub fn Mine.find(self, name: Str) -> Junction? { try @by_name.get(name) }

pub fn Mine.name(self, junction: Junction) -> Str { @places[junction].name }

pub fn Mine.find_or_add(edit self, name: Str) -> Junction {
  if @find(name) is some(known) { return known }
  junction = @places.size
  @by_name[name] = junction
  @places.push(Place { name })
  junction
}

pub fn Mine.mark_exit(edit self, junction: Junction) { @places[junction].is_exit = true }

pub fn Mine.connect(edit self, a: Junction, b: Junction) {
  require a != b and not @passages.has(Passage(a, b))

  @passages.add(Passage(a, b))
  @places[a].neighbors.push(b)
  @places[b].neighbors.push(a)
}

// Whether someone at this junction can walk to an exit by at most so many open passages.
pub spec fn Mine.can_leave(self, closed: Set<Passage>, from: Junction, passages: Int) -> Bool {
  decreases passages

  if from >= @places.size or passages < 0 { return false }
  @places[from].is_exit
    or (passages > 0 and any to in @places[from].neighbors {
      not closed.has(Passage(from, to)) and @can_leave(closed, to, passages - 1)
    })
}

// For each junction, the fewest open passages that lead to an exit, or none if it has no way out.
pub fn Mine.distances(self, closed: Set<Passage>) -> List<Int?> {
  claim @is_measured(closed, result)

  // There's a way out of that length, and no shorter one.
  claim every junction, distance in result {
    every passages: Int {
      @can_leave(closed, junction, passages) == (distance is some(fewest) and fewest <= passages)
    }
  } by {
    measures_are_shortest(self, closed, result, junction, passages)
  }

  var distances = @places.map(place => if place.is_exit { some(0) } else { none })
  var queue = List<Junction>(), done: Size = 0
  for junction, distance in distances {
    if distance is not none { queue.push(junction) }
  }

  while queue.get(done) is some(junction) {
    invariant every at in 0..@places.size { @counts_down(at, closed, distances) }
    invariant is_nearest_first(queue, done, distances)
    invariant every turn in 0..done { @has_spread(queue[turn], closed, distances) }

    distance = distances[junction] else panic("a junction is measured as it joins the queue")
    reach(@open_neighbors(junction, closed), distance + 1, edit distances, edit queue)
    done += 1
  }

  distances
}

// Whether each junction's distance agrees with its neighbors'.
pub spec fn Mine.is_measured(self, closed: Set<Passage>, distances: [Int?]) -> Bool {
  distances.size == @places.size and every junction in 0..@places.size {
    @counts_down(junction, closed, distances) and @has_spread(junction, closed, distances)
  }
}

// An exit is at 0, and any other junction that has a distance has an open neighbor one nearer.
pub spec fn Mine.counts_down(
  self,
  junction: Junction,
  closed: Set<Passage>,
  distances: [Int?],
) -> Bool {
  if junction >= @places.size or distances.size != @places.size { return false }
  if @places[junction].is_exit { return distances[junction] == 0 }
  distance = distances[junction] else return true
  distance > 0 and any neighbor in @places[junction].neighbors {
    not closed.has(Passage(junction, neighbor))
      and distances[neighbor] is some(nearer)
      and nearer == distance - 1
  }
}

// If a junction has a distance, each of its open neighbors is at most one further.
pub spec fn Mine.has_spread(
  self,
  junction: Junction,
  closed: Set<Passage>,
  distances: [Int?],
) -> Bool {
  if junction >= @places.size or distances.size != @places.size { return false }
  distance = distances[junction] else return true
  every neighbor in @places[junction].neighbors {
    closed.has(Passage(junction, neighbor))
      or (distances[neighbor] is some(further) and further <= distance + 1)
  }
}

// Gives this distance to those of the junctions that have none yet, and queues them.
fn reach(junctions: [Junction], distance: Int, edit distances: [Int?], edit queue: List<Junction>) {
  claim (old queue).is_prefix_of(queue)
  claim every turn in (old queue.size)..queue.size {
    queue[turn] < distances.size and distances[queue[turn]] == distance
  }

  claim every junction in junctions {
    junction < distances.size and distances[junction] is not none
  }

  claim every at, known in distances {
    known == (old distances)[at]
      or ((old distances)[at] is none and known == distance and junctions.has(at) and queue.has(at))
  }

  for junction in junctions {
    if distances[junction] is none {
      distances[junction] = distance
      queue.push(junction)
    }
  }
}

// Splits these junctions into groups that can reach one another by open passages.
pub fn Mine.groups(self, junctions: [Junction], closed: Set<Passage>) -> List<List<Junction>> {
  var waiting = Set.of(junctions), groups = List<List<Junction>>()
  for start in junctions {
    if not waiting.has(start) { continue }
    reached = graph.reachable([start], junction => @open_neighbors(junction, closed))
    group = reached.keys().filter(junction => waiting.has(junction)).sorted()
    for junction in group { waiting.swap_remove(junction) }
    groups.push(group)
  }

  groups
}

fn Mine.open_neighbors(self, junction: Junction, closed: Set<Passage>) -> List<Junction> {
  @places[junction].neighbors.filter(neighbor => not closed.has(Passage(junction, neighbor)))
}
