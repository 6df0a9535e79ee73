// The tunnel map. The simulation and the final check use it, and the signs never see it.
import graph
import ./heights { Junction }

// A passage is the same whichever end is named first.
pub data Passage { low: Junction, high: Junction }

pub fn Passage.new(a: Junction, b: Junction) -> Passage {
  Passage { low: min(a, b), high: max(a, b) }
}

pub data Place { name: Text, is_exit: Bool = false, neighbors: List<Junction> = [] }

pub type Mine {
  pub readonly places: List<Place> = [],
  pub readonly passages: Set<Passage> = Set(),
  by_name: Map<Text, Junction> = Map(),
}
  // Every passage leads both ways.
  claim every junction, place in @places {
    every neighbor in place.neighbors {
      neighbor < @places.size and neighbor != junction and @places[neighbor].neighbors.has(junction)
    }
  }

pub fn Mine.new() -> Mine { Mine {} }

pub fn Mine.find(self, name: Str) -> Junction? { try @by_name.get(name) }

pub fn Mine.name(self, junction: Junction) -> Str { @places[junction].name }

pub fn Mine.find_or_add(edit self, name: Str) -> Junction {
  if @find(name) is some(known) { return known }
  junction = @places.size
  @by_name[name] = junction
  @places.push(Place { name })
  junction
}

pub fn Mine.mark_exit(edit self, junction: Junction) { @places[junction].is_exit = true }

pub fn Mine.connect(edit self, a: Junction, b: Junction) {
  require a != b and not @passages.has(Passage(a, b))

  @passages.add(Passage(a, b))
  @places[a].neighbors.push(b)
  @places[b].neighbors.push(a)
}

// For each junction, the fewest open passages that lead to an exit, or none if it has no way out.
pub fn Mine.distances(self, closed: Set<Passage>) -> List<Int?> {
  claim result.size == @places.size
  claim every junction, place in @places {
    if place.is_exit { result[junction] is not none }
  }

  claim every junction, distance in result {
    distance is none or @has_spread(junction, closed, result)
  }

  var distances = @places.map(place => if place.is_exit { some(0) } else { none })
  var queue = List<Junction>(), done: Size = 0
  for junction, distance in distances {
    if distance is not none { queue.push(junction) }
  }

  while queue.get(done) is some(junction) {
    invariant every at, place in @places {
      if place.is_exit { distances[at] is not none }
    }

    invariant every at, known in distances { known is none or queue.has(at) }
    invariant every turn in 0..done { @has_spread(queue[turn], closed, distances) }

    distance = distances[junction] else panic("a junction is measured as it joins the queue")
    reach(@open_neighbors(junction, closed), distance + 1, edit distances, edit queue)
    done += 1
  }

  distances
}

// Whether each of a junction's open neighbors has a distance.
pub spec fn Mine.has_spread(
  self,
  junction: Junction,
  closed: Set<Passage>,
  distances: [Int?],
) -> Bool {
  junction < @places.size and every neighbor in @places[junction].neighbors {
    closed.has(Passage(junction, neighbor))
      or (neighbor < distances.size and distances[neighbor] is not none)
  }
}

// Gives this distance to those of the junctions that have none yet, and queues them.
fn reach(junctions: [Junction], distance: Int, edit distances: [Int?], edit queue: List<Junction>) {
  claim (old queue).is_prefix_of(queue)
  claim every junction in junctions {
    junction < distances.size and distances[junction] is not none
  }

  claim every at, known in distances {
    known == (old distances)[at] or (known is not none and queue.has(at))
  }

  for junction in junctions {
    if distances[junction] is none {
      distances[junction] = distance
      queue.push(junction)
    }
  }
}

// Splits these junctions into groups that can reach one another by open passages.
pub fn Mine.groups(self, junctions: [Junction], closed: Set<Passage>) -> List<List<Junction>> {
  var waiting = Set.of(junctions), groups = List<List<Junction>>()
  for start in junctions {
    if not waiting.has(start) { continue }
    reached = graph.reachable([start], junction => @open_neighbors(junction, closed))
    group = reached.keys().filter(junction => waiting.has(junction)).sorted()
    for junction in group { waiting.swap_remove(junction) }
    groups.push(group)
  }

  groups
}

fn Mine.open_neighbors(self, junction: Junction, closed: Set<Passage>) -> List<Junction> {
  @places[junction].neighbors.filter(neighbor => not closed.has(Passage(junction, neighbor)))
}
