// The tunnel map. The simulation and the final check use it, and the signs never see it.
import ./heights { Junction }

// A passage is the same whichever end is named first.
pub data Passage { low: Junction, high: Junction }

pub fn Passage.new(a: Junction, b: Junction) -> Passage {
  Passage { low: min(a, b), high: max(a, b) }
}

pub data Place { name: Text, is_exit: Bool = false, neighbors: List<Junction> = [] }

pub type Mine {
  pub readonly places: List<Place> = [],
  pub readonly passages: Set<Passage> = Set(),
  by_name: Map<Text, Junction> = Map(),
}

pub fn Mine.new() -> Mine { Mine {} }

pub fn Mine.find(self, name: Str) -> Junction? { try @by_name.get(name) }

pub fn Mine.name(self, junction: Junction) -> Str { @places[junction].name }

pub fn Mine.find_or_add(edit self, name: Str) -> Junction {
  if @find(name) is some(known) { return known }
  junction = @places.size
  @by_name[name] = junction
  @places.push(Place { name })
  junction
}

pub fn Mine.mark_exit(edit self, junction: Junction) { @places[junction].is_exit = true }

pub fn Mine.connect(edit self, a: Junction, b: Junction) {
  require a != b and not @passages.has(Passage(a, b))

  @passages.add(Passage(a, b))
  @places[a].neighbors.push(b)
  @places[b].neighbors.push(a)
}

// For each junction, the fewest open passages that lead to an exit, or none if it has no way out.
pub fn Mine.distances(self, closed: Set<Passage>) -> List<Int?> {
  var distances: List<Int?> = List.filled(@places.size, none), queue = Deque<(Junction, Int)>()
  for junction, place in @places {
    if place.is_exit { queue.push_back((junction, 0)) }
  }

  while queue.pop_front() is some((junction, distance)) {
    if distances[junction] is not none { continue }
    distances[junction] = distance
    for neighbor in @places[junction].neighbors {
      if not closed.has(Passage(junction, neighbor)) { queue.push_back((neighbor, distance + 1)) }
    }
  }

  distances
}
