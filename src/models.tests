// Slow and obvious answers about a mine, to check the real ones against. These read the mine's set
// of passages, where the program reads each junction's neighbors, and call none of its searches.
import ./heights { Junction }
import ./mines { Mine, Passage }
import ./signs { Display }

// The junctions that are at most so many open passages from one of these.
fn within(mine: Mine, closed: Set<Passage>, starts: [Junction], passages: Int) -> Set<Junction> {
  var reached = Set.of(starts)
  for _ in 0..passages {
    edge = mine.passages.filter(passage => {
      reached.has(passage.low) != reached.has(passage.high) and not closed.has(passage)
    })

    if edge.is_empty() { break }
    for passage in edge { reached.extend([passage.low, passage.high]) }
  }

  reached
}

fn junctions(mine: Mine) -> List<Junction> { List.filled_by(mine.places.size, at => at) }

fn exits(mine: Mine) -> List<Junction> { junctions(mine).filter(at => mine.places[at].is_exit) }

pub fn distances(mine: Mine, closed: Set<Passage>) -> List<Int?> {
  rings = junctions(mine).map(passages => within(mine, closed, exits(mine), passages))
  junctions(mine).map(at => rings.find_where(ring => ring.has(at)).map(passages => Int(passages)))
}

// A walk that has taken as many passages as there are junctions is going in a circle.
fn gets_out(mine: Mine, closed: Set<Passage>, displays: [Display], start: Junction) -> Bool {
  var at: Junction = start
  for _ in displays {
    if displays[at] is :arrow(to) and not closed.has(Passage(at, to)) { at = to }
  }

  mine.places[at].is_exit
}

// Those who have a way out and aren't led to it, or have none and aren't told to shelter.
pub fn misled(mine: Mine, closed: Set<Passage>, displays: [Display]) -> List<Junction> {
  connected = within(mine, closed, exits(mine), mine.places.size)
  junctions(mine).filter(at => if connected.has(at) {
    not gets_out(mine, closed, displays, at)
  } else {
    displays[at] is not :shelter
  })
}
