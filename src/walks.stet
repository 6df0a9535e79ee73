// Follows the arrows as a miner would, and judges where they lead by the true state of the mine.
// This knows nothing of heights, so that it's a check on them.
part proofs/walks

import ./heights { Junction }
import ./mines { Mine, Passage }
import ./signs { Display }

pub type Ending =
  | exit(Junction)
  | shelter(Junction)
  | blocked(from: Junction, to: Junction)
  | circle

pub data Walk { ending: Ending, passages: Int = 0 }

pub data Outcome {
  display: Display,
  walk: Walk,
  shortest: Int?,  // the length of the best way out, if there's one
}

pub fn Outcome.is_right(self) -> Bool {
  if @shortest is none { @display is :shelter } else { @walk.ending is :exit(_) }
}

// Whether someone who follows the arrows gets to an exit within so many passages, all of them open.
pub spec fn gets_out(
  displays: [Display],
  closed: Set<Passage>,
  from: Junction,
  passages: Int,
) -> Bool {
  decreases passages

  if from >= displays.size or passages < 0 { return false }
  match displays[from] {
    :exit => true
    :shelter => false
    :arrow(to) => passages > 0
      and not closed.has(Passage(from, to))
      and gets_out(displays, closed, to, passages - 1)
  }
}

// Whether the arrows lead out someone who has a way out, or the sign shelters someone who has none.
pub spec fn is_well_directed(
  mine: Mine,
  closed: Set<Passage>,
  displays: [Display],
  from: Junction,
) -> Bool {
  opaque

  if any passages: Int { mine.can_leave(closed, from, passages) } {
    any passages: Int { gets_out(displays, closed, from, passages) }
  } else {
    displays.get(from) == :shelter
  }
}

// Whether there's a way out from this junction of the length that's given, and no shorter one.
pub spec fn Outcome.has_shortest(self, mine: Mine, closed: Set<Passage>, from: Junction) -> Bool {
  opaque

  every passages: Int {
    mine.can_leave(closed, from, passages) == (@shortest is some(fewest) and fewest <= passages)
  }
}

// Returns the outcome for someone at each junction.
pub fn outcomes(mine: Mine, closed: Set<Passage>, displays: [Display]) -> List<Outcome> {
  claim result.size == displays.size
  claim every junction, outcome in result {
    outcome.display == displays[junction]
      and outcome.is_right() == is_well_directed(mine, closed, displays, junction)
  }

  claim every junction, outcome in result { outcome.has_shortest(mine, closed, junction) }

  distances = mine.distances(closed)
  var known: List<Walk?> = List.filled(displays.size, none)
  for start in 0..displays.size { walk_from(start, displays, closed, edit known) }

  found = List.filled_by(displays.size, start => Outcome {
    display: displays[start],
    walk: known[start] else panic("each junction has been walked from"),
    shortest: distances[start],
  })

  prove every junction, outcome in found {
    outcome.is_right() == is_well_directed(mine, closed, displays, junction)
  } by {
    is_judged_fairly(mine, closed, displays, known, junction, outcome)
  }

  found
}

// Records the walk from here, and from each junction on the way, so that no arrow is followed
// twice.
fn walk_from(start: Junction, displays: [Display], closed: Set<Passage>, edit known: [Walk?]) {
  proved require is_traced(displays, closed, known)
  claim is_traced(displays, closed, known)
  claim every junction, walk in known {
    walk is not none or (junction != start and (old known)[junction] is none)
  }

  var trail = List<Junction>(), at: Junction = start
  while known[at] is none {
    invariant is_trail(displays, closed, trail, at) and (trail.first() else at) == start
    invariant every junction in trail {
      (old known)[junction] is none and known[junction] == Walk { ending: :circle }
    }

    invariant every junction, walk in known {
      walk == (old known)[junction]
        or trail.has(junction)
        or (junction == at and (old known)[at] is none and walk == end_at(displays, closed, at))
    }

    match displays[at] {
      :exit => known[at] = Walk { ending: :exit(at) }
      :shelter => known[at] = Walk { ending: :shelter(at) }
      :arrow(to) if closed.has(Passage(at, to)) => known[at] = Walk { ending: :blocked(at, to) }
      :arrow(to) => {
        known[at] = Walk { ending: :circle }  // That's the answer if this walk comes back here.
        trail.push(at)
        at = to
      }
    }
  }

  last = known[at] else panic("the loop ends at a known walk")
  spec marked = known
  for step, junction in trail {
    invariant every done in 0..step {
      known[trail[done]] is some(walk)
        and walk.ending == last.ending
        and walk.passages == last.passages + trail.size - done
    }

    invariant every other, walk in known { trail.has(other) or walk == marked[other] }

    known[junction] = Walk { ..last, passages: last.passages + trail.size - step }
  }

  prove every junction in trail { follows_its_sign(displays, closed, known, junction) }
  prove every junction in 0..known.size {
    trail.has(junction) or follows_its_sign(displays, closed, known, junction)
  }
}
