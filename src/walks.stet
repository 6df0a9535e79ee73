// Follows the arrows as a miner would, and judges where they lead by the true state of the mine.
// This knows nothing of heights, so that it's a check on them.
import ./heights { Junction }
import ./mines { Mine, Passage }
import ./signs { Display }

pub type Ending =
  | exit(Junction)
  | shelter(Junction)
  | blocked(from: Junction, to: Junction)
  | circle

pub data Walk { ending: Ending, passages: Int = 0 }

pub data Outcome {
  display: Display,
  walk: Walk,
  shortest: Int?,  // the length of the best way out, if there's one
}

pub fn Outcome.is_right(self) -> Bool {
  if @shortest is none { @display is :shelter } else { @walk.ending is :exit(_) }
}

// Returns the outcome for someone at each junction.
pub fn outcomes(mine: Mine, closed: Set<Passage>, displays: [Display]) -> List<Outcome> {
  distances = mine.distances(closed)
  var known: List<Walk?> = List.filled(displays.size, none)
  List.filled_by(displays.size, start => Outcome {
    display: displays[start],
    walk: walk_from(start, displays, closed, edit known),
    shortest: distances[start],
  })
}

// Also records the walk from each junction on the way, so that no arrow is followed twice.
fn walk_from(
  start: Junction,
  displays: [Display],
  closed: Set<Passage>,
  edit known: [Walk?],
) -> Walk {
  var trail = List<Junction>(), at: Junction = start
  while known[at] is none {
    match displays[at] {
      :exit => known[at] = Walk { ending: :exit(at) }
      :shelter => known[at] = Walk { ending: :shelter(at) }
      :arrow(to) if closed.has(Passage(at, to)) => known[at] = Walk { ending: :blocked(at, to) }
      :arrow(to) => {
        known[at] = Walk { ending: :circle }  // That's the answer if this walk comes back here.
        trail.push(at)
        at = to
      }
    }
  }

  var walk = known[at] else panic("the loop ends at a known walk")
  for junction in reverse trail {
    walk.passages += 1
    known[junction] = walk
  }

  walk
}
