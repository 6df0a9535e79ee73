// All the signs of a mine, and the three things that can happen to one. When they happen, in what
// order and how often is up to the caller.
import ./heights { Height, Junction, Reason }
import ./mines { Mine }
import ./signs { Event, Sign }

pub type Network {
  pub readonly signs: List<Sign>,
  held: Set<Height>,  // every height that a sign has had
}

// Installs the signs, each as high as it is far from an exit.
pub fn Network.new(mine: Mine) -> Network {
  distances = mine.distances(Set())
  surveyed = List.filled_by(distances.size, at => heights.surveyed(at, distances[at]))
  var installed = List<Sign>()
  for junction, place in mine.places {
    around = place.neighbors.map(neighbor => surveyed[neighbor])
    installed.push(Sign(place.is_exit, surveyed[junction], around))
  }

  Network { signs: installed, held: Set.of(surveyed) }
}

// All that the signs ask of the cables: that they don't make up a height, and don't deliver one
// after its sender has seen the passage close.
pub fn Network.is_possible(self, junction: Junction, event: Event) -> Bool {
  :announced(height) = event else return true
  @held.has(height) and not @signs[height.junction].links[junction].is_closed
}

// Returns why the sign at this junction raised itself, if it did.
pub fn Network.handle(edit self, junction: Junction, event: Event) -> Reason? {
  require @is_possible(junction, event)

  reason = try @signs[junction].handle(event)
  @held.add(@signs[junction].height)
  reason
}

// Whether no sign has anything left to announce.
pub fn Network.is_quiet(self) -> Bool {
  @signs.all(sign => not sign.links.any((neighbor, _) => sign.owes(neighbor)))
}
