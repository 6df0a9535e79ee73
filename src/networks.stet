// All the signs of a mine, and the things that can happen to one. When they happen, in what
// order and how often is up to the caller.
part guarantees
part histories
part proofs/networks
part proofs/searches
part proofs/cutoffs
part proofs/arrows
part proofs/anchors
part proofs/raises

import ./heights { Height, Junction, Reason, Search, survey }
import ./mines { Mine, Place }
import ./signs { Event, Sign }

pub type Network {
  pub readonly signs: List<Sign>,
  attained: ProofOnly<SpecSet<Height>>,  // every height that a sign has had
  sealed: ProofOnly<SpecSet<Junction>>,  // the junctions that are known to have no way out
  pub readonly history: ProofOnly<History>,
}
  claim is_truthful(@signs, @attained)
  claim searches_are_sound(@signs, @attained)
  claim cutoffs_are_real(@signs, @sealed)

  // Each search uses up a closure, and each raise a rung of some search.
  claim unshaken_are_steady(@signs, @attained, @history.shaken)
  claim @history.searches.size + @history.shaken.size() <= @history.closures_seen
  claim raises_are_ranked(@signs, @attained, @history)

// All that a sign believes about a neighbor was once true, and heights have only risen since.
pub spec fn is_truthful(all: [Sign], attained: SpecSet<Height>) -> Bool {
  (every height in attained.keys() {
    height.junction < all.size and height <= all[height.junction].height
  })
    and every junction, sign in all {
      sign.height.junction == junction
        and attained.has(sign.height)
        and every neighbor, link in sign.links {
          neighbor < all.size
            and neighbor != junction
            and attained.has(link.heard)
            and all[neighbor].links.get(junction) is some(back)
            and link.acknowledged <= back.heard
        }
    }
}

// Whether the signs have exactly this map's exits and passages.
pub spec fn Network.covers(self, mine: Mine) -> Bool {
  @signs.size == mine.places.size and every junction, sign in @signs {
    sign.is_exit == mine.places[junction].is_exit and every neighbor: Junction {
      sign.links.has(neighbor) == mine.places[junction].neighbors.has(neighbor)
    }
  }
}

pub spec fn Network.knows_closed(self, junction: Junction, neighbor: Junction) -> Bool {
  junction < @signs.size and @signs[junction].knows_closed(neighbor)
}

pub spec fn Network.holds_until(self, junction: Junction, time: Int) -> Bool {
  junction < @signs.size and @signs[junction].hold is some(hold) and hold.until == time
}

// Whether this is a sign's present height, and this neighbor has yet to acknowledge it.
pub spec fn Network.is_owed(self, height: Height, to: Junction) -> Bool {
  @signs.get(height.junction) is some(sign)
    and sign.height == height
    and sign.links.get(to) is some(link)
    and link.acknowledged != height
}

// Whether one sign could have sent this to another, now or earlier.
pub spec fn Network.could_send(self, from: Junction, to: Junction, message: Event) -> Bool {
  if from >= @signs.size { return false }
  link = @signs[from].links.get(to) else return false
  match message {
    :announced(height) => height.junction == from and @attained.has(height)
    :acknowledged(sender, height) => sender == from and height <= link.heard
    :closed(_) | :hold_ended => false
  }
}

// Installs the signs, each as high as it is far from an exit.
pub fn Network.new(mine: Mine) -> Network {
  // The signs have exactly the map's exits and passages, all of them open.
  claim result.covers(mine) and is_acknowledged(result)
  claim every sign in result.signs {
    sign.hold is none and every _, link in sign.links { not link.is_closed }
  }

  distances = mine.distances(Set())
  surveyed = List.filled_by(distances.size, at => heights.surveyed(at, distances[at]))
  var installed = List<Sign>()
  for junction, place in mine.places {
    invariant installed.size == junction
    invariant every at, sign in installed { is_installed(sign, mine.places[at], at, surveyed) }

    around = place.neighbors.map(neighbor => surveyed[neighbor])
    installed.push(Sign(place.is_exit, surveyed[junction], around))
  }

  spec attained = SpecSet.of(surveyed)
  proof starts_truthful(mine, installed, surveyed, attained)
  proof starts_sealed(mine, installed, surveyed, unreached(distances))
  proof starts_steady(installed, attained)
  Network {
    signs: installed,
    attained: proof_only(attained),
    sealed: proof_only(unreached(distances)),
    history: proof_only(History {}),
  }
}

// All that the signs ask of the cables: that they don't make up a message, and don't deliver a
// height after its sender has seen the passage close.
pub spec fn Network.is_possible(self, junction: Junction, event: Event) -> Bool {
  match event {
    :announced(height) => @attained.has(height)
      and @signs[height.junction].links.get(junction) is some(link)
      and not link.is_closed
    :acknowledged(neighbor, height) => @signs.get(neighbor) is some(sign)
      and sign.links.get(junction) is some(link)
      and height <= link.heard
    :closed(_) | :hold_ended => true
  }
}

// Returns why the sign at this junction raised itself, if it did.
pub fn Network.handle(
  edit self,
  junction: Junction,
  event: Event,
  hold_until: Int? = none,
) -> Reason? {
  proved require @is_possible(junction, event)

  // Only that sign changes, and by its own rules.
  claim @signs.size == old @signs.size
  claim every at, sign in @signs {
    if at == junction {
      signs.is_step((old @signs)[at], event, sign)
    } else {
      identical(sign, (old @signs)[at])
    }
  }

  claim signs.follows_hold((old @signs)[junction], event, hold_until, @signs[junction])
  claim (result is none) == (@signs[junction].height == (old @signs)[junction].height)
  claim identical(@history, (old @history).after(event, result, @signs[junction].height))
  claim every mine: Mine {
    if (old self).covers(mine) { @covers(mine) }
  }

  claim every near: Junction {
    every far: Junction {
      @knows_closed(near, far)
        == ((old self).knows_closed(near, far) or (near == junction and event == :closed(far)))
    }
  }

  // Only a raise gives a sign something new to announce.
  claim every height: Height {
    every to: Junction {
      if @is_owed(height, to) {
        (old self).is_owed(height, to) or (result is not none and height.junction == junction)
      }
    }
  }

  // One acknowledgment that gets through is enough.
  claim if event is :acknowledged(neighbor, height) and height.junction == junction {
    not @is_owed(height, neighbor)
  }

  // A message stays genuine however long it's on its way.
  claim every from: Junction {
    every to: Junction {
      every message: Event {
        if (old self).could_send(from, to, message) { @could_send(from, to, message) }
      }
    }
  }

  claim if event is :announced(height) {
    @could_send(junction, height.junction, :acknowledged(junction, height))
  }

  spec before = @signs
  spec attained_before = @attained
  reason = @signs[junction].handle(event, hold_until)
  @attained = proof_only(@attained.with_key(@signs[junction].height))

  spec step = Step {
    before,
    attained_before,
    at: junction,
    event,
    after: @signs,
    attained: @attained,
  }

  proof stays_truthful(step)
  proof stays_acknowledged(step)  // Without this, the claim on `is_owed` takes a long search.
  proof searches_stay_sound(step)
  proof cutoffs_stay_real(step, @sealed)
  proof unshaken_stay_steady(step, reason, @history)
  proof raises_stay_ranked(step, reason, @history)
  @sealed = proof_only(step.seal(@sealed))
  @history = proof_only(@history.after(event, reason, @signs[junction].height))
  reason
}

// Whether no sign has anything left to announce.
pub fn Network.is_quiet(self) -> Bool {
  claim result == is_acknowledged(self)

  @signs.all(sign => not sign.links.any((neighbor, _) => sign.owes(neighbor)))
}
