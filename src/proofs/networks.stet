// Why the claims on a Network hold when it's installed, and after each event.
part of networks

spec fn is_installed(sign: Sign, place: Place, junction: Int, surveyed: [Height]) -> Bool {
  sign.is_exit == place.is_exit
    and surveyed.get(junction) == sign.height
    and not sign.awaits_echo
    and sign.hold is none
    and (every neighbor in place.neighbors { sign.links.has(neighbor) })
    and every neighbor, link in sign.links {
      place.neighbors.has(neighbor)
        and surveyed.get(neighbor) == link.heard
        and link.acknowledged == sign.height
        and not link.is_closed
    }
}

proof fn starts_truthful(mine: Mine, all: [Sign], surveyed: [Height], attained: SpecSet<Height>) {
  require all.size == mine.places.size and surveyed.size == all.size
  require every at, height in surveyed { height.junction == at }
  require every at, sign in all { is_installed(sign, mine.places[at], at, surveyed) }
  require every height: Height { attained.has(height) == surveyed.has(height) }
  claim is_truthful(all, attained)
}

spec fn sees_open(all: [Sign], junction: Junction, neighbor: Junction) -> Bool {
  junction < all.size and all[junction].links.get(neighbor) is some(link) and not link.is_closed
}

spec fn heard_of(all: [Sign], junction: Junction, neighbor: Junction) -> Height? {
  if junction < all.size and all[junction].links.get(neighbor) is some(link) {
    link.heard
  } else {
    none
  }
}

// One event at one sign, with the state before and after it.
spec data Step {
  before: List<Sign>,
  attained_before: SpecSet<Height>,
  at: Junction,
  event: Event,
  after: List<Sign>,
  attained: SpecSet<Height>,
}

spec fn Step.is_valid(self) -> Bool {
  @at < @before.size
    and @after.size == @before.size
    and (every junction in 0..@after.size {
      junction == @at or identical(@after[junction], @before[junction])
    })
    and signs.is_step(@before[@at], @event, @after[@at])
    and (every height: Height {
      @attained.has(height) == (@attained_before.has(height) or height == @after[@at].height)
    })
    and (if @event is :announced(height) {
      @attained_before.has(height) and sees_open(@before, height.junction, @at)
    })
    and (if @event is :acknowledged(neighbor, height) {
      heard_of(@before, neighbor, @at) is some(heard) and height <= heard
    })
    and is_truthful(@before, @attained_before)
    and searches_are_sound(@before, @attained_before)
}

proof fn what_changes(step: Step) {
  require step.is_valid()
  claim every a: Junction {
    every b: Junction {
      sees_open(step.after, a, b)
        == (sees_open(step.before, a, b) and not (a == step.at and step.event == :closed(b)))
    }
  }

  claim every a: Junction {
    every b: Junction {
      heard_of(step.after, a, b) == heard_of(step.before, a, b)
        or (a == step.at
          and step.event is :announced(height)
          and height.junction == b
          and heard_of(step.after, a, b) == height
          and heard_of(step.before, a, b) is some(former)
          and former < height)
    }
  }

  claim every _, link in step.after[step.at].links { step.attained_before.has(link.heard) }
}

proof fn stays_truthful(step: Step) {
  require step.is_valid()
  claim is_truthful(step.after, step.attained)
}

// No acknowledgment is of a height above the present one, so a late one can't undo the latest.
proof fn stays_acknowledged(step: Step) {
  require step.is_valid()
  claim every neighbor, link in step.before[step.at].links {
    step.after[step.at].links.get(neighbor) is some(now)
      and if link.acknowledged == step.before[step.at].height {
        now.acknowledged == link.acknowledged
      }
  }
}
