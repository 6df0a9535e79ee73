// Why only a sign that has no way out ever shows shelter.
part of networks

// No exit is among these junctions, and no open passage leads out of them.
spec fn is_sealed(all: [Sign], junctions: SpecSet<Junction>) -> Bool {
  every junction, sign in all {
    if junctions.has(junction) {
      not sign.is_exit and every neighbor: Junction {
        if sees_open(all, junction, neighbor) { junctions.has(neighbor) }
      }
    }
  }
}

// Every sign that's cut off, or has heard of a cutoff, is in a sealed part of the mine.
spec fn cutoffs_are_real(all: [Sign], sealed: SpecSet<Junction>) -> Bool {
  is_sealed(all, sealed) and every junction, sign in all {
    sealed.has(junction)
      or (not sign.height.is_cut_off and every _, link in sign.links { not link.heard.is_cut_off })
  }
}

spec fn junctions_below(count: Int) -> SpecSet<Junction> {
  claim every junction: Junction { result.has(junction) == (junction < count) }

  if count <= 0 { return SpecSet<Junction>() }
  rest = junctions_below(count - 1)
  is_junction = count - 1 <= 1 << 56  // A proof's list can be longer than any Size.
  if is_junction { rest.with_key(count - 1) } else { rest }
}

spec fn unreached(distances: List<Int?>) -> SpecSet<Junction> {
  junctions_below(distances.size)
    .filter(junction => junction < distances.size and distances[junction] is none)
}

proof fn starts_sealed(mine: Mine, all: [Sign], surveyed: [Height], sealed: SpecSet<Junction>) {
  require all.size == mine.places.size and surveyed.size == all.size
  require every at, sign in all { is_installed(sign, mine.places[at], at, surveyed) }
  require every at, height in surveyed { height.is_cut_off == sealed.has(at) }
  require every at, place in mine.places {
    if sealed.has(at) {
      not place.is_exit
    } else {
      every neighbor in place.neighbors { not sealed.has(neighbor) }
    }
  }

  claim cutoffs_are_real(all, sealed)
}

spec fn Step.completes_search(self) -> Bool {
  @ends_wait() and @before[@at].height.search.origin == @at
}

spec fn Step.walls_in(self) -> Bool {
  @at < @after.size
    and not @after[@at].is_exit
    and every neighbor: Junction { not sees_open(@after, @at, neighbor) }
}

// A completed search seals off all who joined it, and a sign with no passage left is sealed alone.
spec fn Step.seal(self, sealed: SpecSet<Junction>) -> SpecSet<Junction> {
  if @completes_search() {
    search = @before[@at].height.search
    sealed.union(
      junctions_below(@before.size)
        .filter(junction => has_joined(@attained_before, junction, search))
    )
  } else if @walls_in() {
    sealed.with_key(@at)
  } else {
    sealed
  }
}

// Parents lead back to the origin, so if that has no child left, nobody else is pending.
proof fn only_origin_is_pending(step: Step, child: Height) {
  require step.is_valid() and step.ends_wait() and is_pending(step.attained_before, child)
  require child.search == step.before[step.at].height.search and child.search.origin == step.at
  claim child.junction == step.at
  decreases -child.offset

  prove every parent in step.attained_before.keys() {
    not is_parent(step.before, step.attained_before, parent, child)
  } by {
    if is_parent(step.before, step.attained_before, parent, child) {
      only_origin_is_pending(step, parent)
      children_have_reflected(step, parent, child)
    }
  }

  prove not has_parent(step.before, step.attained_before, child)
}

proof fn search_went_everywhere(
  step: Step,
  search: Search,
  junction: Junction,
  neighbor: Junction,
) {
  require step.is_valid()
    and step.completes_search()
    and search == step.before[step.at].height.search
  require has_joined(step.attained_before, junction, search)
    and sees_open(step.after, junction, neighbor)
  claim has_joined(step.attained_before, neighbor, search)

  what_changes(step)
  if junction != step.at {
    prove every height in step.attained_before.keys() {
      if is_pending(step.attained_before, height) and height.search == search {
        height.junction == step.at
      }
    } by {
      only_origin_is_pending(step, height)
    }

    prove has_reflected(step.attained_before, junction, search)
  }
}

proof fn no_exit_is_sealed(step: Step, sealed: SpecSet<Junction>, exit: Junction) {
  require step.is_valid() and is_sealed(step.before, sealed)
  require exit < step.after.size and step.after[exit].is_exit
  claim not step.seal(sealed).has(exit)
}

proof fn stays_sealed(step: Step, sealed: SpecSet<Junction>) {
  require step.is_valid() and is_sealed(step.before, sealed)
  claim is_sealed(step.after, step.seal(sealed))

  prove every junction, sign in step.after {
    if sign.is_exit { not step.seal(sealed).has(junction) }
  } by {
    no_exit_is_sealed(step, sealed, junction)
  }

  prove every junction in 0..step.after.size {
    every neighbor: Junction {
      if step.seal(sealed).has(junction) and sees_open(step.after, junction, neighbor) {
        step.seal(sealed).has(neighbor)
      }
    }
  } by {
    if step.completes_search() and not sealed.has(junction) {
      search_went_everywhere(step, step.before[step.at].height.search, junction, neighbor)
    }
  }
}

proof fn cutoffs_stay_real(step: Step, sealed: SpecSet<Junction>) {
  require step.is_valid() and cutoffs_are_real(step.before, sealed)
  claim cutoffs_are_real(step.after, step.seal(sealed))

  stays_sealed(step, sealed)
  prove every junction: Junction {
    if sealed.has(junction) { step.seal(sealed).has(junction) }
  }

  prove every _, link in step.after[step.at].links {
    if link.heard.is_cut_off { sealed.has(step.at) }
  }

  prove if step.after[step.at].height.is_cut_off { step.seal(sealed).has(step.at) }
}
