// Why the recorded walks are the ones that a miner would take.
part of walks

// The walk that ends where it starts, if there's no arrow to follow from here.
spec fn end_at(displays: [Display], closed: Set<Passage>, at: Junction) -> Walk? {
  if at >= displays.size { return none }
  match displays[at] {
    :exit => Walk { ending: :exit(at) }
    :shelter => Walk { ending: :shelter(at) }
    :arrow(to) if closed.has(Passage(at, to)) => Walk { ending: :blocked(at, to) }
    :arrow(_) => none
  }
}

// A known walk either ends at once, or ends as the next junction's does, with one more passage.
spec fn follows_its_sign(
  displays: [Display],
  closed: Set<Passage>,
  known: [Walk?],
  at: Junction,
) -> Bool {
  if at >= known.size or at >= displays.size { return false }
  walk = known[at] else return true
  if end_at(displays, closed, at) is some(end) { return walk == end }
  displays[at] is :arrow(to)
    and to < known.size
    and known[to] is some(next)
    and walk.ending == next.ending
    and walk.passages > 0
    and (walk.ending is :circle or walk.passages == next.passages + 1)
}

spec fn is_traced(displays: [Display], closed: Set<Passage>, known: [Walk?]) -> Bool {
  known.size == displays.size and every at: Junction {
    at >= known.size or follows_its_sign(displays, closed, known, at)
  }
}

// The arrows lead by open passages through each of these junctions once, and then to `end`.
spec fn is_trail(
  displays: [Display],
  closed: Set<Passage>,
  trail: [Junction],
  end: Junction,
) -> Bool {
  every step, junction in trail {
    next = trail.get(step + 1) else end
    junction < displays.size
      and displays[junction] == :arrow(next)
      and not closed.has(Passage(junction, next))
      and every earlier in 0..step { trail[earlier] != junction }
  }
}

proof fn traced_walks_are_real(
  displays: [Display],
  closed: Set<Passage>,
  known: [Walk?],
  from: Junction,
  passages: Int,
) {
  require is_traced(displays, closed, known) and from < known.size and known[from] is not none
  claim gets_out(displays, closed, from, passages)
    == (known[from] is some(walk) and walk.ending is :exit(_) and walk.passages <= passages)
  decreases passages

  if passages > 0 and displays[from] is :arrow(to) and not closed.has(Passage(from, to)) {
    traced_walks_are_real(displays, closed, known, to, passages - 1)
  }
}

proof fn is_judged_fairly(
  mine: Mine,
  closed: Set<Passage>,
  displays: [Display],
  known: [Walk?],
  from: Junction,
  outcome: Outcome,
) {
  require is_traced(displays, closed, known) and from < known.size
  require known[from] == outcome.walk and displays[from] == outcome.display
  require every passages: Int {
    mine.can_leave(closed, from, passages)
      == (outcome.shortest is some(fewest) and fewest <= passages)
  }

  claim outcome.is_right() == is_well_directed(mine, closed, displays, from)

  traced_walks_are_real(displays, closed, known, from, outcome.walk.passages)
  if outcome.shortest is some(fewest) { prove mine.can_leave(closed, from, fewest) }
}
