// Why the search finds the soonest way out.
part of escapes

spec fn Way.is_passable(self, now: Int) -> Bool {
  not (@closing_time is some(closed) and closed <= now + @walking_time)
}

spec fn is_reached(reached: [Int?], junction: Junction, time: Int) -> Bool {
  junction < reached.size and reached[junction] is some(known) and known <= time
}

spec fn is_queued(queue: [Arrival], junction: Junction, time: Int) -> Bool {
  any arrival in queue { arrival.junction == junction and arrival.time == time }
}

// Whether taking one of these ways now gets nowhere sooner.
spec fn are_taken(ways: [Way], now: Int, reached: [Int?]) -> Bool {
  every way in ways {
    not way.is_passable(now) or is_reached(reached, way.to, now + way.walking_time)
  }
}

spec fn Escapes.is_explored(self, junction: Junction, time: Int, reached: [Int?]) -> Bool {
  junction < @ways.size
    and not @study.mine.places[junction].is_exit
    and are_taken(@ways[junction], time, reached)
}

// Nobody is out by the deadline, if all that's reached by then has been explored in vain.
proof fn no_sooner_way(
  escapes: Escapes,
  reached: [Int?],
  from: Junction,
  time: Int,
  deadline: Int,
) {
  require every junction, soonest in reached {
    if soonest is some(known) and known <= deadline {
      escapes.is_explored(junction, known, reached)
    }
  }

  require is_reached(reached, from, time)
  claim not can_be_out(escapes.study, from, time, deadline)
  decreases deadline - time

  if time <= deadline {
    prove every at, to in escapes.study.mine.places[from].neighbors {
      way = escapes.ways[from][at]
      not way.is_passable(time)
        or not can_be_out(escapes.study, to, time + way.walking_time, deadline)
    } by {
      taken = escapes.ways[from][at]
      if taken.is_passable(time) {
        no_sooner_way(escapes, reached, to, time + taken.walking_time, deadline)
      }
    }
  }
}

// Whether someone with this start can do as well as someone who's at this junction at this time.
spec fn is_attainable(study: Study, start: Start, junction: Junction, time: Int) -> Bool {
  every deadline: Int {
    if can_be_out(study, junction, time, deadline) {
      can_be_out(study, start.junction, start.time, deadline)
    }
  }
}

proof fn far_ends_are_attainable(escapes: Escapes, start: Start, from: Junction, now: Int) {
  require from < escapes.ways.size and is_attainable(escapes.study, start, from, now)
  claim every way in escapes.ways[from] {
    if way.is_passable(now) {
      is_attainable(escapes.study, start, way.to, now + way.walking_time)
    }
  }
}
