// The times at which one cable carries nothing.

// A cable carries nothing in either direction from `start` until just before `end`, if there's one.
pub data Outage { start: Int, end: Int? }

pub spec fn Outage.covers(self, time: Int) -> Bool {
  @start <= time and not (@end is some(end) and end <= time)
}

pub spec fn is_down(outages: [Outage], time: Int) -> Bool {
  any outage in outages { outage.covers(time) }
}

// Whether one that never ends has started by this time.
pub spec fn is_dead_by(outages: [Outage], time: Int) -> Bool {
  any outage in outages { outage.start <= time and outage.end is none }
}

// Whether they're in order, and the cable works for a while between each one and the next.
pub spec fn are_apart(outages: [Outage]) -> Bool {
  every later in 0..outages.size {
    every earlier in 0..later {
      outages[earlier].start <= outages[later].start
        and outages[earlier].end is some(end)
        and end < outages[later].start
    }
  }
}

// Puts them in order, and joins those that overlap or touch.
pub fn merged(outages: [Outage]) -> List<Outage> {
  claim are_apart(result)
  claim every time: Int { is_down(result, time) == is_down(outages, time) }
  claim every time: Int { not is_dead_by(outages, time) or is_dead_by(result, time) }
  claim is_dead_by(result, Int.max_value()) == is_dead_by(outages, Int.max_value())

  in_order = outages.sorted_by(outage => outage.start)
  var joined = List<Outage>()
  for at, outage in in_order {
    invariant every done in joined {
      every next in in_order[at..] { done.start <= next.start }
    }

    invariant every time: Int { is_down(joined, time) == is_down(in_order[..at], time) }
    invariant every time: Int {
      not is_dead_by(in_order[..at], time) or is_dead_by(joined, time)
    }

    append(edit joined, outage)
  }

  joined
}

fn append(edit outages: List<Outage>, next: Outage) {
  proved require are_apart(outages) and every outage in outages { outage.start <= next.start }
  claim are_apart(outages) and every outage in outages { outage.start <= next.start }
  claim every time: Int {
    is_down(outages, time) == (is_down(old outages, time) or next.covers(time))
  }

  claim every time: Int {
    not (is_dead_by(old outages, time) or is_dead_by([next], time)) or is_dead_by(outages, time)
  }

  claim is_dead_by(outages, Int.max_value())
    == (is_dead_by(old outages, Int.max_value()) or next.end is none)

  last = outages.last() else return outages.push(next)
  end = last.end else return
  if end < next.start { return outages.push(next) }
  outages[outages.size - 1].end = next.end.map(next_end => max(end, next_end))
}

// The one that the cable is in at this time, if it's in any.
pub fn covering(outages: [Outage], time: Int) -> Outage? {
  proved require are_apart(outages)
  claim if result is some(outage) {
    outages.has(outage) and outage.covers(time)
  } else {
    not is_down(outages, time)
  }

  started = outages.partition_point(outage => outage.start <= time)
  latest = try outages[..started].last()
  if latest.end is some(end) and end <= time { none } else { latest }
}
