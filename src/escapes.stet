// The soonest that someone could get out, if they ignored the signs and knew every closure in
// advance.
part proofs/escapes

import ./heights { Junction }
import ./mines { Passage }
import ./studies { Start, Study, Ticks, WalkingTime }

// A passage, as it's seen from one end.
data Way { to: Junction, walking_time: WalkingTime, closing_time: Ticks? }

// Each miner needs a search of their own, so this looks the passages up once for all of them.
pub type Escapes { pub readonly study: read Study, ways: List<List<Way>> }
  claim @ways.size == @study.mine.places.size and every from, place in @study.mine.places {
    @ways[from].size == place.neighbors.size
      and every at, to in place.neighbors { @ways[from][at] == Way(@study, from, to) }
  }

// Whether someone who's here at this time can be at an exit by the deadline, finishing each passage
// before the tick that it closes.
pub spec fn can_be_out(study: Study, from: Junction, time: Int, deadline: Int) -> Bool {
  decreases deadline - time

  if from >= study.mine.places.size or time > deadline { return false }
  study.mine.places[from].is_exit or any to in study.mine.places[from].neighbors {
    later = time + study.walking_time(Passage(from, to))
    not study.is_closed(Passage(from, to), later) and can_be_out(study, to, later, deadline)
  }
}

pub fn Escapes.new(study: Study) -> Escapes {
  claim identical(result.study, study)

  places = study.mine.places
  Escapes {
    study,
    ways: List.filled_by(
      places.size,
      from => places[from].neighbors.map(to => Way(study, from, to)),
    ),
  }
}

fn Way.new(study: Study, from: Junction, to: Junction) -> Way {
  passage = Passage(from, to)
  Way { to, walking_time: study.walking_time(passage), closing_time: study.closing_time(passage) }
}

data Arrival { time: Int, junction: Junction }

fn is_earlier(a: Arrival, b: Arrival) -> Bool { a.time < b.time }

// A closure is for good, so it never helps to reach a junction later, and Dijkstra's search
// applies.
pub fn Escapes.soonest(self, start: Start) -> Int? {
  claim every deadline: Int {
    can_be_out(@study, start.junction, start.time, deadline)
      == (result is some(time) and time <= deadline)
  }

  var reached: List<Int?> = List.filled(@ways.size, none)
  var queue = Heap<Arrival>()
  var found: Int? = none
  reached[start.junction] = start.time
  queue.push(Arrival { time: start.time, junction: start.junction }, is_earlier)
  while queue.pop(is_earlier) is some(arrival) {
    invariant is_heap(queue.items(), is_earlier) and is_reached(reached, start.junction, start.time)
    invariant every junction, soonest in reached {
      if soonest is some(time) {
        is_queued(queue.items(), junction, time) or @is_explored(junction, time, reached)
      }
    }

    invariant every junction, soonest in reached {
      if soonest is some(time) { is_attainable(@study, start, junction, time) }
    }

    if reached[arrival.junction] != arrival.time { continue }
    if @study.mine.places[arrival.junction].is_exit {
      found = arrival.time
      break
    }

    proof far_ends_are_attainable(self, start, arrival.junction, arrival.time)
    spread(@ways[arrival.junction], arrival.time, edit reached, edit queue)
  }

  prove every deadline: Int {
    if not (found is some(time) and time <= deadline) {
      not can_be_out(@study, start.junction, start.time, deadline)
    }
  } by {
    no_sooner_way(self, reached, start.junction, start.time, deadline)
  }

  found
}

// Queues each junction that's reached sooner than before, by taking one of these ways now.
fn spread(ways: [Way], now: Int, edit reached: [Int?], edit queue: Heap<Arrival>) {
  proved require is_heap(queue.items(), is_earlier)
  claim is_heap(queue.items(), is_earlier) and are_taken(ways, now, reached)
  claim every arrival in (old queue).items() { queue.items().has(arrival) }
  claim every junction, soonest in reached {
    soonest == (old reached)[junction]
      or (soonest is some(time)
        and not is_reached(old reached, junction, time)
        and is_queued(queue.items(), junction, time)
        and any way in ways {
          way.to == junction and way.is_passable(now) and time == now + way.walking_time
        })
  }

  for way in ways {
    time = now + way.walking_time
    if way.closing_time is some(closed) and closed <= time { continue }
    if reached[way.to] is some(known) and known <= time { continue }
    reached[way.to] = time
    queue.push(Arrival { time, junction: way.to }, is_earlier)
  }
}
