// The soonest that someone could get out, if they ignored the signs and knew every closure in
// advance.
import ./heights { Junction }
import ./mines { Passage }
import ./studies { Start, Study, Ticks, WalkingTime }

// A passage, as it's seen from one end.
data Way { to: Junction, walking_time: WalkingTime, closing_time: Ticks? }

// Each miner needs a search of their own, so this looks the passages up once for all of them.
pub type Escapes { pub readonly study: read Study, ways: List<List<Way>> }

pub fn Escapes.new(study: Study) -> Escapes {
  places = study.mine.places
  Escapes {
    study,
    ways: List.filled_by(
      places.size,
      from => places[from].neighbors.map(to => Way(study, from, to)),
    ),
  }
}

fn Way.new(study: Study, from: Junction, to: Junction) -> Way {
  passage = Passage(from, to)
  Way { to, walking_time: study.walking_time(passage), closing_time: study.closing_time(passage) }
}

data Arrival { time: Int, junction: Junction }

fn is_earlier(a: Arrival, b: Arrival) -> Bool { a.time < b.time }

// A closure is for good, so it never helps to reach a junction later, and Dijkstra's search
// applies.
pub fn Escapes.soonest(self, start: Start) -> Int? {
  var reached: List<Int?> = List.filled(@ways.size, none), queue = Heap<Arrival>()
  reached[start.junction] = start.time
  queue.push(Arrival { time: start.time, junction: start.junction }, is_earlier)
  while queue.pop(is_earlier) is some(arrival) {
    if reached[arrival.junction] != arrival.time { continue }
    if @study.mine.places[arrival.junction].is_exit { return arrival.time }
    spread(@ways[arrival.junction], arrival.time, edit reached, edit queue)
  }

  none
}

// Queues each junction that's reached sooner than before, by taking one of these ways now.
fn spread(ways: [Way], now: Int, edit reached: [Int?], edit queue: Heap<Arrival>) {
  for way in ways {
    time = now + way.walking_time
    if way.closing_time is some(closed) and closed <= time { continue }
    if reached[way.to] is some(known) and known <= time { continue }
    reached[way.to] = time
    queue.push(Arrival { time, junction: way.to }, is_earlier)
  }
}
