const drift = Passage(0, 1)

fn with_outages(take outages: List<Outage>) -> Cables {
  Cables(Faults { outages: Map.of_pairs([(drift, outages)]) }, 1)
}

test "a cable with no faults delivers once, in one tick" {
  var cables = Cables(Faults {}, 1)
  expect cables.send(drift, 5) == [6] and cables.receive(drift, 6)
  expect cables.repeat_time(drift, 5) == 8
}

test "messages are lost, duplicated and delayed as often as asked" {
  var cables =
    Cables(Faults { loss: 20, duplication: 50, delay: Delay { shortest: 2, longest: 4 } }, 1)
  var arrivals = List<Int>()
  for _ in 0..10_000 { arrivals.append(cables.send(drift, 0)) }

  traffic = cables.traffic
  expect 1800 < traffic.lost < 2200 and 3800 < traffic.duplicated < 4200
  expect arrivals.size == traffic.sent - traffic.lost + traffic.duplicated
  expect Set.of(arrivals) == Set.of([2, 3, 4])
}

test "a chance of 100% is a certainty" {
  var losing = Cables(Faults { loss: 100 }, 1), doubling = Cables(Faults { duplication: 100 }, 1)
  for _ in 0..1000 {
    expect losing.send(drift, 0) == [] and doubling.send(drift, 0) == [1, 1]
  }
}

test "a repeat comes one tick after the longest round trip" {
  cables = Cables(Faults { delay: Delay { shortest: 2, longest: 4 } }, 1)
  expect cables.repeat_time(drift, 10) == 19
}

test "an outage stops one cable, from its start until its end" {
  var cables = with_outages([Outage { start: 5, end: 8 }])
  time = each(4..=8)
  works = time == 4 or time == 8
  expect cables.send(drift, time).is_empty() != works
  expect cables.receive(drift, time) == works
  expect cables.receive(Passage(1, 2), time)
  expect cables.traffic == Traffic { sent: 1, lost: if works { 0 } else { 2 } }
}

test "a repeat waits out overlapping outages, in whatever order they're given" {
  cables = with_outages([Outage { start: 40, end: 90 }, Outage { start: 0, end: 50 }])
  expect cables.repeat_time(drift, 1) == 90
}

test "nothing is repeated on a cable that will never work" {
  var cables = Cables(Faults {}, 1)
  cables.cut(drift, 3)
  expect not cables.receive(drift, 3) and cables.repeat_time(drift, 3) is none
  expect Cables(Faults { loss: 100 }, 1).repeat_time(drift, 0) is none
}

type Tick = Int where 0 <= it <= 20

test "a cable is down just when one of its outages says so" (
  spans: List<(Tick, Tick?)>,
  cut: Tick?,
) {
  var outages = spans.map(((start, extra)) => Outage { start, end: extra.map(n => start + 1 + n) })
  var cables = with_outages(outages)
  if cut is some(start) {
    cables.cut(drift, start)
    outages.push(Outage { start, end: none })
  }

  var works = List.filled(50, true)
  for outage in outages {
    for time in outage.start..(outage.end else 50) { works[time] = false }
  }

  for now in 0..45 {
    expect cables.is_up(drift, now) == works[now]
    expect cables.repeat_time(drift, now) == works[now + 3..].find(true).map(wait => now + 3 + wait)
  }
}
