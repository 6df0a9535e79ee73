import random
import ./cables { Delay, Faults }
import ./heights { Junction }
import ./mines { Mine, Passage }
import ./outages { Outage }
import ./statements
import ./studies { Closure, End, Start, Study, Ticks }

// Builds a mine whose junctions are named by their numbers, and whose first few are its exits.
// Generated passages may repeat, or lead back to their own junction, and those are left out.
pub fn mine_of(junctions: Size, passages: [(Junction, Junction)], exits: Size = 1) -> Mine {
  var mine = Mine()
  for junction in 0..junctions { _ = mine.find_or_add("{junction}") }
  for junction in 0..exits { mine.mark_exit(junction) }
  for (a, b) in passages {
    if a != b and not mine.passages.has(Passage(a, b)) { mine.connect(a, b) }
  }

  mine
}

pub fn names(junctions: [Junction]) -> Text { junctions.map(junction => "{junction}").join(", ") }

pub fn study_of(text: Str) -> Study {
  var study = Study {}
  statements.add_lines(edit study, text)
  study
}

// The study that these lines give, or why they're refused.
pub fn reading(text: [u8]) -> (Study?, Text) {
  var study = Study {}
  statements.add_lines(edit study, text) catch e { return (none, "line {e.number}: {e.message}") }
  (study, "accepted")
}

// Why this is refused, as the third line of a study, or else "accepted".
pub fn refusal(line: [u8]) -> Text {
  (study, message) = reading(concat(["passage a b c\nclose b c at 1\n", line]))
  expect study is not none or message.starts_with("line 3: ")
  message.trim_prefix("line 3: ")
}

pub const every_statement = """
  passage a b c # map
  exit a
  close a b at 10 noticed after 1 2
  lose 10%
  duplicate 10
  delay 1 to 3
  jam b c from 1 until 9
  miner m at c from 3
  walk 2
  walk b c 4
  hold 5
  """

// Writes out a study whose junctions are named by their numbers.
pub fn text_of(study: Study) -> Text {
  faults = study.faults
  var text = "lose {faults.loss}\nduplicate {faults.duplication}\n"
  text.add("delay {faults.delay.shortest} to {faults.delay.longest}\n")
  for passage in study.mine.passages { text.add("passage {passage.low} {passage.high}\n") }
  for place in study.mine.places {
    if place.is_exit { text.add("exit {place.name}\n") }
  }

  for _, closure in study.closures {
    text.add("close {closure.first.junction} {closure.second.junction} at {closure.time}")
    text.add(" noticed after {closure.first.lag} {closure.second.lag}\n")
  }

  for passage, outages in faults.outages {
    for outage in outages {
      until = outage.end.map(end => " until {end}") else ""
      text.add("jam {passage.low} {passage.high} from {outage.start}{until}\n")
    }
  }

  for name, start in study.miners {
    text.add("miner {name} at {start.junction} from {start.time}\n")
  }

  for passage, time in study.own_walking_times {
    text.add("walk {passage.high} {passage.low} {time}\n")
  }

  text + "walk {study.usual_walking_time}\nhold {study.hold}\n"
}

// A drift loses its only exit. Its side rooms then fall in one by one, and each starts a new
// search.
pub fn cut_off_drift(length: Int, rooms: Int, interval: Int) -> Text {
  var text = ""
  for at in 0..length { text.add("passage {at} {at + 1}\n") }
  for at in 1..=rooms {
    text.add("passage {at} r{at}\nclose {at} r{at} at {at * interval}\n")
  }

  "{text}exit 0\nclose 0 1 at 0\n"
}

// A winding tree of drifts with some crosscuts, whose closures overlap with one another's searches.
// In half of these studies, the signs hold their arrows.
pub fn random_study(edit rng: random.Rng) -> Study {
  size = rng.between(2, 24)
  var passages = List<(Junction, Junction)>()
  for at in 1..size { passages.push((at, rng.between(max(at - 3, 0), at - 1))) }
  for _ in 0..rng.below(size) { passages.push((rng.below(size), rng.below(size))) }

  var study = Study { mine: mine_of(size, passages, exits: rng.between(1, 2)) }
  span = rng.between(1, 100)
  for passage in rng.sample(study.mine.passages.keys(), rng.between(1, size / 2)) {
    study.closures[passage] = Closure {
      time: rng.below(span),
      first: End { junction: passage.low, lag: rng.below(10) },
      second: End { junction: passage.high, lag: rng.below(10) },
    }
  }

  if rng.below(2) == 0 { study.hold = random_hold(edit rng) }
  study
}

// Most of these end while messages are still on their way, and some long afterward.
pub fn random_hold(edit rng: random.Rng) -> Ticks { rng.between(1, 1 << rng.below(8)) }

pub fn random_faults(edit rng: random.Rng, mine: Mine) -> Faults {
  delay = Delay { shortest: 1, longest: rng.between(1, 10) }
  var faults = Faults { loss: rng.below(70), duplication: rng.below(101), delay }
  for passage in rng.sample(mine.passages.keys(), rng.below(4)) {
    start = rng.below(100)
    faults.outages[passage] = [Outage { start, end: start + rng.between(1, 200) }]
  }

  faults
}

// Some of this study's cables stop working for good, and now and then all of them do.
pub fn random_study_with_dead_cables(edit rng: random.Rng) -> Study {
  var study = random_study(edit rng)
  study.faults = random_faults(edit rng, study.mine)
  if rng.below(10) == 0 { study.faults.loss = 100 }
  for passage in rng.sample(study.mine.passages.keys(), rng.between(1, 3)) {
    study.faults.outages.get_or_insert(passage, [])
      .push(Outage { start: rng.below(100), end: none })
  }

  study
}

// Miners set off while the signs are turning, and in half of these studies some cables are dead.
pub fn random_evacuation(edit rng: random.Rng) -> Study {
  var study = random_study_with_dead_cables(edit rng)
  if rng.below(2) == 0 { study.faults = random_faults(edit rng, study.mine) }

  study.usual_walking_time = rng.between(1, 4)
  for passage in rng.sample(study.mine.passages.keys(), rng.below(10)) {
    study.own_walking_times[passage] = rng.between(1, 20)
  }

  for number in reverse 0..rng.between(1, 8) {
    junction = rng.below(study.mine.places.size)
    study.miners["m{number}"] = Start { junction, time: rng.below(rng.between(1, 100)) }
  }

  study
}
