import random
import ./cables { Delay, Faults, Outage }
import ./helpers { mine_of, study_of }
import ./studies { End }

data Run { entries: List<Entry>, displays: List<Display> }

fn Run.raises(self) -> List<(Junction, Reason)> {
  @entries.filter_map(entry => {
    :reaction(reaction) = entry.change else return none
    (reaction.junction, try reaction.reason)
  })
}

// Runs a study to its end, and checks the rules in NOTES.md on the way.
fn run(study: Study, seed: Int = 1) -> Run {
  var simulation = Simulation(study, seed), entries = List<Entry>()
  var noticed = Set<(Junction, Junction)>()
  while simulation.advance() is some(entry) {
    entries.push(entry)
    :reaction(reaction) = entry.change else continue
    if reaction.event is :closed(neighbor) { noticed.add((reaction.junction, neighbor)) }
    match reaction.after {
      :arrow(to) => expect not noticed.has((reaction.junction, to))
      :shelter => expect study.mine.distances(simulation.closed)[reaction.junction] is none
      :exit => expect reaction.reason is none
    }
  }

  expect simulation.network.is_quiet()
  outcomes = simulation.outcomes(study.mine)
  expect outcomes.all(outcome => outcome.is_right())
  finished = Run { entries, displays: outcomes.map(outcome => outcome.display) }

  // Each end of a closure starts one search at most. A sign raises itself at most twice for each
  // search, and once more to shelter.
  searches = finished.raises().count(((_, reason)) => reason == :start_search)
  expect searches <= 2 * study.closures.size
  expect finished.raises().size <= (2 * searches + 1) * study.mine.places.size
  finished
}

test "only the arrows that led to a closure turn around" {
  ring = run(study_of("passage 0 1 2 3 4 5 0\nexit 0\nclose 0 1 at 5"))
  expect ring.raises() == [(1, :start_search), (2, :pass_search)]
  expect ring.displays == [:exit, :arrow(2), :arrow(3), :arrow(4), :arrow(5), :arrow(0)]
}

test "a loop of chambers that's cut off goes to shelter" {
  cut = run(study_of("passage 0 1 2 3 4 2\nexit 0\nclose 1 2 at 5"))
  expect cut.displays == [:exit, :arrow(0), :shelter, :shelter, :shelter]
  expect cut.raises().has((2, :find_cutoff))
}

// Junction 1's search finds a way out through 3, while 4 reflects it. If 2 passed that reflection
// back after losing its passage to 3, then 1 would shelter, although 4 still leads to 3.
test "a closure in the middle of a search raises no false alarm" {
  map = "passage 0 1 2 3 4 2\npassage 3 5 6 7 8\nexit 0 8\n"
  detour = run(study_of("{map}close 0 1 at 0\nclose 2 3 at 3"))
  expect detour.raises()[3..5] == [(4, :reflect_search), (2, :start_search)]
  expect detour.displays[1..5] == [:arrow(2), :arrow(4), :arrow(5), :arrow(3)]
}

test "each end notices a closure after its own lag" {
  late = run(study_of("passage 0 1 2\nexit 0 2\nclose 1 0 at 5 noticed after 30 2"))
  expect late.entries.map(entry => entry.time) == [5, 7, 35]
  expect late.displays == [:exit, :arrow(2), :exit]
}

// A winding tree of drifts with some crosscuts, whose closures overlap with one another's searches.
fn random_study(edit rng: random.Rng) -> Study {
  size = rng.between(2, 24)
  var passages = List<(Junction, Junction)>()
  for at in 1..size { passages.push((at, rng.between(max(at - 3, 0), at - 1))) }
  for _ in 0..rng.below(size) { passages.push((rng.below(size), rng.below(size))) }

  var study = Study { mine: mine_of(size, passages, exits: rng.between(1, 2)) }
  span = rng.between(1, 100)
  for passage in rng.sample(study.mine.passages.keys(), rng.between(1, size / 2)) {
    study.closures[passage] = Closure {
      time: rng.below(span),
      first: End { junction: passage.low, lag: rng.below(10) },
      second: End { junction: passage.high, lag: rng.below(10) },
    }
  }

  study
}

fn random_faults(edit rng: random.Rng, mine: Mine) -> Faults {
  delay = Delay { shortest: 1, longest: rng.between(1, 10) }
  var faults = Faults { loss: rng.below(70), duplication: rng.below(101), delay }
  for passage in rng.sample(mine.passages.keys(), rng.below(4)) {
    start = rng.below(100)
    faults.outages[passage] = [Outage { start, end: start + rng.between(1, 200) }]
  }

  faults
}

test "the rules hold in random mines" (seed: u32) {
  var rng = random.new(seed)
  for _ in 0..20 { _ = run(random_study(edit rng)) }
}

test "the rules hold in random mines, over faulty cables" (seed: u32) {
  var rng = random.new(seed)
  for _ in 0..20 {
    var study = random_study(edit rng)
    study.faults = random_faults(edit rng, study.mine)
    _ = run(study, rng.below(1 << 32))
  }
}

test "the signs catch up when an outage ends" {
  var study = study_of("passage 0 1 2\nexit 0\nclose 0 1 at 5")
  study.faults.outages[Passage(1, 2)] = [Outage { start: 0, end: 1_000_000 }]
  expect run(study).entries.map(entry => entry.time) == [5, 5, 5, 1_000_001, 1_000_002, 1_000_003]
}

test "a message that's on its way when its passage closes is lost" {
  cut = run(study_of("passage 0 1 2\nexit 0\nclose 0 1 at 5\nclose 1 2 at 6 noticed after 9 9"))
  expect cut.raises() == [(1, :start_search), (1, :walled_in), (2, :walled_in)]
}
