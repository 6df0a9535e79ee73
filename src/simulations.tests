import random
import sim
import ./cables { Delay, Faults, Traffic }
import ./helpers {
  cut_off_drift, random_evacuation, random_faults, random_hold, random_study, study_of,
  random_study_with_dead_cables,
}
import ./models
import ./outages { Outage }
import ./studies { End, Ticks }

// These two let the model of holds go task by task, since not every task has a line in a timeline.
pub fn next_task(edit simulation: Simulation) -> (Int, Task)? {
  task = try simulation.agenda.next()
  (simulation.agenda.now, task)
}

pub fn perform_task(edit simulation: Simulation, task: Task) -> Change? { simulation.perform(task) }

data Run { entries: List<Entry>, displays: List<Display> }

fn Run.raises(self) -> List<(Junction, Reason)> {
  @entries.filter_map(entry => {
    :reaction(reaction) = entry.change else return none
    (reaction.junction, try reaction.reason)
  })
}

fn Run.turns(self, junction: Junction) -> List<(Int, Display)> {
  @entries.filter_map(entry => {
    :reaction(reaction) = entry.change else return none
    if reaction.junction != junction or reaction.after == reaction.before { return none }
    (entry.time, reaction.after)
  })
}

// Whether a passage that stays open has a cable that stops working for good.
fn has_dead_cable(study: Study) -> Bool {
  study.faults.loss == 100 or study.faults.outages.any((passage, outages) => {
    not study.closures.has(passage) and outages.any(outage => outage.end is none)
  })
}

// Runs a study to its end, and checks the rules in NOTES.md on the way.
fn run(study: Study, seed: Int = 1) -> Run {
  var simulation = Simulation(study, seed), entries = List<Entry>()
  var noticed = Set<(Junction, Junction)>()
  var shown = simulation.network.signs.map(sign => sign.display())
  while simulation.advance() is some(entry) {
    entries.push(entry)
    if entry.change is :closure(closure) { expect entry.time == closure.time }
    :reaction(reaction) = entry.change else continue

    // The timeline leaves out no change of any sign.
    expect reaction.before == shown[reaction.junction]
    shown[reaction.junction] = reaction.after
    expect shown == simulation.network.signs.map(sign => sign.display())

    // Each end sees a closure after its own lag.
    if reaction.event is :closed(neighbor) {
      closure = study.closures[Passage(reaction.junction, neighbor)]
      end = End { junction: reaction.junction, lag: entry.time - closure.time }
      expect end == closure.first or end == closure.second
      noticed.add((reaction.junction, neighbor))
    }

    match reaction.after {
      :arrow(to) => expect not noticed.has((reaction.junction, to))
      :shelter => expect study.mine.distances(simulation.closed)[reaction.junction] is none
      :exit => expect reaction.reason is none
    }
  }

  expect simulation.closed == Set.of(study.closures.keys())
  expect noticed.size == 2 * study.closures.size
  expect simulation.network.is_quiet() or has_dead_cable(study)

  outcomes = simulation.outcomes(study.mine)
  finished = Run { entries, displays: outcomes.map(outcome => outcome.display) }
  if simulation.network.is_quiet() {
    expect outcomes.all(outcome => outcome.is_right())
    expect models.misled(study.mine, simulation.closed, finished.displays) == []
  }

  // Each end of a closure starts one search at most. A sign raises itself at most twice for each
  // search, and once more to shelter.
  searches = finished.raises().count(((_, reason)) => reason == :start_search)
  expect searches <= 2 * study.closures.size
  expect finished.raises().size <= (2 * searches + 1) * study.mine.places.size
  finished
}

test "only the arrows that led to a closure turn around" {
  ring = run(study_of("passage 0 1 2 3 4 5 0\nexit 0\nclose 0 1 at 5"))
  expect ring.raises() == [(1, :start_search), (2, :pass_search)]
  expect ring.displays == [:exit, :arrow(2), :arrow(3), :arrow(4), :arrow(5), :arrow(0)]
}

test "a sign that a closure strands beside a neighbor's search joins it" {
  joined =
    run(study_of("passage 0 1 2 3 4\npassage 2 5\nexit 0 4 5\nclose 0 1 at 1\nclose 2 5 at 9"))
  expect joined.raises() == [(1, :start_search), (2, :pass_search)]
}

test "a sign sees two closures in the same tick one at a time" {
  both = run(study_of("passage 0 1 2 0\nexit 0\nclose 0 1 at 1\nclose 1 2 at 1"))
  expect both.raises() == [(1, :start_search), (1, :walled_in)]
}

test "a sign may turn twice in one tick, the first time toward a passage that has just closed" {
  both = run(study_of("passage 0 1 2 0\npassage 1 3 0\nexit 0\nclose 0 1 at 1\nclose 1 2 at 1"))
  turns = both.entries.filter_map(entry => {
    :reaction(reaction) = entry.change else return none
    if reaction.junction == 1 { (entry.time, reaction.after) } else { none }
  })

  expect turns == [(1, :arrow(2)), (1, :arrow(3))]
}

test "a loop of chambers that's cut off goes to shelter" {
  cut = run(study_of("passage 0 1 2 3 4 2\nexit 0\nclose 1 2 at 5"))
  expect cut.displays == [:exit, :arrow(0), :shelter, :shelter, :shelter]
  expect cut.raises().has((2, :find_cutoff))
}

// Junction 1's search finds a way out through 3, while 4 reflects it. If 2 passed that reflection
// back after losing its passage to 3, then 1 would shelter, although 4 still leads to 3.
test "a closure in the middle of a search raises no false alarm" {
  map = "passage 0 1 2 3 4 2\npassage 3 5 6 7 8\nexit 0 8\n"
  detour = run(study_of("{map}close 0 1 at 0\nclose 2 3 at 3"))
  expect detour.raises()[3..5] == [(4, :reflect_search), (2, :start_search)]
  expect detour.displays[1..5] == [:arrow(2), :arrow(4), :arrow(5), :arrow(3)]
}

test "between equal neighbors, a sign points to the one that the map names first" {
  // That's z, which is neither the first nor the last of the hall's own passages.
  study = study_of("passage z out y\npassage out x hall z\npassage hall y\nexit out")
  expect study.mine.find("z") == 0 and study.mine.find("hall") == 4
  expect run(study).displays[4] == :arrow(0)
}

test "each end notices a closure after its own lag" {
  late = run(study_of("passage 0 1 2\nexit 0 2\nclose 1 0 at 5 noticed after 30 2"))
  expect late.entries.map(entry => entry.time) == [5, 7, 35]
  expect late.displays == [:exit, :arrow(2), :exit]
}

test "a search takes one delay for each passage that it crosses" (
  start: Ticks,
  a: Ticks,
  b: Ticks,
) {
  delay = Delay { shortest: max(min(a, b), 1), longest: max(max(a, b), 1) }
  var study = study_of("passage 0 1 2 3\nexit 0\nclose 0 1 at {start}")
  study.faults = Faults { duplication: each(0, 50, 100), delay }

  // After the closure and its two ends, the search goes out and back, and then the cutoff goes out.
  times = run(study).entries[2..].map(entry => entry.time)
  expect times.size == 7 and times[0] == start
  for at in 1..times.size {
    expect delay.shortest <= times[at] - times[at - 1] <= delay.longest
  }
}

test "the rules hold in random mines" (seed: u32) {
  var rng = random.new(seed)
  for _ in 0..20 { _ = run(random_study(edit rng)) }
}

test "the rules hold in random mines, over faulty cables" (seed: u32) {
  var rng = random.new(seed)
  for _ in 0..20 {
    var study = random_study(edit rng)
    study.faults = random_faults(edit rng, study.mine)
    _ = run(study, rng.below(1 << 32))
  }
}

test "the rules hold in random mines, even when cables are dead for good" (seed: u32) {
  var rng = random.new(seed)
  for _ in 0..20 {
    study = random_study_with_dead_cables(edit rng)
    _ = run(study, rng.below(1 << 32))
  }
}

test "the signs catch up when an outage ends" {
  var study = study_of("passage 0 1 2\nexit 0\nclose 0 1 at 5")
  study.faults.outages[Passage(1, 2)] = [Outage { start: 0, end: 1_000_000 }]
  expect run(study).entries.map(entry => entry.time) == [5, 5, 5, 1_000_001, 1_000_002, 1_000_003]
}

test "a message that's on its way when its passage closes is lost" {
  cut = run(study_of("passage 0 1 2\nexit 0\nclose 0 1 at 5\nclose 1 2 at 6 noticed after 9 9"))
  expect cut.raises() == [(1, :start_search), (1, :walled_in), (2, :walled_in)]
}

test "a repeat that falls due after its cable is cut isn't sent, or counted" {
  // Junction 1 announces at 5, and would repeat that at 8.
  study = study_of("passage 0 1 2\nexit 0\nclose 0 1 at 5\nclose 1 2 at 6 noticed after 9 9")
  var simulation = Simulation(study, 1)
  simulation.finish()
  expect simulation.cables.traffic == Traffic { sent: 1, lost: 1 }
}

// Once its way to 0 closes, junction 1 turns to 2, and learns two ticks later that 5 is lower.
const fork = "passage 0 1 2 3 4\npassage 1 5 6 7\npassage 4 8 7\nexit 0 7\nclose 0 1 at 10\n"

test "a hold ends just on time, however long it is" (hold: Ticks) {
  expect run(study_of("{fork}hold {hold}")).turns(1)
    == [(10, :arrow(2)), (max(10 + hold, 12), :arrow(5))]
}

test "a hold ends after its tick's tasks, and before the next tick's" {
  held = run(study_of("{fork}passage 7 9\npassage 7 10\nclose 7 9 at 15\nclose 7 10 at 16\nhold 5"))
  ended = held.entries.find_where(
    entry => entry.change is :reaction(Reaction { event: :hold_ended, .. })
  ) else panic("junction 1 turns as its hold ends")
  expect held.entries[ended - 1..=ended + 1].map(entry => entry.time) == [15, 15, 16]
}

test "a sign turns from a held passage as soon as it sees it closed" {
  held = run(study_of("{fork}hold 100\nclose 1 2 at 20 noticed after 3 0"))
  expect held.turns(1) == [(10, :arrow(2)), (23, :arrow(5))]
}

test "a sign doesn't hold its arrow into a dead end that points back at it" {
  held = run(study_of("passage 0 1 2 3\npassage 1 4 0\nexit 0\nclose 0 1 at 1\nhold 1000"))
  expect held.turns(2) == [(2, :arrow(3)), (4, :arrow(1))]
}

test "the end of a hold that was cut short doesn't end the next one" {
  // Junction 1 turns to 2, and to 3 when that closes. Then 3 passes on a search, and 7 is lower.
  map = "passage 0 1 2 0\npassage 1 3 4 5 6 0\npassage 1 7 8 0\nexit 0\n"
  held = run(study_of("{map}close 0 1 at 1\nclose 1 2 at 2\nhold 10"))
  expect held.turns(1) == [(1, :arrow(2)), (2, :arrow(3)), (12, :arrow(7))]
}

test "a timeline with holds agrees with a model that goes tick by tick" (seed: u32) {
  var rng = random.new(seed)
  for _ in 0..10 {
    var study = random_evacuation(edit rng)
    study.hold = random_hold(edit rng)
    expect run(study, seed).entries == models.timeline(study, seed)
  }
}

test "nobody is misled whenever messages have settled, though signs are still holding" (seed: u32) {
  var rng = random.new(seed)
  for _ in 0..10 {
    study = Study { ..random_study(edit rng), hold: 1_000_000_000 }
    var simulation = Simulation(study, seed), unseen = 0
    while not simulation.is_over() {
      change = simulation.step()
      if change is some(:closure(_)) { unseen += 2 }
      if change is some(:reaction(reaction)) and reaction.event is :closed(_) { unseen -= 1 }
      if unseen == 0 and simulation.network.is_quiet() {
        displays = simulation.network.signs.map(sign => sign.display())
        expect models.misled(study.mine, simulation.closed, displays) == []
      }
    }
  }
}

// A copy has all that the simulation stores, whichever field that's in.
fn bytes_used(simulation: Simulation) -> Int {
  var copies = List<Simulation>()
  sim.bytes_allocated(() => copies.push(simulation))
}

fn expect_steady_memory(study: Study, seed: Int = 1) {
  var simulation = Simulation(study, seed), changes = 0
  at_start = bytes_used(simulation)
  while simulation.advance() is not none {
    changes += 1
    if changes % 100 == 0 { expect bytes_used(simulation) <= 2 * at_start }
  }
}

test "a run's memory doesn't grow as falls go on in a cut-off drift" {
  expect_steady_memory(study_of("{cut_off_drift(100, 99, 100)}hold {each(0, 1_000_000_000)}"))
}

// Few messages are ever under way in a drift, so whatever else a run stores up will show.
test "a run's memory stays near its study's size, whatever its holds, faults and jams" (seed: u32) {
  var rng = random.new(seed)
  var study = study_of(cut_off_drift(60, 59, rng.between(60, 600)))
  study.hold = rng.below(10.pow(rng.between(0, 9)))
  study.faults = random_faults(edit rng, study.mine)
  study.faults.loss /= 4
  for passage in rng.sample(study.closures.keys(), rng.below(30)) {
    study.faults.outages[passage] = [Outage { start: rng.below(10_000), end: 1_000_000_000 }]
  }

  expect_steady_memory(study, seed)
}
