import random
import ./helpers { cut_off_drift, random_evacuation, study_of }
import ./models
import ./simulations { Simulation }
import ./recordings { Recording }

fn journey_in(text: Str) -> Journey {
  study = study_of(text)
  recording = Recording(study, 1)
  var stretches = Stretches(recording)
  follow(edit stretches, study.miners["m"])
}

test "a miner turns back even in the tick that they'd arrive, and returns as slowly as they came" {
  map = "passage 0 1 2\nexit 0 2\nwalk 5\nminer m at 1 from 2\n"
  expect journey_in("{map}close 0 1 at 8").notable
    == [Step { time: 7, junction: 0, action: :get_out }]
  expect journey_in("{map}close 0 1 at 7").notable == [
    Step { time: 7, junction: 1, action: :turn_back(5) },
    Step { time: 17, junction: 2, action: :get_out },
  ]
}

test "a stay goes on while the sign turns from one closed passage to another" {
  falls = "close 1 0 at 0 noticed after 5 0\nclose 1 2 at 0 noticed after 1000000000 0"
  expect journey_in("passage 0 1 2\nexit 0 2\nminer m at 1\n{falls}").notable == [
    Step { time: 0, junction: 1, action: :wait },
    Step { time: 1_000_000_000, junction: 1, action: :shelter },
  ]
}

// From tick 2, junctions 1 and 2 point at each other for as long as the cable between them is down.
const circle = "passage 0 1 2 3 4 5\npassage 2 6\nexit 0 5\nclose 0 1 at 2\n"

test "a miner is circling on coming back to a junction that they left in the last change's tick" {
  for (start, found) in [(0, 4), (1, 4), (2, 5)] {
    journey = journey_in("{circle}jam 1 2 from 0\nminer m at 6 from {start}")
    expect journey.fate == :circling([1, 2]) and journey.last.time == found
  }
}

test "a miner leaves a circle as soon as it opens, however long that takes" (jam: studies.Ticks) {
  // Junction 2 turns a tick after the jam ends. The miner is there in every sixth tick.
  end = max(jam, 10)
  journey = journey_in("{circle}jam 1 2 from 0 until {end}\nwalk 1 2 3\nminer m at 2")
  expect journey.notable
    == [Step { time: (end + 1).round_up(6) + 3, junction: 5, action: :get_out }]
}

test "a closure turns back a miner who has been circling for a long time" {
  journey = journey_in("{circle}jam 1 2 from 0\nwalk 7\nclose 1 2 at 700000010\nminer m at 2")
  expect journey.notable == [
    Step { time: 700_000_010, junction: 1, action: :turn_back(3) },
    Step { time: 700_000_013, junction: 1, action: :shelter },
  ]
}

test "a miner isn't circling for good until the last change, even if that's far away" {
  journey = journey_in("{circle}jam 1 2 from 0\npassage 5 7\nclose 5 7 at 1000000000\nminer m at 2")
  expect journey.fate == :circling([1, 2]) and journey.last.time == 1_000_000_002
}

fn expect_modeled_journeys(study: studies.Study, seed: Int) {
  recording = Recording(study, seed)
  ticks = models.displays_by_tick(study, seed)
  expected = study.miners.map((_, start) => models.journey(study, ticks, start).0)

  // Miners share their stretches, but the model follows each alone. These small mines seldom have a
  // stretch that would usually be archived, so this also archives them all, until the archive is
  // full.
  for unshared in [Stretches(recording), Stretches(recording, 4), Stretches(recording, 0)] {
    var stretches = copy unshared
    for miner, start in study.miners.values() {
      expect follow(edit stretches, start) == expected[miner]
    }
  }
}

test "a journey agrees with a model that goes tick by tick" (seed: u32) {
  var rng = random.new(seed)
  for _ in 0..5 { expect_modeled_journeys(random_evacuation(edit rng), seed) }
}

// Random mines seldom have a circle of more than two junctions.
test "a journey agrees with the model on a long circle that keeps moving" (seed: u32) {
  var rng = random.new(seed), text = "passage top next 0\n"
  pillars = rng.between(1, 8)
  for at in 0..pillars {
    text.add("passage {at} left{at} {at + 1} right{at} {at}\n")
    text.add("walk {at} left{at} {rng.between(1, 5)}\n")
    text.add("close {at} left{at} at {rng.between(30, 600)} noticed after {rng.below(9)} 0\n")
    text.add("miner {at} at {at} from {rng.below(100)}\n")
  }

  text.add("passage {pillars} top shaft\nexit shaft\nclose shaft top at 0\n")
  text.add("jam top {pillars} from 0\njam top next from 2{each("", " until 500")}")
  expect_modeled_journeys(study_of(text), seed)
}

test "a journey in a cut-off drift agrees with the model, whoever went before" (seed: u32) {
  var rng = random.new(seed)
  length = rng.between(10, 40)
  delay = rng.between(1, 3)
  var text = cut_off_drift(length, rng.between(1, 9), length * delay)
  text.add("delay {rng.between(1, delay)} to {delay}\nwalk {rng.between(1, 4)}\n")
  for miner in 0..20 {
    text.add("miner {miner} at {rng.between(1, length)} from {rng.below(100)}\n")
  }

  expect_modeled_journeys(study_of(text), seed)
}

test "nobody shelters with a way out, or circles when messages settle" (seed: u32) {
  var rng = random.new(seed)
  for _ in 0..10 {
    study = random_evacuation(edit rng)
    recording = Recording(study, seed)
    var stretches = Stretches(recording)
    var simulation = Simulation(study, seed)
    simulation.finish()
    for _, start in study.miners {
      Journey { fate, last, .. } = follow(edit stretches, start)
      closed = study.closures.keys().filter(passage => study.closures[passage].time <= last.time)
      match fate {
        :out => expect study.mine.places[last.junction].is_exit
        :shelter => expect models.distances(study.mine, Set.of(closed))[last.junction] is none
        :circling(_) => expect not simulation.network.is_quiet()
      }
    }
  }
}
