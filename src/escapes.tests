import random
import ./helpers { random_evacuation, study_of }
import ./models

fn soonest_in(lines: Str) -> Int? {
  study = study_of("passage shaft a b vent\nexit shaft vent\nwalk 5\n{lines}")
  Escapes(study).soonest(study.miners["m"])
}

test "the quickest way out may have more passages" {
  expect soonest_in("miner m at a from 2") == 7
  expect soonest_in("miner m at a from 2\nwalk a shaft 11") == 12
  expect soonest_in("miner m at vent from 2") == 2
}

test "a passage has to be finished before the tick that it closes" {
  expect soonest_in("miner m at a\nclose a shaft at 6") == 5
  expect soonest_in("miner m at a\nclose a shaft at 5\nclose b vent at 11") == 10
  expect soonest_in("miner m at a\nclose a shaft at 5\nclose b vent at 10") is none
}

test "the soonest way out agrees with a model that may also wait anywhere" (seed: u32) {
  var rng = random.new(seed)
  for _ in 0..5 {
    study = random_evacuation(edit rng)
    escapes = Escapes(study)
    for _, start in study.miners {
      expect escapes.soonest(start) == models.soonest(study, start)
    }
  }
}
