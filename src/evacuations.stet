// What becomes of all of a study's miners.
import ./escapes { Escapes }
import ./journeys { Journey }
import ./recordings { Recording }
import ./studies { Study }

pub data Miner { name: Text, journey: Journey, soonest: Int? }

pub fn Miner.exit_time(self) -> Int? {
  if @journey.fate is :out { @journey.last.time } else { none }
}

pub type Evacuation { pub readonly miners: List<Miner> }

// A miner can't be followed until the last change is known, so this has a run of its own.
pub fn Evacuation.new(study: Study, seed: Int) -> Evacuation {
  recording = Recording(study, seed)
  escapes = Escapes(study)
  var miners = List<Miner>()
  for name, start in study.miners {
    journey = journeys.follow(recording, start)
    miners.push(Miner { name, journey, soonest: escapes.soonest(start) })
  }

  Evacuation { miners }
}
