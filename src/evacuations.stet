// What becomes of all of a study's miners, and their steps in the timeline's order.
import ./escapes { Escapes }
import ./journeys { Journey }
import ./miners { Step, next_step, read_sign }
import ./recordings { Recording }
import ./stretches { Stretches }
import ./studies { Study }

pub data Miner { name: Text, journey: Journey, soonest: Int? }

pub fn Miner.exit_time(self) -> Int? {
  if @journey.fate is :out { @journey.last.time } else { none }
}

// A step for the timeline, and its miner's position in the study.
pub data Sighting { miner: Size, step: Step }

fn is_earlier(a: Sighting, b: Sighting) -> Bool { (a.step.time, a.miner) < (b.step.time, b.miner) }

pub type Evacuation {
  pub readonly miners: List<Miner> = [],
  upcoming: Heap<Sighting> = Heap(),  // only each miner's next, since there may be billions

  // This is only kept if the timeline shows every step, since a journey has just the notable ones.
  recording: Recording? = none,
}

// A miner can't be followed until the last change is known, so this has a run of its own.
pub fn Evacuation.new(study: Study, seed: Int, shows_every_step: Bool) -> Evacuation {
  if study.miners.is_empty() { return Evacuation {} }

  recording = Recording(study, seed)
  escapes = Escapes(study)
  var stretches = Stretches(recording), miners = List<Miner>(), upcoming = Heap<Sighting>()
  for name, start in study.miners {
    journey = journeys.follow(edit stretches, start)
    first: Step? = if shows_every_step {
      read_sign(recording, start.junction, start.time)
    } else {
      journey.notable.first()
    }

    if first is some(step) {
      upcoming.push(Sighting { miner: miners.size, step }, is_earlier)
    }

    miners.push(Miner { name, journey, soonest: escapes.soonest(start) })
  }

  Evacuation { miners, upcoming, recording: if shows_every_step { recording } else { none } }
}

// Takes the timeline's next sighting, if it comes before this tick or no tick is given.
pub fn Evacuation.next_before(edit self, tick: Int?) -> Sighting? {
  sighting = try @upcoming.peek()
  if tick is some(end) and sighting.step.time >= end { return none }

  @upcoming.pop(is_earlier)
  if @step_after(sighting) is some(step) {
    @upcoming.push(Sighting { ..sighting, step }, is_earlier)
  }

  sighting
}

fn Evacuation.step_after(self, sighting: Sighting) -> Step? {
  journey = @miners[sighting.miner].journey
  recording = @recording else {
    shown = journey.notable.partition_point(step => step.time <= sighting.step.time)
    return try journey.notable.get(shown)
  }

  step = try next_step(recording, sighting.step)
  if journey.fate is :circling(_) and step == journey.last { none } else { step }
}
