// Follows one miner from their start to their fate.
import ./heights { Junction }
import ./miners { Step, next_step, read_sign }
import ./recordings { Recording }
import ./studies { Start }

pub type Fate = out | shelter | circling(List<Junction>)

pub data Journey {
  fate: Fate,
  last: Step,           // For a miner who's circling, this is the first step that isn't followed.
  notable: List<Step>,  // all their steps but those that leave a junction
}

pub fn follow(recording: Recording, start: Start) -> Journey {
  var step = read_sign(recording, start.junction, start.time)
  var notable = List<Step>(), departures = Map<Junction, Int>()
  loop {
    if step.action is :leave(_) {
      if departures.get(step.junction) is some(left) and left >= recording.last_change {
        circle = departures.keys().filter(junction => departures[junction] >= left)
        return Journey { fate: :circling(circle.sorted()), last: step, notable }
      }

      departures[step.junction] = step.time
    } else {
      notable.push(step)
    }

    step = next_step(recording, step) else break
  }

  Journey { fate: if step.action is :get_out { :out } else { :shelter }, last: step, notable }
}
