// Follows one miner from their start to their fate.
import ./heights { Junction }
import ./miners { Step, next_step, read_sign }
import ./stretches { Stretches }
import ./studies { Start }

pub type Fate = out | shelter | circling(List<Junction>)

pub data Journey {
  fate: Fate,
  last: Step,           // For a miner who's circling, this is the first step that isn't followed.
  notable: List<Step>,  // all their steps but those that leave a junction
}

pub fn follow(edit stretches: Stretches, start: Start) -> Journey {
  var step = read_sign(stretches.recording, start.junction, start.time), notable = List<Step>()
  var trail = Set<Junction>()  // the junctions that they've left since the last change, in order
  loop {
    if step.action is not :leave(_) {
      notable.push(step)
    } else if stretches.find(step.junction, step.time) is some(stretch) {
      step = read_sign(stretches.recording, stretch.to, step.time + stretch.ticks)
      continue
    } else if trail.has(step.junction) {
      return Journey {
        fate: :circling(circle_from(step.junction, trail.keys())),
        last: step,
        notable,
      }
    } else if step.time >= stretches.recording.last_change {
      trail.add(step.junction)
    }

    step = next_step(stretches.recording, step) else break
  }

  Journey { fate: if step.action is :get_out { :out } else { :shelter }, last: step, notable }
}

// Leaves out the junctions that only led to the circle, and puts the rest in the map's order.
fn circle_from(junction: Junction, trail: [Junction]) -> List<Junction> {
  first = trail.find(junction) else panic("a circle starts on the trail")
  trail[first..].sorted()
}
