// Follows one miner from their start to their fate.
part proofs/journeys

import ./heights { Junction }
import ./miners { Step, next_step, read_sign }
import ./mines
import ./networks
import ./recordings { Recording }
import ./stretches { Stretches, walks_freely }
import ./studies { Start }

pub type Fate = out | shelter | circling(List<Junction>)

pub data Journey {
  fate: Fate,
  last: Step,           // For a miner who's circling, this is the first step that isn't followed.
  notable: List<Step>,  // all their steps but those that leave a junction
}

// Whether the rules bring a miner to this step, when they're applied one step at a time.
pub spec fn takes(recording: Recording, start: Start, step: Step) -> Bool {
  decreases step.time - start.time

  if step.time <= start.time {
    return step.time == start.time
      and step.junction == start.junction
      and miners.obeys_sign(recording, step)
  }

  any previous: Step {
    previous.time < step.time
      and miners.leads_to(recording, previous, step)
      and takes(recording, start, previous)
  }
}

pub fn follow(edit stretches: Stretches, start: Start) -> Journey {
  spec recording = (old stretches).recording
  claim identical(stretches.recording, recording)

  // Skipping ahead changes neither where they get to, nor when.
  claim takes(recording, start, result.last)
  claim every step in result.notable { takes(recording, start, step) }
  claim miners.obeys_sign(recording, result.last)
  claim (result.fate is :out) == (result.last.action is :get_out)
    and (result.fate is :shelter) == (result.last.action is :shelter)

  // Nobody shelters while they have a way out, and if messages settle, nobody is left circling.
  claim if result.fate is :shelter {
    every passages: Int {
      not recording.study.has_way_out(result.last.junction, result.last.time, passages)
    }
  }

  claim if recording.is_settled() { result.fate is not :circling(_) }

  var step = read_sign(stretches.recording, start.junction, start.time), notable = List<Step>()
  var trail = Set<Junction>()  // the junctions that they've left since the last change, in order
  loop {
    // This is the heart of the proof: it holds after a stretch, just as after a single step.
    invariant takes(recording, start, step)
    invariant miners.obeys_sign(recording, step)
      or (step.action is :turn_back(walked) and walked > 0)
    invariant every junction in trail {
      step.time >= recording.unchanged_from
        and (not recording.is_settled() or is_below(recording, step.junction, junction))
    }

    proof settled_steps_descend(recording, step)
    spec previous = step
    if step.action is not :leave(_) {
      notable.push(step)
    } else if stretches.find(step.junction, step.time) is some(stretch) {
      step = read_sign(stretches.recording, stretch.to, step.time + stretch.ticks)
      proof free_walks_are_taken(recording, start, previous, step)
      continue
    } else if trail.has(step.junction) {
      return Journey {
        fate: :circling(circle_from(step.junction, trail.keys())),
        last: step,
        notable,
      }
    } else if step.time >= stretches.recording.unchanged_from {
      trail.add(step.junction)
    }

    step = next_step(stretches.recording, step) else break
  }

  Journey { fate: if step.action is :get_out { :out } else { :shelter }, last: step, notable }
}

// Leaves out the junctions that only led to the circle, and puts the rest in the map's order.
fn circle_from(junction: Junction, trail: [Junction]) -> List<Junction> {
  first = trail.find(junction) else panic("a circle starts on the trail")
  trail[first..].sorted()
}
