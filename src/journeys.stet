// Follows one miner from their start to their fate.
import ./heights { Junction }
import ./miners { Step, next_step, read_sign }
import ./mines { Passage }
import ./recordings { Recording }
import ./studies { Start }

pub type Fate = out | shelter | circling(List<Junction>)

pub data Journey {
  fate: Fate,
  last: Step,           // For a miner who's circling, this is the first step that isn't followed.
  notable: List<Step>,  // all their steps but those that leave a junction
}

pub fn follow(recording: Recording, start: Start) -> Journey {
  var step = read_sign(recording, start.junction, start.time)
  var notable = List<Step>(), departures = Map<Junction, Int>()
  loop {
    if step.action is :leave(_) {
      if departures.get(step.junction) is some(left) {
        if left >= recording.last_change {
          circle = departures.keys().filter(junction => departures[junction] >= left)
          return Journey { fate: :circling(circle.sorted()), last: step, notable }
        }

        // Starting afresh means that looking ahead never costs more than the walking did.
        if step.time < recording.last_change {
          step = skip_laps(recording, step, departures.size)
          departures = Map()
        }
      }

      departures[step.junction] = step.time
    } else {
      notable.push(step)
    }

    step = next_step(recording, step) else break
  }

  Journey { fate: if step.action is :get_out { :out } else { :shelter }, last: step, notable }
}

// If this step starts a circle of at most so many passages, returns its last repeat before one of
// the circle's own signs or passages changes, and before the last change. Otherwise returns the
// step.
fn skip_laps(recording: Recording, step: Step, max_passages: Int) -> Step {
  var ahead = step, horizon = recording.last_change
  for _ in 0..max_passages {
    :leave(to) = ahead.action else break
    turn = recording.tracks[ahead.junction].at(ahead.time).until
    closing = recording.study.closing_time(Passage(ahead.junction, to))
    if turn is some(time) { horizon = min(horizon, time) }
    if closing is some(time) { horizon = min(horizon, time) }

    ahead = next_step(recording, ahead) else panic("a miner who leaves has a next step")
    if ahead.time >= horizon { break }
    if ahead.junction == step.junction {
      lap = ahead.time - step.time
      laps = (horizon - 1 - step.time) / lap
      return Step { ..step, time: step.time + laps * lap }
    }
  }

  step
}
