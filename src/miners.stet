// The rules by which a miner walks, one step at a time.
import ./heights { Junction }
import ./mines { Passage }
import ./recordings { Recording }

pub type Action = leave(to: Junction) | turn_back(walked: Int) | wait | get_out | shelter

// The junction of a miner who turns back is the one that they return to.
pub data Step { time: Int, junction: Junction, action: Action }

// What a miner does on reading this junction's sign at this time.
pub fn read_sign(recording: Recording, junction: Junction, time: Int) -> Step {
  action: Action = match recording.tracks[junction].at(time).display {
    :exit => :get_out
    :shelter => :shelter
    :arrow(to) => {
      closing = recording.study.closing_time(Passage(junction, to))
      if closing is some(closed) and closed <= time { :wait } else { :leave(to) }
    }
  }

  Step { time, junction, action }
}

// What they do next, which is always in a later tick. It's none once they're out or sheltering.
pub fn next_step(recording: Recording, step: Step) -> Step? {
  match step.action {
    :leave(to) => {
      passage = Passage(step.junction, to)
      arrival = step.time + recording.study.walking_time(passage)
      if recording.study.closing_time(passage) is some(closed) and closed <= arrival {
        Step { ..step, time: closed, action: :turn_back(closed - step.time) }
      } else {
        read_sign(recording, to, arrival)
      }
    }
    :turn_back(walked) => read_sign(recording, step.junction, step.time + walked)
    :wait => end_of_stay(recording, step)
    :get_out | :shelter => none
  }
}

fn end_of_stay(recording: Recording, stay: Step) -> Step {
  var step = stay
  while step.action is :wait {
    turn = recording.tracks[step.junction].at(step.time).until
      else panic("a sign sees each of its closures, and then turns from it")
    step = read_sign(recording, step.junction, turn)
  }

  step
}
