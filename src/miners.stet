// The rules by which a miner walks, one step at a time.
import ./heights { Junction }
import ./mines { Passage }
import ./recordings { Recording }

pub type Action = leave(to: Junction) | turn_back(walked: Int) | wait | get_out | shelter

// The junction of a miner who turns back is the one that they return to.
pub data Step { time: Int, junction: Junction, action: Action }

// Whether this sign points into a closed passage at this time.
pub spec fn is_blocked(recording: Recording, junction: Junction, time: Int) -> Bool {
  recording.display(junction, time) is some(:arrow(to))
    and recording.study.is_closed(Passage(junction, to), time)
}

// A miner leaves a junction only by the arrow that it then shows, and never into a closed passage.
pub spec fn obeys_sign(recording: Recording, step: Step) -> Bool {
  shown = recording.display(step.junction, step.time)
  match step.action {
    :leave(to) =>
      shown == :arrow(to) and not recording.study.is_closed(Passage(step.junction, to), step.time)
    :turn_back(_) => false
    :wait => is_blocked(recording, step.junction, step.time)
    :get_out => shown == :exit
    :shelter => shown == :shelter
  }
}

// Whether `next` is the step that comes after this one. Nobody gets through a closed passage.
pub spec fn leads_to(recording: Recording, step: Step, next: Step) -> Bool {
  stays = next.junction == step.junction
  step.time < next.time and match step.action {
    :leave(to) => {
      passage = Passage(step.junction, to)
      arrival = step.time + recording.study.walking_time(passage)
      if recording.study.is_closed(passage, arrival) {
        stays
          and next.time == recording.study.closures[passage].time
          and next.action is :turn_back(walked)
          and walked == next.time - step.time
      } else {
        next.junction == to and next.time == arrival and obeys_sign(recording, next)
      }
    }
    :turn_back(walked) => stays and next.time == step.time + walked and obeys_sign(recording, next)
    :wait => stays
      and obeys_sign(recording, next)
      and next.action is not :wait
      and every time in step.time..next.time { is_blocked(recording, step.junction, time) }
    :get_out | :shelter => false
  }
}

// What a miner does on reading this junction's sign at this time.
pub fn read_sign(recording: Recording, junction: Junction, time: Int) -> Step {
  claim result.junction == junction and result.time == time and obeys_sign(recording, result)

  action: Action = match recording.tracks[junction].at(time).display {
    :exit => :get_out
    :shelter => :shelter
    :arrow(to) => {
      closing = recording.study.closing_time(Passage(junction, to))
      if closing is some(closed) and closed <= time { :wait } else { :leave(to) }
    }
  }

  Step { time, junction, action }
}

// What they do next, which is always in a later tick. It's none once they're out or sheltering.
pub fn next_step(recording: Recording, step: Step) -> Step? {
  claim (result is none) == (step.action is :get_out | :shelter)
  claim if result is some(next)
      and (obeys_sign(recording, step) or (step.action is :turn_back(walked) and walked > 0)) {
    leads_to(recording, step, next)
  }

  match step.action {
    :leave(to) => {
      passage = Passage(step.junction, to)
      arrival = step.time + recording.study.walking_time(passage)
      if recording.study.closing_time(passage) is some(closed) and closed <= arrival {
        Step { ..step, time: closed, action: :turn_back(closed - step.time) }
      } else {
        read_sign(recording, to, arrival)
      }
    }
    :turn_back(walked) => read_sign(recording, step.junction, step.time + walked)
    :wait => end_of_stay(recording, step)
    :get_out | :shelter => none
  }
}

fn end_of_stay(recording: Recording, stay: Step) -> Step {
  proved require stay.action is :wait
  claim if obeys_sign(recording, stay) { leads_to(recording, stay, result) }

  var step = stay
  while step.action is :wait {
    invariant step.junction == stay.junction and (step == stay or step.time > stay.time)
    invariant if obeys_sign(recording, stay) {
      obeys_sign(recording, step)
        and every time in stay.time..step.time { is_blocked(recording, stay.junction, time) }
    }

    turn = recording.tracks[step.junction].at(step.time).until
      else panic("a sign sees each of its closures, and then turns from it")
    step = read_sign(recording, step.junction, turn)
  }

  step
}
