// Why a journey is the one that the rules give, one step at a time.
part of journeys

proof fn free_walks_are_taken(recording: Recording, start: Start, step: Step, end: Step) {
  require takes(recording, start, step) and miners.obeys_sign(recording, step)
  require walks_freely(recording, step.junction, step.time, end.junction, end.time)
  require miners.obeys_sign(recording, end)
  claim takes(recording, start, end)
  decreases end.time - step.time

  if step.time < end.time and step.action is :leave(junction) {
    time = step.time + recording.study.walking_time(mines.Passage(step.junction, junction))
    if time < end.time and recording.display(junction, time) is some(:arrow(to)) {
      next = Step { time, junction, action: :leave(to) }
      prove miners.leads_to(recording, step, next)
      free_walks_are_taken(recording, start, next, end)
    }
  }
}

spec fn is_below(recording: Recording, low: Junction, high: Junction) -> Bool {
  signs = recording.ended.network.signs
  low < signs.size and high < signs.size and signs[low].height < signs[high].height
}

// Once messages settle, each arrow leads to a lower sign, by a passage that never closes.
proof fn settled_steps_descend(recording: Recording, step: Step) {
  claim if recording.is_settled()
      and step.time >= recording.unchanged_from
      and miners.obeys_sign(recording, step)
      and step.action is :leave(to) {
    is_below(recording, to, step.junction)
      and not recording.study.closures.has(mines.Passage(step.junction, to))
  }

  if recording.is_settled()
      and step.time >= recording.unchanged_from
      and miners.obeys_sign(recording, step)
      and step.action is :leave(to) {
    prove recording.ended.network.signs[step.junction].display() == :arrow(to)
    prove networks.is_open(recording.ended.network, step.junction, to)
  }
}
