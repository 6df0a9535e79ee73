// Why stretches can be joined and repeated.
part of stretches

spec fn Stretch.is_real(self, recording: Recording, from: Junction) -> Bool {
  @ticks > 0 and every time in @earliest..=@latest {
    walks_freely(recording, from, time, @to, time + @ticks)
  }
}

proof fn walks_join(
  recording: Recording,
  from: Junction,
  time: Int,
  via: Junction,
  midway: Int,
  to: Junction,
  arrival: Int,
) {
  require walks_freely(recording, from, time, via, midway)
  require walks_freely(recording, via, midway, to, arrival)
  claim walks_freely(recording, from, time, to, arrival)
  decreases midway - time

  if time < midway and recording.display(from, time) is some(:arrow(next)) {
    later = time + recording.study.walking_time(Passage(from, next))
    walks_join(recording, next, later, via, midway, to, arrival)
  }
}

proof fn stretches_join(
  recording: Recording,
  from: Junction,
  first: Stretch,
  next: Stretch,
  whole: Stretch,
) {
  require first.is_real(recording, from) and next.is_real(recording, first.to)
  require whole.to == next.to and whole.ticks == first.ticks + next.ticks
  require whole.earliest >= max(first.earliest, next.earliest - first.ticks)
  require whole.latest <= min(first.latest, next.latest - first.ticks)
  claim whole.is_real(recording, from)

  prove every time in whole.earliest..=whole.latest {
    walks_freely(recording, from, time, whole.to, time + whole.ticks)
  } by {
    walks_join(recording, from, time, first.to, time + first.ticks, whole.to, time + whole.ticks)
  }
}

proof fn laps_repeat(recording: Recording, lap: Stretch, time: Int, laps: Int) {
  require lap.is_real(recording, lap.to) and laps >= 0
  require lap.earliest <= time and time + (laps - 1) * lap.ticks <= lap.latest
  claim walks_freely(recording, lap.to, time, lap.to, time + laps * lap.ticks)
  decreases laps

  if laps > 0 {
    laps_repeat(recording, lap, time + lap.ticks, laps - 1)
    walks_join(recording, lap.to, time, lap.to, time + lap.ticks, lap.to, time + laps * lap.ticks)
  }
}
