// When the signs' holds end, in order of time, and then in the map's order.
import sorted { SortedMap }
import ./heights { Junction }

pub data HoldEnd { time: Int, junction: Junction }

pub type HoldEnds { ends: SortedMap<(Int, Junction), ()> = SortedMap.new() }
  claim @ends.is_valid()

pub spec fn HoldEnds.has(self, junction: Junction, time: Int) -> Bool {
  opaque

  @ends.has((time, junction))
}

pub fn HoldEnds.new() -> HoldEnds {
  claim every junction: Junction {
    every time: Int { not result.has(junction, time) }
  }

  HoldEnds {}
}

// Moves the end of a sign's hold from one time to another, where none stands for having no hold.
pub fn HoldEnds.move(edit self, junction: Junction, from: Int?, to: Int?) {
  claim every other: Junction {
    every time: Int {
      @has(other, time)
        == ((other == junction and time == to)
          or ((old self).has(other, time) and not (other == junction and time == from)))
    }
  }

  if from is some(time) { _ = @ends.remove((time, junction)) }
  if to is some(time) { _ = @ends.put((time, junction), ()) }
}

pub fn HoldEnds.first(self) -> HoldEnd? {
  claim if result is some(end) { @has(end.junction, end.time) }
  claim every junction: Junction {
    every time: Int {
      if @has(junction, time) { result is some(end) and end.time <= time }
    }
  }

  (time, junction) = try @ends.first()?.key
  HoldEnd { time, junction }
}
