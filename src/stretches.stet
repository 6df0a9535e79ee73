// Takes a miner past many passages at once, where all that they'd do is follow the arrows.
//
// The junctions are ranked at random. Each remembers the stretch from itself to the next one along
// the arrows that ranks at least as high, which is made up of the stretches of those between. So a
// long walk is only a few stretches, and a sign that turns spoils only a few. The stretch of a
// circle's highest junction is a whole lap.
import random
import ./heights { Junction }
import ./mines { Passage }
import ./recordings { Recording }

// Whoever sets off on this in any tick from `earliest` to `latest` reaches `to` after so many
// ticks.
pub data Stretch { to: Junction, ticks: Int, earliest: Int, latest: Int }

pub type Stretches {
  pub readonly recording: read Recording,
  ranks: List<Int>,
  known: List<Stretch?>,
}

pub fn Stretches.new(recording: Recording) -> Stretches {
  // The ranks affect only the speed, so any seed will do.
  var ranks = List.filled_by(recording.tracks.size, rank => Int(rank)), rng = random.new(0)
  rng.shuffle(edit ranks)
  Stretches { recording, known: List.filled(ranks.size, none), ranks }
}

// A stretch for a miner who reads this sign at this time. There's none if they wouldn't get through
// a passage at once, nor from the last change on, when each junction may show that they're
// circling.
pub fn Stretches.find(edit self, from: Junction, time: Int) -> Stretch? {
  var stretch = try (@recall(from, time) else one_passage(@recording, from, time))
  while @ranks[stretch.to] < @ranks[from] {
    next = @find(stretch.to, time + stretch.ticks) else break
    stretch = stretch.then(next)
  }

  @known[from] = stretch
  if stretch.to == from { stretch.all_laps(time) } else { stretch }
}

fn Stretches.recall(self, from: Junction, time: Int) -> Stretch? {
  stretch = try @known[from]
  if stretch.earliest <= time <= stretch.latest { stretch } else { none }
}

fn one_passage(recording: Recording, from: Junction, time: Int) -> Stretch? {
  showing = recording.tracks[from].at(time)
  :arrow(to) = showing.display else return none
  passage = Passage(from, to)
  ticks = recording.study.walking_time(passage)

  var too_late = recording.last_change
  if showing.until is some(turn) { too_late = min(too_late, turn) }
  if recording.study.closing_time(passage) is some(closed) {
    too_late = min(too_late, closed - ticks)
  }

  if time >= too_late { none } else { Stretch { to, ticks, earliest: time, latest: too_late - 1 } }
}

fn Stretch.then(self, next: Stretch) -> Stretch {
  Stretch {
    to: next.to,
    ticks: @ticks + next.ticks,
    earliest: max(@earliest, next.earliest - @ticks),
    latest: min(@latest, next.latest - @ticks),
  }
}

// Goes around this lap, from this time on, for as long as it can still be started.
fn Stretch.all_laps(self, time: Int) -> Stretch {
  laps = (@latest - time) / @ticks + 1
  Stretch { ..self, ticks: laps * @ticks, earliest: time, latest: time }
}
