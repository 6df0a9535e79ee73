// Takes a miner past many passages at once, where all that they'd do is follow the arrows.
//
// The junctions are ranked at random. Each remembers the stretch from itself to the next one along
// the arrows that ranks at least as high, which is made up of the stretches of those between. So a
// long walk is only a few stretches, and a sign that turns spoils only a few. The stretch of a
// circle's highest junction is a whole lap.
//
// Miners are followed one at a time, so a junction's latest stretch is seldom for the time at which
// the next miner comes. Those that were hard to work out are therefore kept, whatever their times.
part proofs/stretches

import random
import sorted { SortedMap }
import ./heights { Junction }
import ./mines { Passage }
import ./recordings { Bookmark, Recording }

// Whoever sets off on this in any tick from `earliest` to `latest` reaches `to` after so many
// ticks.
pub data Stretch { to: Junction, ticks: Int, earliest: Int, latest: Int }

pub type Stretches {
  pub readonly recording: read Recording,
  ranks: List<Int>,
  known: List<Stretch?>,
  bookmarks: List<Bookmark>,            // where each sign's track was last read
  kept: List<SortedMap<Int, Stretch>>,  // for each junction, by `latest`
  kept_count: Int = 0,
  room: Int,           // the most that are kept at once
  effort: Int = 0,     // counts searches for a stretch, but not those that a kept one stands for
  worth_keeping: Int,  // the effort at which one is kept
}
  claim every from, remembered in @known {
    if remembered is some(stretch) { stretch.is_real(@recording, from) }
  }

  claim every from, by_time in @kept {
    by_time.is_valid()
      and every entry in by_time.entries() { entry.value.is_real(@recording, from) }
  }

// Whether someone who follows the arrows from this time is at `to` at `arrival`, having neither
// waited nor turned back, and having left each junction before the last change.
pub spec fn walks_freely(
  recording: Recording,
  from: Junction,
  time: Int,
  to: Junction,
  arrival: Int,
) -> Bool {
  decreases arrival - time

  if time >= arrival { return time == arrival and from == to }
  some(:arrow(next)) = recording.display(from, time) else return false
  later = time + recording.study.walking_time(Passage(from, next))
  time < recording.last_change
    and not recording.study.is_closed(Passage(from, next), later)
    and walks_freely(recording, next, later, to, arrival)
}

pub fn Stretches.new(recording: Recording, worth_keeping: Int = 32) -> Stretches {
  // The ranks affect only the speed, so any seed will do.
  var ranks = List.filled_by(recording.tracks.size, rank => Int(rank)), rng = random.new(0)
  rng.shuffle(edit ranks)
  Stretches {
    recording,
    known: List.filled(ranks.size, none),
    bookmarks: List.filled(ranks.size, 0),
    kept: List.filled_by(ranks.size, _ => SortedMap.new()),
    room: recording.tracks.sum(track => 1 + track.turn_count()),
    worth_keeping,
    ranks,
  }
}

// A stretch for a miner who reads this sign at this time. There's none if they wouldn't get through
// a passage at once, nor from the last change on, when each junction may show that they're
// circling.
pub fn Stretches.find(edit self, from: Junction, time: Int) -> Stretch? {
  claim identical(@recording, old @recording)
  claim if result is some(found) {
    found.ticks > 0 and walks_freely(@recording, from, time, found.to, time + found.ticks)
  }

  claim if result is some(found) {
    found.earliest <= time <= found.latest and found.is_real(@recording, from)
  }

  @effort += 1
  effort_before = @effort
  var stretch =
    try (@recall(from, time) else one_passage(@recording, from, time, edit @bookmarks[from]))
  while @ranks[stretch.to] < @ranks[from] {
    invariant stretch.earliest <= time <= stretch.latest and stretch.is_real(@recording, from)

    next = @find(stretch.to, time + stretch.ticks) else break
    spec first = stretch
    stretch = stretch.then(next)
    proof stretches_join(@recording, from, first, next, stretch)
  }

  @known[from] = stretch
  if @effort - effort_before >= @worth_keeping {
    @keep(from, stretch)
    @effort = effort_before
  }

  if stretch.to != from { return stretch }

  // It's a lap, which they go around for as long as it can still be started.
  laps = (stretch.latest - time) / stretch.ticks + 1
  proof laps_repeat(@recording, stretch, time, laps)
  Stretch { to: from, ticks: laps * stretch.ticks, earliest: time, latest: time }
}

fn Stretches.recall(self, from: Junction, time: Int) -> Stretch? {
  if @known[from] is some(stretch) and stretch.covers(time) { return stretch }
  if @kept[from].is_empty() { return none }
  var later = @kept[from].iter().at_least(time)
  entry = try later.next()
  if entry.value.covers(time) { entry.value } else { none }
}

fn Stretches.keep(edit self, from: Junction, stretch: Stretch) {
  proved require stretch.is_real(@recording, from)

  // Miners who never fall into step would otherwise fill memory with stretches that nobody reuses.
  if @kept_count >= @room {
    for edit by_time in @kept { by_time.clear() }
    @kept_count = 0
  }

  _ = @kept[from].put(stretch.latest, stretch)
  @kept_count += 1
}

fn Stretch.covers(self, time: Int) -> Bool { @earliest <= time <= @latest }

fn one_passage(
  recording: Recording,
  from: Junction,
  time: Int,
  edit bookmark: Bookmark,
) -> Stretch? {
  claim if result is some(found) {
    found.earliest <= time <= found.latest and found.is_real(recording, from)
  }

  showing = recording.tracks[from].at(time, bookmark)
  bookmark = showing.bookmark
  :arrow(to) = showing.display else return none
  passage = Passage(from, to)
  ticks = recording.study.walking_time(passage)

  var too_late = recording.last_change
  if showing.until is some(turn) { too_late = min(too_late, turn) }
  if recording.study.closing_time(passage) is some(closed) {
    too_late = min(too_late, closed - ticks)
  }

  if time >= too_late { return none }

  // It reaches back to the sign's last turn, or else to tick 0, so that it also serves miners who
  // come earlier. Nobody comes before tick 0, but the claim is about any time, hence the `min`.
  Stretch { to, ticks, earliest: showing.since else min(time, 0), latest: too_late - 1 }
}

fn Stretch.then(self, next: Stretch) -> Stretch {
  Stretch {
    to: next.to,
    ticks: @ticks + next.ticks,
    earliest: max(@earliest, next.earliest - @ticks),
    latest: min(@latest, next.latest - @ticks),
  }
}
