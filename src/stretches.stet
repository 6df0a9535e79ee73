// Takes a miner past many passages at once, where all that they'd do is follow the arrows.
//
// The junctions are ranked at random. Each remembers the stretch from itself to the next one along
// the arrows that ranks at least as high, which is made up of the stretches of those between. So a
// long walk is only a few stretches, and a sign that turns spoils only a few. The stretch of a
// circle's highest junction is a whole lap.
//
// Miners are followed one at a time, so a junction's latest stretch is seldom for the time at which
// the next miner comes. Those that were hard to work out therefore go in an archive, which has
// stretches for any time.
part proofs/stretches

import random
import sorted { SortedMap }
import ./heights { Junction }
import ./mines { Passage }
import ./recordings { Bookmark, Recording }

// Whoever sets off on this in any tick from `earliest` to `latest` reaches `to` after so many
// ticks.
pub data Stretch { to: Junction, ticks: Int, earliest: Int, latest: Int }

// Archiving a stretch only pays if it took many searches, and someone comes to reuse it. This many
// is a compromise, which affects no answer. In a cut-off drift, 4 made a fifth more work of miners
// who are out of step, and 256 made two fifths more of those who are in step.
const usual_archiving_effort = 32

pub type Stretches {
  pub readonly recording: read Recording,
  ranks: List<Int>,
  bookmarks: List<Bookmark>,   // where each sign's track was last read
  last_found: List<Stretch?>,  // one for each junction
  archive: Archive,
  effort: Int = 0,  // counts searches for a stretch, but not those that an archived one stands for
  archiving_effort: Int,  // A stretch is archived if it took this much.
}
  claim every from, remembered in @last_found {
    if remembered is some(stretch) { stretch.is_real(@recording, from) }
  }

  claim every from, by_time in @archive.by_junction {
    by_time.is_valid()
      and every entry in by_time.entries() { entry.value.is_real(@recording, from) }
  }

// Any number of stretches from each junction, by their `latest`, up to a capacity for them all.
type Archive { by_junction: List<SortedMap<Int, Stretch>>, count: Int = 0, capacity: Int }

// Whether someone who follows the arrows from this time is at `to` at `arrival`, having neither
// waited nor turned back, and having left each junction before the last change.
pub spec fn walks_freely(
  recording: Recording,
  from: Junction,
  time: Int,
  to: Junction,
  arrival: Int,
) -> Bool {
  decreases arrival - time

  if time >= arrival { return time == arrival and from == to }
  some(:arrow(next)) = recording.display(from, time) else return false
  later = time + recording.study.walking_time(Passage(from, next))
  time < recording.unchanged_from
    and not recording.study.is_closed(Passage(from, next), later)
    and walks_freely(recording, next, later, to, arrival)
}

pub fn Stretches.new(
  recording: Recording,
  archiving_effort: Int = usual_archiving_effort,
) -> Stretches {
  // The ranks affect only the speed, so any seed will do.
  var ranks = List.filled_by(recording.tracks.size, rank => Int(rank)), rng = random.new(0)
  rng.shuffle(edit ranks)
  Stretches {
    recording,
    bookmarks: List.filled(ranks.size, 0),
    last_found: List.filled(ranks.size, none),
    archive: Archive(recording),
    archiving_effort,
    ranks,
  }
}

// A stretch for a miner who reads this sign at this time. There's none if they wouldn't get through
// a passage at once, nor from the last change on, when each junction may show that they're
// circling.
pub fn Stretches.find(edit self, from: Junction, time: Int) -> Stretch? {
  claim identical(@recording, old @recording)
  claim if result is some(found) {
    found.ticks > 0 and walks_freely(@recording, from, time, found.to, time + found.ticks)
  }

  claim if result is some(found) {
    found.earliest <= time <= found.latest and found.is_real(@recording, from)
  }

  stretch = try @search(from, time)
  if stretch.to != from { return stretch }

  // It's a lap, which they go around for as long as it can still be started.
  laps = (stretch.latest - time) / stretch.ticks + 1
  proof laps_repeat(@recording, stretch, time, laps)
  Stretch { to: from, ticks: laps * stretch.ticks, earliest: time, latest: time }
}

// Works out a junction's own stretch, from as much of it as is remembered. This and its parts are
// inlined, since the calls made about 6% more work of miners who are out of step.
inline fn Stretches.search(edit self, from: Junction, time: Int) -> Stretch? {
  claim identical(@recording, old @recording)
  claim if result is some(found) { found.covers(time) and found.is_real(@recording, from) }

  @effort += 1
  effort_before = @effort
  first = try (@recall(from, time) else one_passage(@recording, from, time, edit @bookmarks[from]))
  stretch = @extend(from, time, first)
  @remember(from, stretch, effort_before)
  stretch
}

// Joins on the stretches that follow, as far as a junction that ranks at least as high as `from`.
inline fn Stretches.extend(edit self, from: Junction, time: Int, first: Stretch) -> Stretch {
  proved require first.covers(time) and first.is_real(@recording, from)
  claim identical(@recording, old @recording)
  claim result.covers(time) and result.is_real(@recording, from)

  var stretch = first
  while @ranks[stretch.to] < @ranks[from] {
    next = @find(stretch.to, time + stretch.ticks) else break
    spec so_far = stretch
    stretch = stretch.then(next)
    proof stretches_join(@recording, from, so_far, next, stretch)
  }

  stretch
}

fn Stretches.recall(self, from: Junction, time: Int) -> Stretch? {
  if @last_found[from] is some(stretch) and stretch.covers(time) { return stretch }
  @archive.find(from, time)
}

inline fn Stretches.remember(edit self, from: Junction, stretch: Stretch, effort_before: Int) {
  proved require stretch.is_real(@recording, from)

  @last_found[from] = stretch
  if @effort - effort_before >= @archiving_effort {
    @archive.add(from, stretch)

    // That work needn't be done again, so it's no reason to archive a stretch that includes this.
    @effort = effort_before
  }
}

// It has a place for each junction and each turn, so that its memory is in step with the
// recording's.
fn Archive.new(recording: Recording) -> Archive {
  Archive {
    by_junction: List.filled_by(recording.tracks.size, _ => SortedMap.new()),
    capacity: recording.tracks.sum(track => 1 + track.turn_count()),
  }
}

inline fn Archive.find(self, from: Junction, time: Int) -> Stretch? {
  if @by_junction[from].is_empty() { return none }
  var later = @by_junction[from].iter().at_least(time)
  entry = try later.next()
  if entry.value.covers(time) { entry.value } else { none }
}

fn Archive.add(edit self, from: Junction, stretch: Stretch) {
  // Miners who never fall into step would otherwise fill memory with stretches that nobody reuses.
  if @count >= @capacity {
    for edit by_time in @by_junction { by_time.clear() }
    @count = 0
  }

  _ = @by_junction[from].put(stretch.latest, stretch)
  @count += 1
}

fn Stretch.covers(self, time: Int) -> Bool { @earliest <= time <= @latest }

fn one_passage(
  recording: Recording,
  from: Junction,
  time: Int,
  edit bookmark: Bookmark,
) -> Stretch? {
  claim if result is some(found) {
    found.earliest <= time <= found.latest and found.is_real(recording, from)
  }

  showing = recording.tracks[from].at(time, bookmark)
  bookmark = showing.bookmark
  :arrow(to) = showing.display else return none
  passage = Passage(from, to)
  ticks = recording.study.walking_time(passage)

  var too_late = recording.unchanged_from
  if showing.until is some(turn) { too_late = min(too_late, turn) }
  if recording.study.closing_time(passage) is some(closed) {
    too_late = min(too_late, closed - ticks)
  }

  if time >= too_late { return none }

  // It reaches back to the sign's last turn, or else to tick 0, so that it also serves miners who
  // come earlier. Nobody comes before tick 0, but the claim is about any time, hence the `min`.
  Stretch { to, ticks, earliest: showing.since else min(time, 0), latest: too_late - 1 }
}

fn Stretch.then(self, next: Stretch) -> Stretch {
  Stretch {
    to: next.to,
    ticks: @ticks + next.ticks,
    earliest: max(@earliest, next.earliest - @ticks),
    latest: min(@latest, next.latest - @ticks),
  }
}
