import random
import ./helpers { random_study_with_dead_cables, study_of }
import ./models

test "a sign that turns twice in a tick is recorded as it ends that tick" {
  study = study_of("passage 0 1 2 0\npassage 1 3 0\nexit 0\nclose 0 1 at 4\nclose 1 2 at 4")
  track = Recording(study, 1).tracks[1]
  expect track.at(3) == Showing { display: :arrow(0), since: none, until: 4, bookmark: 0 }
  expect track.at(4) == Showing { display: :arrow(3), since: 4, until: none, bookmark: 2 }
}

test "the last change may be a sign that sees a closure and stays as it is" {
  study = study_of("passage 0 1\nexit 0\nclose 0 1 at 4 noticed after 30 0")
  expect Recording(study, 1).unchanged_from == 34
}

test "a recording has what the signs themselves show at the end of each tick" (seed: u32) {
  var rng = random.new(seed)
  study = random_study_with_dead_cables(edit rng)
  recording = Recording(study, seed)
  ticks = models.displays_by_tick(study, seed)
  expect recording.unchanged_from == ticks.size - 1
  for time, displays in ticks {
    expect recording.tracks.map(track => track.at(time).display) == displays
  }
}

test "a track reads the same wherever the search starts" (times: List<u8>, time: u8) {
  var track = Track { first: :exit }
  for to, tick in times.sorted() { track.turn(tick, :arrow(to)) }
  for bookmark in 0..=times.size + 1 {
    expect track.at(time, bookmark) == track.at(time)
    expect track.at(time, bookmark).bookmark == times.count(tick => tick <= time)
  }
}
