// What each sign showed at each tick of a run. Miners only read this, so they can't affect the
// signs.
part proofs/recordings

import ./heights { Junction }
import ./mines { Passage }
import ./networks
import ./signs { Display }
import ./simulations { Simulation }
import ./studies { Study }

data Turn { time: Int, display: Display }

// One sign's part of a recording.
pub type Track { first: Display, turns: List<Turn> = [] }
  claim every late in 0..@turns.size {
    every early in 0..late { @turns[early].time <= @turns[late].time }
  }

// What the sign shows at the end of this tick.
pub spec fn Track.display(self, time: Int) -> Display {
  opaque

  if @turns.find_last_where(turn => turn.time <= time) is some(at) {
    @turns[at].display
  } else {
    @first
  }
}

// A position in a track, which is how many of the sign's turns come before it.
pub type Bookmark = Size

// A miner who comes back to a sign has often missed only a few turns. So this many positions
// are tried from the bookmark on, before the whole track is searched by halves.
const nearby_positions = 4

// What a sign shows at the end of some tick, and the ticks of its last turn and its next, if any.
pub data Showing { display: Display, since: Int?, until: Int?, bookmark: Bookmark }

// Any bookmark gives the same answer, but one from a little earlier gives it soonest.
pub fn Track.at(self, time: Int, old_bookmark: Bookmark = 0) -> Showing {
  claim result.display == @display(time) and not (result.until is some(turn) and turn <= time)
  claim not (result.since is some(turn) and turn > time)
  claim every other: Int {
    if not (result.since is some(turn) and turn > other)
        and not (result.until is some(turn) and turn <= other) {
      @display(other) == result.display
    }
  }

  bookmark = @bookmark_at(time, old_bookmark)
  latest = @turns[..bookmark].last()
  Showing {
    display: latest?.display else @first,
    since: latest?.time,
    until: @turns.get(bookmark)?.time,
    bookmark,
  }
}

fn Track.bookmark_at(self, time: Int, old_bookmark: Bookmark) -> Bookmark {
  claim result <= @turns.size and every at, turn in @turns { (turn.time <= time) == (at < result) }

  if old_bookmark == 0 or (old_bookmark <= @turns.size and @turns[old_bookmark - 1].time <= time) {
    for bookmark in old_bookmark..old_bookmark + nearby_positions {
      if bookmark == @turns.size or @turns[bookmark].time > time { return bookmark }
    }
  }

  @turns.partition_point(turn => turn.time <= time)
}

pub fn Track.turn_count(self) -> Int { @turns.size }

fn Track.turn(edit self, now: Int, display: Display) {
  require not (@turns.last() is some(latest) and latest.time > now)
  claim every time: Int {
    @display(time) == if time < now { (old self).display(time) } else { display }
  }

  @turns.push(Turn { time: now, display })
}

pub type Recording {
  pub readonly study: read Study,
  pub readonly tracks: List<Track>,
  pub readonly unchanged_from: Int,  // the tick of the last change, or else the start of the run
  pub readonly ended: ProofOnly<Simulation>,
}
  claim every junction, track in @tracks { track.is_honest(@study, junction) }

  // From the last change on, the signs are as the run left them.
  claim identical(@ended.study, @study) and @ended.is_played_out()
  claim every passage, _ in @study.closures { @ended.closed.has(passage) }
  claim are_current(@tracks, @ended, @unchanged_from)

// Just the exits show EXIT, arrows follow the map, and only a junction with no way out shows
// SHELTER.
pub spec fn is_honest(display: Display, study: Study, junction: Junction, time: Int) -> Bool {
  place = study.mine.places.get(junction) else return false
  match display {
    :exit => place.is_exit
    :arrow(to) => not place.is_exit and place.neighbors.has(to)
    :shelter => every passages: Int { not study.has_way_out(junction, time, passages) }
  }
}

pub spec fn Recording.is_settled(self) -> Bool { networks.is_acknowledged(@ended.network) }

pub spec fn Recording.display(self, junction: Junction, time: Int) -> Display? {
  if junction < @tracks.size { @tracks[junction].display(time) } else { none }
}

pub fn Recording.new(study: Study, seed: Int) -> Recording {
  require study.closures.all((passage, closure) => closure.passage() == passage)
  claim identical(result.study, study)

  var simulation = Simulation(study, seed)
  var tracks = simulation.network.signs.map(sign => Track { first: sign.display() })
  prove every junction, sign in simulation.network.signs {
    every time: Int { is_honest(sign.display(), study, junction, time) }
  } by {
    signs_are_honest(simulation, junction, time)
  }

  while simulation.advance() is some(entry) {
    invariant identical(simulation.study, study) and simulation.overlooks_nothing()
    invariant are_current(tracks, simulation, simulation.last_change else 0)
    invariant (simulation.last_change else 0) <= simulation.now()
    invariant every junction, track in tracks { track.is_honest(study, junction) }

    if entry.change is :reaction(reaction) and reaction.after != reaction.before {
      prove every time: Int {
        if time >= entry.time and reaction.junction < tracks.size {
          is_honest(reaction.after, study, reaction.junction, time)
        }
      } by {
        signs_are_honest(simulation, reaction.junction, time)
      }

      tracks[reaction.junction].turn(entry.time, reaction.after)
    }
  }

  unchanged_from = simulation.last_change else 0
  Recording { study, tracks, unchanged_from, ended: proof_only(simulation) }
}
