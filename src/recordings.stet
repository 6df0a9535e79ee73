// What each sign showed at each tick of a run. Miners only read this, so they can't affect the
// signs.
import ./heights { Junction }
import ./signs { Display }
import ./simulations { Simulation }
import ./studies { Study }

data Turn { time: Int, display: Display }

// One sign's part of a recording.
pub type Track { first: Display, turns: List<Turn> = [] }
  claim every late in 0..@turns.size {
    every early in 0..late { @turns[early].time <= @turns[late].time }
  }

// What the sign shows at the end of this tick.
pub spec fn Track.display(self, time: Int) -> Display {
  opaque

  if @turns.find_last_where(turn => turn.time <= time) is some(at) {
    @turns[at].display
  } else {
    @first
  }
}

// What a sign shows at the end of some tick, and the next tick in which it turns, if there's one.
pub data Showing { display: Display, until: Int? }

pub fn Track.at(self, time: Int) -> Showing {
  claim result.display == @display(time) and not (result.until is some(turn) and turn <= time)
  claim every later: Int {
    if time <= later and not (result.until is some(turn) and turn <= later) {
      @display(later) == result.display
    }
  }

  past = @turns.partition_point(turn => turn.time <= time)
  Showing { display: @turns[..past].last()?.display else @first, until: @turns.get(past)?.time }
}

fn Track.turn(edit self, now: Int, display: Display) {
  require not (@turns.last() is some(latest) and latest.time > now)
  claim every time: Int {
    @display(time) == if time < now { (old self).display(time) } else { display }
  }

  @turns.push(Turn { time: now, display })
}

pub type Recording {
  pub readonly study: read Study,
  pub readonly tracks: List<Track>,
  pub readonly last_change: Int,  // This is 0 if nothing changes.
}

pub spec fn Recording.display(self, junction: Junction, time: Int) -> Display? {
  if junction < @tracks.size { @tracks[junction].display(time) } else { none }
}

pub fn Recording.new(study: Study, seed: Int) -> Recording {
  var simulation = Simulation(study, seed), last_change = 0
  var tracks = simulation.network.signs.map(sign => Track { first: sign.display() })
  while simulation.advance() is some(entry) {
    last_change = entry.time
    if entry.change is :reaction(reaction) and reaction.after != reaction.before {
      tracks[reaction.junction].turn(entry.time, reaction.after)
    }
  }

  Recording { study, tracks, last_change }
}
