// What each sign showed at each tick of a run. Miners only read this, so they can't affect the
// signs.
import ./signs { Display }
import ./simulations { Simulation }
import ./studies { Study }

data Turn { time: Int, display: Display }

// One sign's part of a recording.
pub type Track { first: Display, turns: List<Turn> = [] }

// What a sign shows at the end of some tick, and the next tick in which it turns, if there's one.
pub data Showing { display: Display, until: Int? }

pub fn Track.at(self, time: Int) -> Showing {
  past = @turns.partition_point(turn => turn.time <= time)
  Showing { display: @turns[..past].last()?.display else @first, until: @turns.get(past)?.time }
}

pub type Recording {
  pub readonly study: read Study,
  pub readonly tracks: List<Track>,
  pub readonly last_change: Int,  // This is 0 if nothing changes.
}

pub fn Recording.new(study: Study, seed: Int) -> Recording {
  var simulation = Simulation(study, seed), last_change = 0
  var tracks = simulation.network.signs.map(sign => Track { first: sign.display() })
  while simulation.advance() is some(entry) {
    last_change = entry.time
    if entry.change is :reaction(reaction) and reaction.after != reaction.before {
      tracks[reaction.junction].turns.push(Turn { time: entry.time, display: reaction.after })
    }
  }

  Recording { study, tracks, last_change }
}
