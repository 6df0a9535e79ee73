// A study is a tunnel map, what goes wrong in it and who has to get out.
import ./cables { Faults }
import ./heights { Junction }
import ./mines { Mine, Passage }

// This leaves a run room to add up billions of the longest times without overflow.
pub const max_ticks = 1_000_000_000

pub type Ticks = Int where 0 <= it <= max_ticks
pub type WalkingTime = Ticks where it >= 1

// One end of a closed passage, and how long its sign takes to notice.
pub data End { junction: Junction, lag: Ticks = 0 }
pub data Closure { time: Ticks, first: End, second: End }

pub fn Closure.passage(self) -> Passage { Passage(@first.junction, @second.junction) }

// Where and when a miner sets off.
pub data Start { junction: Junction, time: Ticks }

pub data Study {
  mine: Mine = Mine(),
  closures: Map<Passage, Closure> = Map(),
  faults: Faults = Faults {},
  miners: Map<Text, Start> = Map(),
  usual_walking_time: WalkingTime = 1,
  own_walking_times: Map<Passage, WalkingTime> = Map(),
  hold: Ticks = 0,  // how long a sign keeps a new arrow
}

pub fn Study.walking_time(self, passage: Passage) -> WalkingTime {
  @own_walking_times.get(passage) else @usual_walking_time
}

pub fn Study.closing_time(self, passage: Passage) -> Ticks? { @closures.get(passage)?.time }

pub spec fn Study.is_closed(self, passage: Passage, time: Int) -> Bool {
  @closures.get(passage) is some(closure) and closure.time <= time
}

// Whether at most so many passages lead from here to an exit, all of them open at this time.
pub spec fn Study.has_way_out(self, from: Junction, time: Int, passages: Int) -> Bool {
  decreases passages

  if from >= @mine.places.size or passages < 0 { return false }
  @mine.places[from].is_exit
    or (passages > 0 and any to in @mine.places[from].neighbors {
      not @is_closed(Passage(from, to), time) and @has_way_out(to, time, passages - 1)
    })
}

pub spec fn Study.closes(self, passage: Passage) -> Bool {
  any _, closure in @closures { closure.passage() == passage }
}

// Whether some passage stays open while its cable stops working for good.
pub spec fn Study.leaves_a_cable_dead(self) -> Bool {
  any passage: Passage { @faults.kills(passage) and not @closes(passage) }
}
