// The cables between neighboring signs, and the ways in which they fail.
import random
import ./mines { Passage }

pub type Percent = Int where 0 <= it <= 100

// A cable carries nothing in either direction from `start` until just before `end`, if there's one.
pub data Outage { start: Int, end: Int? }

fn Outage.covers(self, time: Int) -> Bool {
  end = @end else return @start <= time
  @start <= time < end
}

pub data Delay { shortest: Int, longest: Int } where 1 <= shortest <= longest

pub data Faults {
  loss: Percent = 0,
  duplication: Percent = 0,
  delay: Delay = Delay { shortest: 1, longest: 1 },
  outages: Map<Passage, List<Outage>> = Map(),
}

// Whether this cable is jammed or cut at this time.
pub spec fn Faults.is_down(self, passage: Passage, time: Int) -> Bool {
  @outages.get(passage) is some(outages) and any outage in outages {
    outage.start <= time and not (outage.end is some(end) and end <= time)
  }
}

// Whether this cable has stopped working for good by this time.
pub spec fn Faults.is_dead_by(self, passage: Passage, time: Int) -> Bool {
  @outages.get(passage) is some(outages)
    and any outage in outages { outage.start <= time and outage.end is none }
}

// Whether there's a time after which this cable never carries anything again.
pub spec fn Faults.kills(self, passage: Passage) -> Bool {
  @loss == 100 or @is_dead_by(passage, Int.max_value())
}

pub data Traffic { sent: Int = 0, lost: Int = 0, duplicated: Int = 0 }

pub type Cables {
  pub readonly traffic: Traffic = Traffic {},
  pub readonly faults: Faults,
  rng: random.Rng,
}

pub fn Cables.new(take faults: Faults, seed: Int) -> Cables {
  Cables { faults, rng: random.new(seed) }
}

pub fn Cables.cut(edit self, passage: Passage, now: Int) {
  claim @faults.loss == old @faults.loss
  claim every other: Passage {
    every time: Int {
      @faults.is_dead_by(other, time)
        == ((old @faults).is_dead_by(other, time) or (other == passage and now <= time))
    }
  }

  @faults.outages.get_or_insert(passage, []).push(Outage { start: now, end: none })
}

pub fn Cables.is_up(self, passage: Passage, now: Int) -> Bool {
  claim result == not @faults.is_down(passage, now)

  @outage_at(passage, now) is none
}

// Sends a message, and returns when each copy of it will reach the far end.
pub fn Cables.send(edit self, passage: Passage, now: Int) -> List<Int> {
  claim every time in result {
    now + @faults.delay.shortest <= time <= now + @faults.delay.longest
  }

  @traffic.sent += 1
  if not @is_up(passage, now) or @happens(@faults.loss) {
    @traffic.lost += 1
    return []
  }

  if not @happens(@faults.duplication) { return [now + @delay()] }
  @traffic.duplicated += 1
  [now + @delay(), now + @delay()]
}

// Returns whether a message that reaches the far end now is received.
pub fn Cables.receive(edit self, passage: Passage, now: Int) -> Bool {
  claim if @faults.is_dead_by(passage, now) { not result }

  if @is_up(passage, now) { return true }
  @traffic.lost += 1
  false
}

// When to repeat an announcement that's sent now, unless it's acknowledged: after the longest round
// trip. Repeats that an outage would swallow are skipped, so it's none if the cable is dead for
// good.
pub fn Cables.repeat_time(self, passage: Passage, now: Int) -> Int? {
  claim if result is some(time) { time > now } else { @faults.kills(passage) }

  if @faults.loss == 100 { return none }
  var time = now + 2 * @faults.delay.longest + 1
  while @outage_at(passage, time) is some(outage) { time = try outage.end }
  time
}

fn Cables.outage_at(self, passage: Passage, time: Int) -> Outage? {
  outages = try @faults.outages.get(passage)
  try outages.first_where(outage => outage.covers(time))
}

fn Cables.happens(edit self, chance: Percent) -> Bool { @rng.below(100) < chance }

fn Cables.delay(edit self) -> Int { @rng.between(@faults.delay.shortest, @faults.delay.longest) }
