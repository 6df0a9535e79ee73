// The cables between neighboring signs, and the ways in which they fail.
import random
import ./mines { Passage }
import ./outages { Outage, are_apart, covering, merged }

pub type Percent = Int where 0 <= it <= 100

pub data Delay { shortest: Int, longest: Int } where 1 <= shortest <= longest

pub data Faults {
  loss: Percent = 0,
  duplication: Percent = 0,
  delay: Delay = Delay { shortest: 1, longest: 1 },
  outages: Map<Passage, List<Outage>> = Map(),
}

// Whether this cable is jammed or cut at this time.
pub spec fn Faults.is_down(self, passage: Passage, time: Int) -> Bool {
  @outages.get(passage) is some(spans) and outages.is_down(spans, time)
}

// Whether this cable has stopped working for good by this time.
pub spec fn Faults.is_dead_by(self, passage: Passage, time: Int) -> Bool {
  @outages.get(passage) is some(spans) and outages.is_dead_by(spans, time)
}

// Whether there's a time after which this cable never carries anything again.
pub spec fn Faults.kills(self, passage: Passage) -> Bool {
  @loss == 100 or @is_dead_by(passage, Int.max_value())
}

pub data Traffic { sent: Int = 0, lost: Int = 0, duplicated: Int = 0 }

pub type Cables {
  pub readonly traffic: Traffic = Traffic {},
  pub readonly faults: Faults,
  rng: random.Rng,
}
  // This lets a cable's outages be searched by halves, however many it has.
  claim every _, spans in @faults.outages { are_apart(spans) }

pub fn Cables.new(faults: Faults, seed: Int) -> Cables {
  claim every passage: Passage { result.faults.kills(passage) == faults.kills(passage) }
  claim every passage: Passage {
    every time: Int {
      result.faults.is_down(passage, time) == faults.is_down(passage, time)
    }
  }

  var by_passage = Map<Passage, List<Outage>>()
  for passage, spans in faults.outages { by_passage[passage] = merged(spans) }

  Cables { faults: Faults { ..faults, outages: by_passage }, rng: random.new(seed) }
}

pub fn Cables.cut(edit self, passage: Passage, now: Int) {
  claim @faults.is_dead_by(passage, now)
  claim every other: Passage {
    @faults.kills(other) == (other == passage or (old @faults).kills(other))
  }

  claim every other: Passage {
    every time: Int {
      @faults.is_down(other, time)
          == ((old @faults).is_down(other, time) or (other == passage and now <= time))
        and (@faults.is_dead_by(other, time) or not (old @faults).is_dead_by(other, time))
    }
  }

  edit spans = @faults.outages.get_or_insert(passage, [])
  spans.push(Outage { start: now, end: none })
  spans = merged(spans)
}

pub fn Cables.is_up(self, passage: Passage, now: Int) -> Bool {
  claim result == not @faults.is_down(passage, now)

  @outage_at(passage, now) is none
}

// Sends a message, and returns when each copy of it will reach the far end.
pub fn Cables.send(edit self, passage: Passage, now: Int) -> List<Int> {
  claim every time in result {
    now + @faults.delay.shortest <= time <= now + @faults.delay.longest
  }

  // Only a fault loses or duplicates it, and a certain fault always does.
  claim if @faults.is_down(passage, now) or @faults.loss == 100 {
    result.is_empty()
  } else {
    @faults.loss > 0 or not result.is_empty()
  }

  claim result.size <= if @faults.duplication == 0 { 1 } else { 2 }
  claim @faults.duplication < 100 or result.size != 1

  claim @traffic.sent == old @traffic.sent + 1
    and @traffic.lost == old @traffic.lost + Int(result.is_empty())
    and @traffic.duplicated == old @traffic.duplicated + Int(result.size == 2)

  @traffic.sent += 1
  if not @is_up(passage, now) or @happens(@faults.loss) {
    @traffic.lost += 1
    return []
  }

  if not @happens(@faults.duplication) { return [now + @delay()] }
  @traffic.duplicated += 1
  [now + @delay(), now + @delay()]
}

// Returns whether a message that reaches the far end now is received.
pub fn Cables.receive(edit self, passage: Passage, now: Int) -> Bool {
  claim result == not @faults.is_down(passage, now)
  claim @traffic.lost == old @traffic.lost + Int(not result)

  if @is_up(passage, now) { return true }
  @traffic.lost += 1
  false
}

// When to repeat an announcement that's sent now, unless it's acknowledged: after the longest round
// trip. Repeats that an outage would swallow are skipped, so it's none if the cable is dead for
// good.
pub fn Cables.repeat_time(self, passage: Passage, now: Int) -> Int? {
  claim if result is some(time) {
    time > now and not @faults.is_down(passage, time)
  } else {
    @faults.kills(passage)
  }

  if @faults.loss == 100 { return none }
  due = now + 2 * @faults.delay.longest + 1
  outage = @outage_at(passage, due) else return due
  outage.end
}

fn Cables.outage_at(self, passage: Passage, time: Int) -> Outage? {
  covering(try @faults.outages.get(passage), time)
}

fn Cables.happens(edit self, chance: Percent) -> Bool { @rng.below(100) < chance }

fn Cables.delay(edit self) -> Int { @rng.between(@faults.delay.shortest, @faults.delay.longest) }
