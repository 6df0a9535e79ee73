// Plays out a study in simulated time: closes its passages, and carries the signs' messages.
part runs, proofs/simulations, proofs/runs

import ./agendas { Agenda, Task }
import ./cables { Cables }
import ./heights { Height, Junction, Reason }
import ./hold_ends { HoldEnds }
import ./mines { Mine, Passage }
import ./networks { Network }
import ./signs { Display, Event }
import ./studies { Closure, Study, Ticks }
import ./walks { Outcome }

// How a sign responded to one event.
pub data Reaction {
  junction: Junction,
  event: Event,
  reason: Reason?,
  height: Height,
  before: Display,
  after: Display,
}

pub type Change = closure(Closure) | reaction(Reaction)
pub data Entry { time: Int, change: Change }

pub type Simulation {
  pub readonly network: Network,
  pub readonly closed: Set<Passage> = Set(),
  pub readonly cables: Cables,
  pub readonly last_change: Int? = none,  // the time of the latest entry
  agenda: Agenda = Agenda(),
  hold: Ticks,
  hold_ends: HoldEnds = HoldEnds(),
  pub readonly study: ProofOnly<Study>,
}
  claim @network.covers(@study.mine) and @hold == @study.hold

  // Only the study's passages close, and their cables go with them.
  claim every passage in @closed {
    @study.closes(passage) and @cables.faults.is_dead_by(passage, @agenda.now)
  }

  // None closes early.
  claim every passage in @closed {
    any _, closure in @study.closures {
      closure.passage() == passage and closure.time <= @agenda.now
    }
  }

  claim every passage: Passage {
    @cables.faults.kills(passage) == (@closed.has(passage) or @study.faults.kills(passage))
  }

  // Until then, a cable is down just when the study jams it.
  claim every passage: Passage {
    every time: Int {
      @closed.has(passage)
        or @cables.faults.is_down(passage, time) == @study.faults.is_down(passage, time)
    }
  }

  // The cables lose, duplicate and delay messages at the study's own rates.
  claim @cables.faults.loss == @study.faults.loss
    and @cables.faults.duplication == @study.faults.duplication
    and @cables.faults.delay == @study.faults.delay

  // With no hold, no sign ever holds its arrow.
  claim @study.hold > 0 or every sign in @network.signs { sign.hold is none }

  // The holds that have yet to end are just those that the signs have, and none is overdue.
  claim every junction: Junction {
    every time: Int {
      @hold_ends.has(junction, time) == @network.holds_until(junction, time)
        and (time >= @agenda.now or not @hold_ends.has(junction, time))
    }
  }

  // No sign sees a closure that hasn't happened.
  claim every near: Junction {
    every far: Junction {
      if @network.knows_closed(near, far) { @closed.has(Passage(near, far)) }
    }
  }

  claim every task: Task {
    if @agenda.has(task) { is_genuine(task, @study, @closed, @network) }
  }

  claim every time: Int {
    every task: Task {
      if @agenda.due(time, task) > 0 { is_on_time(task, time, @study) }
    }
  }

  // Whatever makes a task necessary also puts it on the agenda.
  claim every method {
    identical(@study, old @study) and overlooks_no_more(old self, self)
  }

pub fn Simulation.new(study: Study, seed: Int) -> Simulation {
  claim identical(result.study, study) and result.overlooks_nothing()
  claim result.last_change is none

  var simulation = Simulation {
    network: Network(study.mine),
    cables: Cables(study.faults, seed),
    hold: study.hold,
    study: proof_only(study),
  }

  for _, closure in study.closures { simulation.agenda.schedule(closure.time, :close(closure)) }
  simulation
}

// Runs up to the next change that's worth showing. Returns none when there's nothing left to do.
pub fn Simulation.advance(edit self) -> Entry? {
  proved require @overlooks_nothing()
  claim @overlooks_nothing()
  claim if result is none { @is_played_out() }

  // No change of a sign is left out, or given the wrong time.
  claim tells_all(
    if result is some(entry) { reaction_in(entry.change) } else { none },
    old @network,
    @network,
  )
  claim if result is some(entry) { entry.time == @now() and entry.time >= (old self).now() }
  claim @last_change == (result?.time else old @last_change)

  // Tasks come off the agenda and are performed only by steps, one at a time.
  claim before Simulation.perform(_, due) { last Agenda.next returned some(due) }
  claim Agenda.next.calls.size == Simulation.step.calls.size

  while not @is_over() {
    invariant tells_all(none, old @network, @network) and @now() >= (old self).now()

    change = @step() else continue
    @last_change = @agenda.now
    return Entry { time: @agenda.now, change }
  }

  proof ends_played_out(self)
  none
}

// Runs to the end, for a caller who has no use for the timeline.
pub fn Simulation.finish(edit self) {
  proved require @overlooks_nothing()
  claim @is_played_out()

  while @advance() is not none {}
}

fn Simulation.is_over(self) -> Bool { @agenda.is_empty() and @hold_ends.first() is none }

// Does the next task, or ends the next hold. A hold ends after all of its tick's tasks.
inline fn Simulation.step(edit self) -> Change? {
  claim tells_all(reaction_in(result), old @network, @network) and @now() >= (old self).now()

  // The task that comes off the agenda is performed, once.
  claim Agenda.next.calls.size == 1
  claim before Simulation.perform(_, due) { last Agenda.next returned some(due) }
  claim Simulation.perform.calls.size == Int(Agenda.next returned some(_))

  end = @hold_ends.first()
  if @agenda.next(deadline: end?.time) is some(task) { return @perform(task) }
  :reaction(try @end_hold(try end?.junction))
}

// Where the signs would now lead someone at each junction.
pub fn Simulation.outcomes(self, mine: Mine) -> List<Outcome> {
  proved require identical(mine, @study.mine)

  // Every junction is judged, by what its sign shows now and the passages that have really closed.
  spec shown = result.map(outcome => outcome.display)
  claim result.size == mine.places.size and @shows(shown)
  claim every junction, outcome in result {
    outcome.is_right() == walks.is_well_directed(mine, @closed, shown, junction)
      and outcome.has_shortest(mine, @closed, junction)
  }

  // Once messages settle, nobody is misled.
  claim if @is_played_out() and networks.is_acknowledged(@network) {
    every outcome in result { outcome.is_right() }
  }

  displays = @network.signs.map(sign => sign.display())
  prove every junction, _ in displays {
    if @is_played_out() and networks.is_acknowledged(@network) {
      walks.is_well_directed(mine, @closed, displays, junction)
    }
  } by {
    settled_signs_direct_everyone(self, displays, junction)
  }

  walks.outcomes(mine, @closed, displays)
}

fn Simulation.perform(edit self, task: Task) -> Change? {
  proved require is_genuine(task, @study, @closed, @network)
  proved require is_on_time(task, @agenda.now, @study)
  claim not @overlooks(task)
  claim tells_all(reaction_in(result), old @network, @network)

  // A passage closes when that's due, and in no other way. It never reopens.
  claim every passage: Passage {
    @closed.has(passage)
      == ((old @closed).has(passage) or (task is :close(closure) and closure.passage() == passage))
  }

  // A sign sees a closure when its own notice is due, and in no other way.
  claim every near: Junction {
    every far: Junction {
      @network.knows_closed(near, far)
        == ((old @network).knows_closed(near, far) or task == :notice_closure(near, far))
    }
  }

  // No repeat goes into a cable that's jammed or cut, so none is counted either.
  claim if task is :repeat(height, to)
      and @cables.faults.is_down(Passage(height.junction, to), @agenda.now) {
    @cables.traffic == old @cables.traffic
  }

  // A message that's due is handed to its sign, once, unless its cable is down.
  claim if task is :deliver(from, to, message) {
    if @cables.faults.is_down(Passage(from, to), @agenda.now) {
      Network.handle never called
    } else {
      Network.handle.calls.size == 1 and Network.handle(junction: to, event: message) called
    }
  }

  match task {
    :close(closure) => {
      @close(closure)
      :closure(closure)
    }
    :notice_closure(junction, neighbor) => :reaction(try @react(junction, :closed(neighbor)))
    :deliver(from, to, event) => :reaction(try @deliver(from, to, event))
    :repeat(height, to) => {
      // A newer height has repeats of its own.
      if @network.signs[height.junction].height != height { return none }

      // The cable may have been cut since this was scheduled.
      if @cables.is_up(Passage(height.junction, to), @agenda.now) {
        @announce(height.junction, to)
      } else {
        @schedule_repeat(height, to)
      }

      none
    }
  }
}

fn Simulation.end_hold(edit self, junction: Junction) -> Reaction? {
  // A hold ends in its last tick, and one that was cut short doesn't end at all.
  proved require @network.holds_until(junction, @agenda.now)
  claim tells_all(result, old @network, @network)

  // It raises no sign and sends no message.
  claim identical(@cables, old @cables)
  claim every at, sign in @network.signs { sign.height == (old @network).signs[at].height }

  // No passage closes, and no sign sees a closure.
  claim identical(@closed, old @closed)
  claim every near: Junction {
    every far: Junction {
      @network.knows_closed(near, far) == (old @network).knows_closed(near, far)
    }
  }

  @react(junction, :hold_ended)
}

fn Simulation.close(edit self, closure: Closure) {
  proved require is_on_time(:close(closure), @agenda.now, @study)
  claim every passage: Passage {
    @closed.has(passage) == ((old @closed).has(passage) or passage == closure.passage())
  }

  @closed.add(closure.passage())
  @cables.cut(closure.passage(), @agenda.now)
  for (near, far) in [(closure.first, closure.second), (closure.second, closure.first)] {
    @agenda.schedule(@agenda.now + near.lag, :notice_closure(near.junction, far.junction))
  }
}

fn Simulation.deliver(edit self, from: Junction, to: Junction, event: Event) -> Reaction? {
  proved require @network.could_send(from, to, event)
  claim tells_all(result, old @network, @network)
  claim if @cables.faults.is_down(Passage(from, to), @agenda.now) {
    Network.handle never called
  } else {
    Network.handle.calls.size == 1 and Network.handle(junction: to, event: event) called
  }

  claim every near: Junction {
    every far: Junction {
      @network.knows_closed(near, far) == (old @network).knows_closed(near, far)
    }
  }

  if not @cables.receive(Passage(from, to), @agenda.now) { return none }
  @react(to, event)
}

fn Simulation.react(edit self, junction: Junction, event: Event) -> Reaction? {
  proved require @network.is_possible(junction, event)
  proved require if event is :closed(neighbor) { @closed.has(Passage(junction, neighbor)) }
  claim every near: Junction {
    every far: Junction {
      @network.knows_closed(near, far)
        == ((old @network).knows_closed(near, far) or (near == junction and event == :closed(far)))
    }
  }

  claim tells_all(result, old @network, @network)

  // A new arrow is held for just as long as the study says.
  claim signs.follows_hold(
    (old @network).signs[junction],
    event,
    if @study.hold == 0 { none } else { @agenda.now + @study.hold },
    @network.signs[junction],
  )

  hold_until: Int? = if @hold > 0 { @agenda.now + @hold } else { none }
  before = @network.signs[junction].display()
  old_end = @network.signs[junction].hold?.until
  reason = @network.handle(junction, event, hold_until)
  after = @network.signs[junction].display()
  new_end = @network.signs[junction].hold?.until
  if new_end != old_end { @hold_ends.move(junction, old_end, new_end) }

  if @network.signs[junction].reply(event) is some((to, reply)) { @send(junction, to, reply) }
  if reason is not none { @announce_to_all(junction) }

  if reason is none and after == before and event is not :closed(_) { return none }
  Reaction { junction, event, reason, height: @network.signs[junction].height, before, after }
}

fn Simulation.announce_to_all(edit self, from: Junction) {
  claim identical(@network, old @network)
  claim every to: Junction { not @overlooks(:repeat(@network.signs[from].height, to)) }

  neighbors = @network.signs[from].links.keys()
  for at, neighbor in neighbors {
    invariant identical(@network, old @network)
      and identical(@study, old @study)
      and overlooks_no_more(old self, self)
    invariant every to in neighbors[..at] {
      not @overlooks(:repeat(@network.signs[from].height, to))
    }

    @announce(from, neighbor)
  }
}

fn Simulation.announce(edit self, from: Junction, to: Junction) {
  claim not @overlooks(:repeat(@network.signs[from].height, to))

  if not @network.signs[from].owes(to) { return }
  height = @network.signs[from].height
  @send(from, to, :announced(height))
  @schedule_repeat(height, to)
}

fn Simulation.schedule_repeat(edit self, height: Height, to: Junction) {
  claim not @overlooks(:repeat(height, to))

  if @cables.repeat_time(Passage(height.junction, to), @agenda.now) is some(time) {
    @agenda.schedule(time, :repeat(height, to))
  }
}

fn Simulation.send(edit self, from: Junction, to: Junction, message: Event) {
  proved require @network.could_send(from, to, message)

  // The cables are given it once. Each copy is then due just when they say, and nothing else is.
  claim Cables.send.calls.size == 1
  claim every Cables.send(_, passage, now) returned times {
    passage == Passage(from, to) and now == @agenda.now and every time: Int {
      every task: Task {
        copies = if task == :deliver(from, to, message) { times.count(at => at == time) } else { 0 }
        @agenda.due(time, task) == (old @agenda).due(time, task) + copies
      }
    }
  }

  for time in @cables.send(Passage(from, to), @agenda.now) {
    @agenda.schedule(time, :deliver(from, to, message))
  }
}
