// Plays out a study in simulated time: closes its passages, and carries the signs' messages.
import ./agendas { Agenda, Task }
import ./cables { Cables }
import ./heights { Height, Junction, Reason }
import ./mines { Mine, Passage }
import ./networks { Network }
import ./signs { Display, Event }
import ./studies { Closure, Study }
import ./walks { Outcome }

// How a sign responded to one event.
pub data Reaction {
  junction: Junction,
  event: Event,
  reason: Reason?,
  height: Height,
  before: Display,
  after: Display,
}

pub type Change = closure(Closure) | reaction(Reaction)
pub data Entry { time: Int, change: Change }

pub type Simulation {
  pub readonly network: Network,
  pub readonly closed: Set<Passage> = Set(),
  pub readonly cables: Cables,
  agenda: Agenda = Agenda(),
  pub readonly study: ProofOnly<Study>,
}
  claim @network.covers(@study.mine)

  // Only the study's passages close, and their cables go with them.
  claim every passage in @closed {
    @study.closes(passage) and @cables.faults.is_dead_by(passage, @agenda.now)
  }

  // No sign sees a closure that hasn't happened.
  claim every near: Junction {
    every far: Junction {
      if @network.knows_closed(near, far) { @closed.has(Passage(near, far)) }
    }
  }

  claim every task: Task {
    if @agenda.has(task) { is_genuine(task, @study, @closed, @network) }
  }

spec fn is_genuine(task: Task, study: Study, closed: Set<Passage>, network: Network) -> Bool {
  match task {
    :close(closure) => study.closes(closure.passage())
    :notice_closure(near, far) => closed.has(Passage(near, far))
    :deliver(from, to, message) => network.could_send(from, to, message)
    :repeat(_, _) => true
  }
}

pub fn Simulation.new(study: Study, seed: Int) -> Simulation {
  claim identical(result.study, study)

  var simulation = Simulation {
    network: Network(study.mine),
    cables: Cables(study.faults, seed),
    study: proof_only(study),
  }

  for _, closure in study.closures { simulation.agenda.schedule(closure.time, :close(closure)) }
  simulation
}

// Runs up to the next change that's worth showing. Returns none when there's nothing left to do.
pub fn Simulation.advance(edit self) -> Entry? {
  while @agenda.next() is some(task) {
    if @perform(task) is some(change) { return Entry { time: @agenda.now, change } }
  }

  none
}

// Where the signs would now lead someone at each junction.
pub fn Simulation.outcomes(self, mine: Mine) -> List<Outcome> {
  walks.outcomes(mine, @closed, @network.signs.map(sign => sign.display()))
}

fn Simulation.perform(edit self, task: Task) -> Change? {
  proved require is_genuine(task, @study, @closed, @network)

  match task {
    :close(closure) => {
      @close(closure)
      :closure(closure)
    }
    :notice_closure(junction, neighbor) => :reaction(try @react(junction, :closed(neighbor)))
    :deliver(from, to, event) => :reaction(try @deliver(from, to, event))
    :repeat(height, to) => {
      // A newer height has repeats of its own.
      if @network.signs[height.junction].height == height { @announce(height.junction, to) }
      none
    }
  }
}

fn Simulation.close(edit self, closure: Closure) {
  proved require @study.closes(closure.passage())

  @closed.add(closure.passage())
  @cables.cut(closure.passage(), @agenda.now)
  for (near, far) in [(closure.first, closure.second), (closure.second, closure.first)] {
    @agenda.schedule(@agenda.now + near.lag, :notice_closure(near.junction, far.junction))
  }
}

fn Simulation.deliver(edit self, from: Junction, to: Junction, event: Event) -> Reaction? {
  proved require @network.could_send(from, to, event)

  if not @cables.receive(Passage(from, to), @agenda.now) { return none }
  @react(to, event)
}

fn Simulation.react(edit self, junction: Junction, event: Event) -> Reaction? {
  proved require @network.is_possible(junction, event)
  proved require if event is :closed(neighbor) { @closed.has(Passage(junction, neighbor)) }

  before = @network.signs[junction].display()
  reason = @network.handle(junction, event)
  after = @network.signs[junction].display()
  if @network.signs[junction].reply(event) is some((to, reply)) { @send(junction, to, reply) }
  if reason is not none {
    for neighbor in @network.signs[junction].links.keys() { @announce(junction, neighbor) }
  }

  if reason is none and after == before and event is not :closed(_) { return none }
  Reaction { junction, event, reason, height: @network.signs[junction].height, before, after }
}

fn Simulation.announce(edit self, from: Junction, to: Junction) {
  if not @network.signs[from].owes(to) { return }
  height = @network.signs[from].height
  @send(from, to, :announced(height))
  if @cables.repeat_time(Passage(from, to), @agenda.now) is some(time) {
    @agenda.schedule(time, :repeat(height, to))
  }
}

fn Simulation.send(edit self, from: Junction, to: Junction, message: Event) {
  proved require @network.could_send(from, to, message)

  for time in @cables.send(Passage(from, to), @agenda.now) {
    @agenda.schedule(time, :deliver(from, to, message))
  }
}
