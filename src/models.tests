// Slow and obvious answers about a mine, to check the real ones against. These read the mine's set
// of passages, where the program reads each junction's neighbors, and call none of its searches.
import ./heights { Junction, Reason }
import ./helpers { names }
import ./journeys { Journey }
import ./miners { Action, Step }
import ./mines { Mine, Passage }
import ./networks { Network }
import ./signs { Display, Event, Sign }
import ./simulations { Entry, Reaction, Simulation }
import ./studies { Start, Study }

// The junctions that are at most so many open passages from one of these.
fn within(mine: Mine, closed: Set<Passage>, starts: [Junction], passages: Int) -> Set<Junction> {
  var reached = Set.of(starts)
  for _ in 0..passages {
    edge = mine.passages.filter(passage => {
      reached.has(passage.low) != reached.has(passage.high) and not closed.has(passage)
    })

    if edge.is_empty() { break }
    for passage in edge { reached.extend([passage.low, passage.high]) }
  }

  reached
}

fn junctions(mine: Mine) -> List<Junction> { List.filled_by(mine.places.size, at => at) }

fn exits(mine: Mine) -> List<Junction> { junctions(mine).filter(at => mine.places[at].is_exit) }

pub fn distances(mine: Mine, closed: Set<Passage>) -> List<Int?> {
  rings = junctions(mine).map(passages => within(mine, closed, exits(mine), passages))
  junctions(mine).map(at => rings.find_where(ring => ring.has(at)).map(passages => Int(passages)))
}

// Where the arrows take someone, and by how many passages. Someone who has taken as many as there
// are junctions is going in a circle.
pub fn walk(closed: Set<Passage>, displays: [Display], start: Junction) -> (Junction, Int) {
  var at: Junction = start, passages = 0
  for _ in displays {
    if displays[at] is :arrow(to) and not closed.has(Passage(at, to)) {
      at = to
      passages += 1
    }
  }

  (at, passages)
}

// Those who have a way out and aren't led to it, or have none and aren't told to shelter.
pub fn misled(mine: Mine, closed: Set<Passage>, displays: [Display]) -> List<Junction> {
  connected = within(mine, closed, exits(mine), mine.places.size)
  junctions(mine).filter(at => if connected.has(at) {
    not mine.places[walk(closed, displays, at).0].is_exit
  } else {
    displays[at] is not :shelter
  })
}

// Those who shelter and can reach one another, in the map's order.
pub fn shelters(mine: Mine, closed: Set<Passage>, displays: [Display]) -> List<List<Junction>> {
  sheltering = junctions(mine).filter(at => displays[at] is :shelter)
  var groups = List<List<Junction>>()
  for start in sheltering {
    reached = within(mine, closed, [start], mine.places.size)
    groups.push_unique(sheltering.filter(at => reached.has(at)))
  }

  groups
}

// Holds as README.md describes them. A sign that turns keeps its new arrow for so many ticks, while
// that passage is open and downhill as far as it knows, unless it has to show shelter.
data HoldModel { ticks: Int, shown: List<Display>, ends: List<Int?>, entries: List<Entry> = [] }

fn HoldModel.see(edit self, time: Int, sign: Sign, event: Event, reason: Reason?) {
  junction = sign.height.junction
  before = @shown[junction]
  is_held = @ends[junction] is not none
    and sign.display() is not :shelter
    and before is :arrow(to)
    and not sign.links[to].is_closed
    and sign.links[to].heard < sign.height

  after = if is_held { before } else { sign.display() }
  @shown[junction] = after
  if after != before { @ends[junction] = time + @ticks }
  if after != before or reason is not none or event is :closed(_) {
    reaction = Reaction { junction, event, reason, height: sign.height, before, after }
    @entries.push(Entry { time, change: :reaction(reaction) })
  }
}

fn HoldModel.end_tick(edit self, time: Int, network: Network) {
  for junction, sign in network.signs {
    if @ends[junction] != time { continue }
    @ends[junction] = none
    @see(time, sign, :hold_ended, none)
  }
}

// A study's timeline, made by laying its holds tick by tick over a run that has none.
pub fn timeline(study: Study, seed: Int) -> List<Entry> {
  var plain = Simulation(Study { ..study, hold: 0 }, seed), time = 0
  shown = plain.network.signs.map(sign => sign.display())
  var model = HoldModel { ticks: study.hold, shown, ends: List.filled(shown.size, none) }
  while simulations.next_task(edit plain) is some((due, task)) {
    for tick in time..due { model.end_tick(tick, plain.network) }
    time = due
    match simulations.perform_task(edit plain, task) {
      some(:closure(closure)) => model.entries.push(Entry { time, change: :closure(closure) })
      some(:reaction(Reaction { junction, event, reason, .. })) =>
        model.see(time, plain.network.signs[junction], event, reason)

      // A message that has no line without a hold may still cut one short.
      none => if task is :deliver(_, to, event) {
        model.see(time, plain.network.signs[to], event, none)
      }
    }
  }

  for tick in time..=time + study.hold { model.end_tick(tick, plain.network) }
  model.entries
}

// What all the signs show at the end of each tick, up to that of the last change.
pub fn displays_by_tick(study: Study, seed: Int) -> List<List<Display>> {
  var simulation = Simulation(study, seed), ticks = List<List<Display>>()
  var displays = simulation.network.signs.map(sign => sign.display())
  while simulation.advance() is some(entry) {
    while ticks.size < entry.time { ticks.push(displays) }
    displays = simulation.network.signs.map(sign => sign.display())
  }

  ticks.push(displays)
  ticks
}

fn is_closed(study: Study, passage: Passage, time: Int) -> Bool {
  study.closures.any((_, closure) => closure.passage() == passage and closure.time <= time)
}

fn length(study: Study, passage: Passage) -> Int {
  study.own_walking_times.get(passage) else study.usual_walking_time
}

type Whereabouts = at_sign | waiting | going(to: Junction, walked: Int) | returning(remaining: Int)

// Moves a miner one tick at a time, given `displays_by_tick`. Returns all of their steps too.
pub fn journey(study: Study, ticks: [List<Display>], start: Start) -> (Journey, List<Step>) {
  last_change = ticks.size - 1
  var junction = start.junction, time: Int = start.time - 1, miner = Whereabouts.at_sign
  var steps = List<Step>(), trail = List<Junction>()
  loop {
    time += 1
    match miner {
      :going(to, walked) if is_closed(study, Passage(junction, to), time) => {
        steps.push(Step { time, junction, action: :turn_back(walked + 1) })
        miner = :returning(walked + 1)
      }
      :going(to, walked) if walked + 1 < length(study, Passage(junction, to)) =>
        miner = :going(to, walked + 1)
      :going(to, _) => {
        junction = to
        miner = :at_sign
      }
      :returning(remaining) => miner = if remaining > 1 {
        :returning(remaining - 1)
      } else {
        :at_sign
      }
      :at_sign | :waiting => {}
    }

    if miner is :going(_, _) | :returning(_) { continue }
    action: Action = match ticks[min(time, last_change)][junction] {
      :exit => :get_out
      :shelter => :shelter
      :arrow(to) => if is_closed(study, Passage(junction, to), time) { :wait } else { :leave(to) }
    }

    step = Step { time, junction, action }
    if trail.find(junction) is some(first) {
      return journey_of(:circling(trail[first..].sorted()), step, steps)
    }

    if action is not :wait or miner is not :waiting { steps.push(step) }
    match action {
      :get_out => return journey_of(:out, step, steps)
      :shelter => return journey_of(:shelter, step, steps)
      :leave(to) => {
        if time >= last_change { trail.push(junction) }
        miner = :going(to, 0)
      }
      else => miner = :waiting
    }
  }
}

fn journey_of(take fate: journeys.Fate, last: Step, steps: [Step]) -> (Journey, List<Step>) {
  (Journey { fate, last, notable: steps.filter(step => step.action is not :leave(_)) }, steps)
}

// Marks everywhere that someone could be in each tick, until that includes an exit, or they've got
// nowhere new for longer than any passage takes.
pub fn soonest(study: Study, start: Start) -> Int? {
  longest = study.mine.passages.map(passage => length(study, passage)).max() else 0
  var could_be: List<Set<Junction>> = [Set.of([start.junction])]
  loop {
    elapsed = could_be.size - 1
    if exits(study.mine).any(exit => could_be[elapsed].has(exit)) { return start.time + elapsed }
    if could_be.get(elapsed - longest) == could_be[elapsed] { return none }

    var next = copy could_be[elapsed]
    for passage in study.mine.passages {
      earlier = could_be.get(elapsed + 1 - length(study, passage)) else continue
      if is_closed(study, passage, start.time + elapsed + 1) { continue }
      if earlier.has(passage.low) { next.add(passage.high) }
      if earlier.has(passage.high) { next.add(passage.low) }
    }

    could_be.push(next)
  }
}

// The miners' lines of the timeline with --steps, and their section of the report.
pub fn evacuation(study: Study, seed: Int) -> (List<Text>, Text) {
  ticks = displays_by_tick(study, seed)
  var lines = List<Text>(), section = "Miners\n", out = 0, latest = 0
  for name, start in study.miners {
    (Journey { fate, last, .. }, steps) = journey(study, ticks, start)
    for step in steps {
      lines.push(
        "{step.time}".pad_start(6) + "  MINER {name}: " + match step.action {
          :leave(to) => "leaves {step.junction} for {to}"
          :turn_back(_) => "turns back to {step.junction}"
          :wait => "waits at {step.junction}"
          :get_out => "out by {step.junction}"
          :shelter => "shelters in {step.junction}"
        }
      )
    }

    section.add(match fate {
      :out => "  {name}: out by {last.junction} at {last.time}"
      :shelter => "  {name}: shelters in {last.junction} at {last.time}"
      :circling(circle) => "  {name}: CIRCLING {names(circle)}"
    })

    if soonest(study, start) is some(time) and (fate is not :out or time < last.time) {
      section.add(" (could have been out at {time})")
    }

    section.add("\n")
    if fate is :out {
      out += 1
      latest = max(latest, last.time)
    }
  }

  ending = if out == 0 { "" } else { ", the last at {latest}" }
  (lines, "{section}  {out} of {study.miners.size} out{ending}.")
}
