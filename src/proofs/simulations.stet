// Why a run does all that its study says, and nothing else.
part of simulations

spec fn is_genuine(task: Task, study: Study, closed: Set<Passage>, network: Network) -> Bool {
  match task {
    :close(closure) => study.closes(closure.passage())
    :notice_closure(near, far) => closed.has(Passage(near, far))
    :deliver(from, to, message) => network.could_send(from, to, message)
    :repeat(_, _) => true
  }
}

// Whether the run can't end until this has been done.
spec fn is_needed(task: Task, study: Study, closed: Set<Passage>, network: Network) -> Bool {
  match task {
    :close(closure) => (any _, planned in study.closures { planned == closure })
      and not closed.has(closure.passage())
    :notice_closure(near, far) =>
      closed.has(Passage(near, far)) and not network.knows_closed(near, far)
    :deliver(_, _, _) => false
    :repeat(height, to) => network.is_owed(height, to)
      and not closed.has(Passage(height.junction, to))
      and not study.faults.kills(Passage(height.junction, to))
  }
}

spec fn Simulation.overlooks(self, task: Task) -> Bool {
  is_needed(task, @study, @closed, @network) and not @agenda.has(task)
}

pub spec fn Simulation.overlooks_nothing(self) -> Bool {
  every task: Task { not @overlooks(task) }
}

spec fn overlooks_no_more(before: Simulation, after: Simulation) -> Bool {
  every task: Task {
    if after.overlooks(task) { before.overlooks(task) }
  }
}

proof fn ends_played_out(simulation: Simulation) {
  require simulation.overlooks_nothing() and simulation.is_over()
  claim simulation.is_played_out()

  prove every _, closure in simulation.study.closures {
    simulation.closed.has(closure.passage())
  } by {
    prove not simulation.overlooks(:close(closure))
  }

  prove every junction, sign in simulation.network.signs { sign.hold is none } by {
    if sign.hold is some(hold) { prove simulation.hold_ends.has(junction, hold.until) }
  }

  prove every junction, sign in simulation.network.signs {
    every neighbor, link in sign.links {
      link.is_closed == simulation.closed.has(Passage(junction, neighbor))
        and (link.is_closed
          or link.acknowledged == sign.height
          or simulation.study.faults.kills(Passage(junction, neighbor)))
    }
  } by {
    prove not simulation.overlooks(:notice_closure(junction, neighbor))
    prove not simulation.overlooks(:repeat(sign.height, neighbor))
  }
}
