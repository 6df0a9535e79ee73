// What's proved of a whole run, for every study and seed. Where guarantees.stet goes by the
// closures that the signs have seen, these go by the study's map and the passages that have really
// closed.
part of simulations

// Each of the study's closures has happened, and has been seen at both ends. Each height has been
// acknowledged through every open passage, unless the study kills that passage's cable. No
// sign is still holding its arrow.
pub spec fn Simulation.is_played_out(self) -> Bool {
  (every _, closure in @study.closures { @closed.has(closure.passage()) })
    and (every sign in @network.signs { sign.hold is none })
    and every junction, sign in @network.signs {
      every neighbor, link in sign.links {
        link.is_closed == @closed.has(Passage(junction, neighbor))
          and (link.is_closed
            or link.acknowledged == sign.height
            or @study.faults.kills(Passage(junction, neighbor)))
      }
    }
}

// A passage closes at the study's time, and each end sees that after its own lag.
spec fn is_on_time(task: Task, time: Int, study: Study) -> Bool {
  match task {
    :close(closure) => time == closure.time
      and any _, planned in study.closures { planned == closure }
    :notice_closure(near, far) => any _, closure in study.closures {
      closure.passage() == Passage(near, far) and any end in [closure.first, closure.second] {
        end.junction == near and time == closure.time + end.lag
      }
    }
    :deliver(_, _, _) | :repeat(_, _) => true
  }
}

// Nobody is told to shelter while they have a way out, at any point in a run.
pub proof fn shelter_means_no_way_out(simulation: Simulation, from: Junction, passages: Int) {
  require simulation.study.mine.can_leave(simulation.closed, from, passages)
  claim from < simulation.network.signs.size
    and simulation.network.signs[from].display() is not :shelter

  networks.no_needless_shelter(simulation.network, route_out(simulation, from, passages))
}

// A run only ends unsettled if the study leaves an open passage with a dead cable.
pub proof fn ends_settled(simulation: Simulation) {
  require simulation.is_played_out()
  claim networks.is_acknowledged(simulation.network) or simulation.study.leaves_a_cable_dead()
}

// If it ends settled, the arrows lead out everyone who has a way out, and the rest shelter.
pub proof fn settled_signs_direct_everyone(
  simulation: Simulation,
  displays: [Display],
  from: Junction,
) {
  require simulation.is_played_out() and networks.is_acknowledged(simulation.network)
  require simulation.shows(displays) and from < displays.size
  claim walks.is_well_directed(simulation.study.mine, simulation.closed, displays, from)

  network = simulation.network
  prove networks.is_settled(network)
  networks.the_rest_shelter(network, from)
  if networks.leads_out(network, from, network.signs.size) {
    arrows_keep_to_the_map(simulation, displays, from, network.signs.size)
  } else {
    prove every passages: Int {
      not simulation.study.mine.can_leave(simulation.closed, from, passages)
    } by {
      if simulation.study.mine.can_leave(simulation.closed, from, passages) {
        shelter_means_no_way_out(simulation, from, passages)
      }
    }
  }
}

pub spec fn Simulation.shows(self, displays: [Display]) -> Bool {
  displays.size == @network.signs.size
    and every junction, sign in @network.signs { displays[junction] == sign.display() }
}

pub spec fn Simulation.now(self) -> Int { @agenda.now }

pub spec fn reaction_in(change: Change?) -> Reaction? {
  if change is some(:reaction(reaction)) { reaction } else { none }
}

// Whether this reaction is the only difference in what the signs show.
pub spec fn tells_all(told: Reaction?, before: Network, after: Network) -> Bool {
  before.signs.size == after.signs.size and every junction, sign in after.signs {
    if told is some(reaction) and reaction.junction == junction {
      reaction.before == before.signs[junction].display() and reaction.after == sign.display()
    } else {
      sign.display() == before.signs[junction].display()
    }
  }
}
