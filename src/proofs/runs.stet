// Why what's proved of the signs' own picture of the mine is true of the mine itself.
part of simulations

// No sign has seen more closures than have happened, so a real way out is one for the signs too.
spec fn route_out(simulation: Simulation, from: Junction, passages: Int) -> [Junction] {
  claim result.first() == from
  claim if simulation.study.mine.can_leave(simulation.closed, from, passages) {
    networks.is_way_out(simulation.network, result)
  }

  decreases passages

  mine = simulation.study.mine
  if from >= mine.places.size or mine.places[from].is_exit or passages <= 0 { return [from] }
  next = mine.places[from].neighbors.first_where(
    to => not simulation.closed.has(Passage(from, to))
      and mine.can_leave(simulation.closed, to, passages - 1)
  )
  if next is some(to) { [from] + route_out(simulation, to, passages - 1) } else { [from] }
}

// By the end they've seen every closure, so a passage that's open to them is really open.
proof fn arrows_keep_to_the_map(
  simulation: Simulation,
  displays: [Display],
  from: Junction,
  passages: Int,
) {
  require simulation.is_played_out() and simulation.shows(displays)
  require passages >= 0 and networks.leads_out(simulation.network, from, passages)
  claim walks.gets_out(displays, simulation.closed, from, passages)
  claim simulation.study.mine.can_leave(simulation.closed, from, passages)
  decreases passages

  if displays[from] is :arrow(to) {
    arrows_keep_to_the_map(simulation, displays, to, passages - 1)
  }
}
