// Why what's proved of a run is true of its recording.
part of recordings

spec fn Track.is_honest(self, study: Study, junction: Junction) -> Bool {
  every time: Int { is_honest(@display(time), study, junction, time) }
}

// Whether each track goes on as its sign now stands, from this time on.
spec fn are_current(tracks: [Track], simulation: Simulation, since: Int) -> Bool {
  tracks.size == simulation.network.signs.size and every junction, track in tracks {
    every time: Int {
      time < since or track.display(time) == simulation.network.signs[junction].display()
    }
  }
}

proof fn signs_are_honest(simulation: Simulation, junction: Junction, time: Int) {
  require junction < simulation.network.signs.size
  require every passage in simulation.closed { simulation.study.is_closed(passage, time) }
  claim is_honest(simulation.network.signs[junction].display(), simulation.study, junction, time)

  prove every passages: Int {
    if simulation.study.has_way_out(junction, time, passages) {
      simulation.network.signs[junction].display() is not :shelter
    }
  } by {
    way_out_is_open(simulation.study, simulation.closed, junction, time, passages)
    simulations.shelter_means_no_way_out(simulation, junction, passages)
  }
}

proof fn way_out_is_open(
  study: Study,
  closed: Set<Passage>,
  from: Junction,
  time: Int,
  passages: Int,
) {
  require every passage in closed { study.is_closed(passage, time) }
  claim if study.has_way_out(from, time, passages) { study.mine.can_leave(closed, from, passages) }
  decreases passages

  if passages > 0 and from < study.mine.places.size {
    prove every to in study.mine.places[from].neighbors {
      if study.has_way_out(to, time, passages - 1) {
        study.mine.can_leave(closed, to, passages - 1)
      }
    } by {
      way_out_is_open(study, closed, to, time, passages - 1)
    }
  }
}
