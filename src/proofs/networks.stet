// Why the claims on a Network hold when it's installed, and after each event.
part of networks

spec fn is_installed(sign: Sign, place: Place, junction: Int, surveyed: [Height]) -> Bool {
  sign.is_exit == place.is_exit
    and surveyed.get(junction) == sign.height
    and not sign.awaits_echo
    and (every neighbor in place.neighbors { sign.links.has(neighbor) })
    and every neighbor, link in sign.links {
      place.neighbors.has(neighbor)
        and surveyed.get(neighbor) == link.heard
        and link.acknowledged == sign.height
    }
}

proof fn starts_truthful(mine: Mine, all: [Sign], surveyed: [Height], held: Set<Height>) {
  require all.size == mine.places.size and surveyed.size == all.size
  require every at, height in surveyed { height.junction == at }
  require every at, sign in all { is_installed(sign, mine.places[at], at, surveyed) }
  require every height: Height { held.has(height) == surveyed.has(height) }
  claim is_truthful(all, held)

  prove every junction, sign in all {
    every neighbor, link in sign.links {
      neighbor < all.size
        and neighbor != junction
        and held.has(link.heard)
        and all[neighbor].links.get(junction) is some(back)
        and link.acknowledged <= back.heard
    }
  } by {
    prove mine.places[junction].neighbors.has(neighbor)
    prove neighbor < all.size and mine.places[neighbor].neighbors.has(junction)
    prove is_installed(all[neighbor], mine.places[neighbor], neighbor, surveyed)
    prove all[neighbor].links.has(junction)
  }
}

proof fn stays_truthful(step: Step) {
  require step.is_valid()
  claim is_truthful(step.after, step.held)
}
