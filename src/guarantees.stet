// What's proved of a whole mine's signs, for every map, set of closures and order of messages.
part of networks

// Whether there's a passage between these that neither of its signs has seen close.
pub spec fn is_open(network: Network, from: Junction, to: Junction) -> Bool {
  from < network.signs.size
    and to < network.signs.size
    and network.signs[from].links.has(to)
    and not network.signs[from].knows_closed(to)
    and not network.signs[to].knows_closed(from)
}

// Each sign's height has been acknowledged through every passage that it hasn't seen close.
pub spec fn is_acknowledged(network: Network) -> Bool {
  every sign in network.signs {
    every _, link in sign.links { link.is_closed or link.acknowledged == sign.height }
  }
}

// No sign has anything left to announce, and each closure has been noticed at both of its ends.
pub spec fn is_settled(network: Network) -> Bool {
  is_acknowledged(network) and every junction, sign in network.signs {
    every neighbor, link in sign.links { link.is_closed or is_open(network, junction, neighbor) }
  }
}

// Whether someone who follows the arrows gets to an exit within so many passages, all of them open.
pub spec fn leads_out(network: Network, from: Junction, passages: Int) -> Bool {
  decreases passages

  if from >= network.signs.size { return false }
  match network.signs[from].display() {
    :exit => true
    :shelter => false
    :arrow(to) =>
      passages > 0 and is_open(network, from, to) and leads_out(network, to, passages - 1)
  }
}

// A list of junctions, joined by open passages, that ends at an exit.
pub spec fn is_way_out(network: Network, route: [Junction]) -> Bool {
  route.last() is some(end)
    and end < network.signs.size
    and network.signs[end].is_exit
    and every at in 1..route.size { is_open(network, route[at - 1], route[at]) }
}

// No sign is told a height above its neighbor's own, nor one through a passage that the neighbor
// has seen close.
pub proof fn no_false_height_arrives(network: Network, junction: Junction, height: Height) {
  require network.is_possible(junction, :announced(height))
  claim network.signs.get(height.junction) is some(sender)
    and height <= sender.height
    and sender.links.has(junction)
    and not sender.knows_closed(junction)
}

// Nobody is told to shelter while they have a way out, even for a moment.
pub proof fn no_needless_shelter(network: Network, route: [Junction]) {
  require is_way_out(network, route)
  claim route[0] < network.signs.size and network.signs[route[0]].display() is not :shelter

  way_out_is_unsealed(network, route, 0)
}

// Once messages settle, following the arrows from any junction that has a way out reaches an exit.
pub proof fn settled_arrows_lead_out(network: Network, route: [Junction]) {
  require is_settled(network) and is_way_out(network, route)
  claim leads_out(network, route[0], network.signs.size)

  // The first sign isn't cut off, since every sign that is lies in a sealed part of the mine.
  way_out_is_unsealed(network, route, 0)
  arrows_descend(network, route[0], network.signs.size)
}

// Once messages settle, anyone whom the arrows don't lead out is told to shelter.
pub proof fn the_rest_shelter(network: Network, junction: Junction) {
  require is_settled(network) and junction < network.signs.size
  claim leads_out(network, junction, network.signs.size)
    or network.signs[junction].display() is :shelter

  if not network.signs[junction].height.is_cut_off {
    arrows_descend(network, junction, network.signs.size)
  }
}

// The signs can't keep one another busy. They start at most one search for each time that one of
// them sees a closure, and each rises at most twice for each search, and once more to shelter.
pub proof fn raises_run_out(network: Network, junction: Junction) {
  require junction < network.signs.size
  claim network.history.searches.size <= network.history.closures_seen
  claim network.history.raised.count_of(junction) <= 2 * network.history.searches.size + 1
}
