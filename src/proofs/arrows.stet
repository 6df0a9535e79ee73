// Why the guarantees follow from the claims on a Network.
part of networks

proof fn way_out_is_unsealed(network: Network, route: [Junction], at: Int) {
  require is_way_out(network, route) and 0 <= at < route.size
  claim route[at] < network.signs.size and not network.sealed.has(route[at])
  decreases route.size - at

  if at + 1 < route.size { way_out_is_unsealed(network, route, at + 1) }
}

spec fn signs_below(network: Network, junction: Junction) -> Int {
  claim 0 <= result <= network.signs.size

  own = network.signs.get(junction) else return 0
  network.signs.count(sign => sign.height < own.height)
}

// Once messages settle, each arrow leads to a lower sign, so a walk can't circle, and can only stop
// at an exit.
proof fn arrows_descend(network: Network, from: Junction, passages: Int) {
  require is_settled(network) and from < network.signs.size
  require not network.signs[from].height.is_cut_off and passages >= signs_below(network, from)
  claim leads_out(network, from, passages)
  decreases passages

  if network.signs[from].display() is :arrow(to) {
    prove is_open(network, from, to)
    prove network.signs[to].height < network.signs[from].height
    prove signs_below(network, to) < signs_below(network, from)
    arrows_descend(network, to, passages - 1)
  }
}
