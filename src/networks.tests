import ./helpers { mine_of }

test "signs start out pointing to the nearest exit, or showing shelter if there's none" {
  network = Network(mine_of(6, [(0, 1), (1, 2), (2, 3), (3, 0), (4, 5)]))
  expect network.signs.map(sign => sign.display())
    == [:exit, :arrow(0), :arrow(1), :arrow(0), :shelter, :shelter]
}

test "a search goes to a dead end and back, and then both signs shelter" {
  var network = Network(mine_of(3, [(0, 1), (1, 2)]))
  expect network.handle(1, :closed(0)) == :start_search
  expect network.handle(2, :announced(network.signs[1].height)) == :reflect_search
  expect network.handle(1, :announced(network.signs[2].height)) == :find_cutoff
  expect network.handle(2, :announced(network.signs[1].height)) == :hear_cutoff
}

test "a network isn't quiet until every height is acknowledged, even one that shows shelter" {
  var network = Network(mine_of(3, [(0, 1), (1, 2)]))
  expect network.is_quiet()
  _ = network.handle(1, :closed(0))
  for (from, to) in [(1, 2), (2, 1), (1, 2), (2, 1)] {
    height = network.signs[from].height
    _ = network.handle(to, :announced(height))
    expect not network.is_quiet()
    _ = network.handle(from, :acknowledged(to, height))
  }

  expect network.is_quiet()
}
