import ./heights { Search, surveyed }

// Junction 3 has two ways down, to 1 and 2, and one way up, to 4.
fn crossing() -> Sign {
  Sign(false, surveyed(3, 2), [surveyed(1, 1), surveyed(2, 1), surveyed(4, 3)])
}

fn searching(junction: Junction) -> Height {
  Height { search: Search { round: 1, origin: junction }, junction }
}

test "a sign turns to another downhill passage without raising itself or telling anyone" {
  var sign = crossing()
  expect sign.display() == :arrow(1)
  expect sign.handle(each(Event.closed(1), Event.announced(searching(1)))) is none
  expect sign.display() == :arrow(2) and sign.height == surveyed(3, 2)
  expect not sign.owes(2) and not sign.owes(4)
}

test "a sign points down its steepest passage, and then down the next steepest" {
  var sign = Sign(false, surveyed(0, 9), [surveyed(1, 8), surveyed(2, 3), surveyed(3, 5)])
  expect sign.display() == :arrow(2)
  _ = sign.handle(:closed(2))
  expect sign.display() == :arrow(3)
}

test "a stranded sign turns around, and announces until each open neighbor acknowledges" {
  var sign = crossing()
  expect sign.handle(:closed(1)) is none
  expect sign.handle(:closed(2)) == :start_search
  expect sign.display() == :arrow(4)
  expect sign.owes(4) and not sign.owes(1)

  _ = sign.handle(:acknowledged(4, surveyed(3, 2)))
  expect sign.owes(4)
  _ = sign.handle(:acknowledged(4, searching(3)))
  _ = sign.handle(:acknowledged(4, surveyed(3, 2)))
  expect not sign.owes(4)
}

test "a late message neither reopens a passage nor brings back an old height" {
  var sign = crossing()
  _ = sign.handle(each(Event.closed(1), Event.announced(searching(1))))
  _ = sign.handle(:announced(surveyed(1, 1)))
  expect sign.display() == :arrow(2)
}

test "a sign with every passage closed shows shelter" {
  var sign = crossing()
  for neighbor in [1, 2, 4] { _ = sign.handle(:closed(neighbor)) }
  expect sign.display() == :shelter
}

test "an exit stays an exit" {
  var sign = Sign(true, surveyed(0, 0), [surveyed(1, 1)])
  expect sign.handle(:closed(1)) is none
  expect sign.display() == :exit
}
