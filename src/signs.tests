import ./heights { Search, surveyed }

// Junction 3 has two ways down, to 1 and 2, and one way up, to 4.
fn crossing() -> Sign {
  Sign(false, surveyed(3, 2), [surveyed(1, 1), surveyed(2, 1), surveyed(4, 3)])
}

fn searching(junction: Junction) -> Height {
  Height { search: Search { round: 1, origin: junction }, junction }
}

test "a sign turns to another downhill passage without raising itself or telling anyone" {
  var sign = crossing()
  expect sign.display() == :arrow(1)
  expect sign.handle(each(Event.closed(1), Event.announced(searching(1)))) is none
  expect sign.display() == :arrow(2) and sign.height == surveyed(3, 2)
  expect not sign.owes(2) and not sign.owes(4)
}

test "a sign points down its steepest passage, and then down the next steepest" {
  var sign = Sign(false, surveyed(0, 9), [surveyed(1, 8), surveyed(2, 3), surveyed(3, 5)])
  expect sign.display() == :arrow(2)
  _ = sign.handle(:closed(2))
  expect sign.display() == :arrow(3)
}

test "a stranded sign turns around, and announces until each open neighbor acknowledges" {
  var sign = crossing()
  expect sign.handle(:closed(1)) is none
  expect sign.handle(:closed(2)) == :start_search
  expect sign.display() == :arrow(4)
  expect sign.owes(4) and not sign.owes(1)

  _ = sign.handle(:acknowledged(4, surveyed(3, 2)))
  expect sign.owes(4)
  _ = sign.handle(:acknowledged(4, searching(3)))
  _ = sign.handle(:acknowledged(4, surveyed(3, 2)))
  expect not sign.owes(4)
}

test "a late message neither reopens a passage nor brings back an old height" {
  var sign = crossing()
  _ = sign.handle(each(Event.closed(1), Event.announced(searching(1))))
  _ = sign.handle(:announced(surveyed(1, 1)))
  expect sign.display() == :arrow(2)
}

test "a sign with every passage closed shows shelter" {
  var sign = crossing()
  for neighbor in [1, 2, 4] { _ = sign.handle(:closed(neighbor)) }
  expect sign.display() == :shelter
}

test "an exit stays an exit" {
  var sign = Sign(true, surveyed(0, 0), [surveyed(1, 1)])
  expect sign.handle(:closed(1)) is none
  expect sign.display() == :exit
}

// Junction 0 has turned from 1 to 2, and holds that until tick 15. Both 3 and 4 are downhill too.
fn holding() -> Sign {
  var sign = Sign(false, surveyed(0, 9), [1, 2, 3, 4].map(at => surveyed(at, at)))
  _ = sign.handle(:closed(1), hold_until: 15)
  expect sign.hold == Hold { arrow: 2, until: 15 }
  sign
}

test "the arrow that a sign starts with isn't held" {
  var sign = crossing()
  _ = sign.handle(:closed(4), hold_until: 15)
  expect sign.hold is none
}

test "a sign keeps a new arrow until its hold ends, and then turns and holds again" {
  var sign = holding()
  _ = sign.handle(:announced(surveyed(2, 8)), hold_until: 16)
  _ = sign.handle(:closed(3), hold_until: 17)
  expect sign.display() == :arrow(2) and sign.hold == Hold { arrow: 2, until: 15 }

  expect sign.handle(:hold_ended, hold_until: 20) is none
  expect sign.display() == :arrow(4) and sign.hold == Hold { arrow: 4, until: 20 }
}

test "a sign whose hold ends with no turn is free to turn at once" {
  var sign = holding()
  _ = sign.handle(:hold_ended, hold_until: 20)
  expect sign.display() == :arrow(2) and sign.hold is none
  _ = sign.handle(:announced(surveyed(2, 8)), hold_until: 21)
  expect sign.display() == :arrow(3)
}

test "a hold is cut short if its passage closes or becomes uphill, and a new one starts" {
  var sign = holding()
  _ = sign.handle(each(Event.closed(2), Event.announced(searching(2))), hold_until: 17)
  expect sign.display() == :arrow(3) and sign.hold == Hold { arrow: 3, until: 17 }
}

test "a hold goes on if the sign at once raises itself above that neighbor" {
  var sign = holding()
  for neighbor in [3, 4] { _ = sign.handle(:closed(neighbor), hold_until: 16) }
  expect sign.handle(:announced(searching(2)), hold_until: 17) == :reflect_search
  expect sign.hold == Hold { arrow: 2, until: 15 }
}

test "shelter is never held back" {
  var sign = holding()
  for neighbor in [3, 4] { _ = sign.handle(:closed(neighbor), hold_until: 16) }
  _ = sign.handle(:announced(surveyed(2, none)), hold_until: 17)
  expect sign.display() == :shelter and sign.hold is none
}
