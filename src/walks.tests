import ./helpers { mine_of }

// The outcomes in a drift of four junctions, whose exit is junction 0.
fn in_drift(closed: [Passage], displays: [Display]) -> List<Outcome> {
  outcomes(mine_of(4, [(0, 1), (1, 2), (2, 3)]), Set.of(closed), displays)
}

test "arrows to the exit are right, and so is shelter where there's no way out" {
  found = in_drift([Passage(2, 3)], [:exit, :arrow(0), :arrow(1), :shelter])
  expect found.all(outcome => outcome.is_right())
  expect found[2].walk == Walk { ending: :exit(0), passages: 2 }
}

test "a circle is wrong, as is an arrow that leads to one" {
  found = in_drift([], [:exit, :arrow(2), :arrow(3), :arrow(2)])
  expect found[1..].all(outcome => outcome.walk.ending == :circle and not outcome.is_right())
}

test "arrows that lead into a closed passage are wrong" {
  found = in_drift([Passage(0, 1)], [:exit, :arrow(0), :arrow(1), :arrow(2)])
  expect found[1..].all(outcome => outcome.walk.ending == :blocked(1, 0) and not outcome.is_right())
}

test "shelter is wrong for anyone who has a way out, and an arrow for anyone who hasn't" {
  displays: List<Display> = [:exit, :arrow(0), :shelter, :arrow(2)]
  expect in_drift([], displays).map(outcome => outcome.is_right()) == [true, true, false, false]
  expect in_drift([Passage(1, 2)], displays).map(outcome => outcome.is_right())
    == [true, true, true, false]
}
