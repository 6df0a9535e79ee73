import ./helpers { study_of }

// Why this is refused, as the third line of a study.
fn refusal(line: [u8]) -> Text {
  var study = Study {}
  study.add_lines(concat(["passage a b c\nclose b c at 1\n", line])) catch e {
    return if e.number == 3 { e.message } else { "refused at line {e.number}" }
  }

  "accepted"
}

test "a study has passages, exits and closures" {
  study = study_of("passage a b c\nexit a c\nclose c b at 5 noticed after 1 2")
  expect study.mine.places.map(place => place.neighbors) == [[1], [0, 2], [1]]
  expect study.mine.places.map(place => place.is_exit) == [true, false, true]
  expect study.closures[Passage(1, 2)]
    == Closure { time: 5, first: End { junction: 2, lag: 1 }, second: End { junction: 1, lag: 2 } }
}

test "comments, blank lines, tabs, CR LF and a byte-order mark are ignored" {
  expect study_of("\u{FEFF}# A map\r\n\r\n passage\tSüd b # the ramp\r\nexit b\r\n")
    == study_of("passage Süd b\nexit b")
}

test "each mistake is explained" {
  expect refusal("tunnel a b")
    == "a line starts with one of passage, exit, close, and not with tunnel"
  expect refusal("passage a") == "expected: passage A B [C ...]"
  expect refusal("passage d d") == "a passage can't lead from d to itself"
  expect refusal("passage b a").starts_with("b and a are already joined")
  expect refusal("exit d") == "no passage so far leads to d"
  expect refusal("close a c at 1") == "there's no passage between a and c"
  expect refusal("close c b at 2") == "the passage between c and b is already closed"
  expect refusal("passage a \u{1B}[2J") == "the line has a control character"
  expect refusal([255]) == "the line isn't UTF-8"
}

test "a time has to be in range" {
  time = each("-1", "1000000000001", "99999999999999999999", "1.5", "noon")
  expect refusal("close a b at {time}")
    == "expected a whole number from 0 to 1000000000000, and not {time}"
}
