// What the command reads and what it refuses.
import server/scenarios
import ./command { refusal, report }

const joined_comment =
  "a word can't contain #; put a space before a comment, or choose another name"

test "bad input is refused before anything is printed" with scenarios {
  expect refusal("x") == "\"x\": no such file or folder"
  expect refusal("fall map") == "fall, line 1: no passage so far leads to a"
  expect refusal(input: "\nexit") == "standard input, line 2: expected: exit A [B ...]"
  expect refusal(input: "passage a b") == "the map has no exit"
}

test "a second miner of one name is refused, and so is a passage that takes no time"
    with scenarios {
  mine = "passage shaft a b\nexit shaft\n"
  expect refusal(input: "{mine}miner driller at a\nminer driller at b from 5\n")
    == "standard input, line 4: there's already a miner named driller"

  manned = "{mine}miner driller at b\n"
  expect refusal("mine.txt times.txt", files: [
    ("mine.txt", manned),
    ("times.txt", "walk shaft a 0\n"),
  ]) == "times.txt, line 1: expected a whole number from 1 to 1000000000, and not 0"
}

test "a hold of more than a billion ticks is refused" with scenarios {
  study = """
    passage shaft fork long1 long2 long3 ramp vent
    passage fork drift incline vent
    exit shaft vent
    close shaft fork at 10
    hold 1000000001

    """
  expect refusal(input: study)
    == "standard input, line 5: expected a whole number from 0 to 1000000000, and not 1000000001"
}

test "closures aren't lost in a comment, in a file whose lines end with CR alone" with scenarios {
  expect refusal("--summary map -", input: "# Roof falls\rclose a b at 9\r")
    == "standard input, line 1: a line has to end with LF or CR LF, and not with U+000D"
  expect refusal(input: "passage shaft a b\nexit shaft\n# Roof falls\rclose a b at 9\n")
    == "standard input, line 3: a line has to end with LF or CR LF, and not with U+000D"
}

test "numbered rooms aren't joined into one, by a # that cuts their names short" with scenarios {
  rooms = """
    passage shaft ramp
    passage ramp room#1
    passage vent room#2
    exit shaft vent
    close shaft ramp at 5

    """
  expect refusal("map.txt", files: [("map.txt", rooms)]) == "map.txt, line 2: {joined_comment}"
  expect refusal(input: "passage shaft a b\nexit shaft\nclose shaft a at 5# a roof fall\n")
    == "standard input, line 3: {joined_comment}"
  expect refusal(input: "passage shaft ramp room\u{200B}#1\nexit shaft\n")
    == "standard input, line 1: {joined_comment}"
}

test "a comment starts a line or follows a space, and may have more #s in it" with scenarios {
  study = """
    \u{FEFF}# room#1 is now room-1
      ## the map
    passage shaft ramp room-1 #was room#1
    exit shaft\t# the only one
    close ramp room-1 at 5\u{A0}# a roof fall

    """
  expected = """
    Signs at the start
      shaft   EXIT
      ramp    -> shaft  1 passage to shaft
      room-1  -> ramp   2 passages to shaft

    Timeline
         5  CLOSED: ramp - room-1
         5  ramp     -> shaft    sees the way to room-1 closed
         5  room-1   SHELTER     sees the way to ramp closed, has no passage left, turns from ramp

    Signs at the end
      shaft   EXIT
      ramp    -> shaft  1 passage to shaft
      room-1  SHELTER

    Directed to shelter
      room-1

    Messages: 0 sent, 0 lost, 0 duplicated.
    The last change was at tick 5.
    Every junction with a way out is led to an exit, and every other one to shelter.

    """
  expect report(input: study) == expected
}

test "a slip in a passage line doesn't become a junction" with scenarios {
  slashes = """
    passage shaft ramp room1 // old
    passage vent room2 // new
    exit shaft vent
    close shaft ramp at 5
    """
  wide_hash = "passage shaft ramp room1\npassage vent room2 ＃ new\nexit shaft vent"
  (study, message) = each(
    (slashes, `line 1: a junction can't be named "//", which has no letter or numeral`),
    (wide_hash, `line 2: a junction can't be named "＃", which has no letter or numeral`),
    (
      "passage shaft - a\nexit shaft",
      `line 1: a junction can't be named "-", which has no letter or numeral`,
    ),
    (
      "passage shaft east, west\npassage east vent\nexit shaft vent",
      `line 1: a junction can't be named "east,", which ends in a comma`,
    ),
    (
      "passage shaft nobody\nexit shaft\nclose shaft nobody at 5",
      `line 1: a junction can't be named "nobody", which the report says when no one shelters`,
    ),
  )
  expect refusal(input: study) == "standard input, {message}"
}

test "a slip in a name is refused ahead of a passage line that's too short" with scenarios {
  expect refusal(input: "passage shaft a\nexit shaft\npassage //\n")
    == `standard input, line 3: a junction can't be named "//", which has no letter or numeral`
}

test "other odd names are still junctions, and a miner's name is still any word" with scenarios {
  study = """
    passage shaft -300 3,4 A' Nobody  # not // a, name
    passage -300 坑道 ②
    exit shaft
    close 3,4 A' at 2
    miner nobody at ②
    miner ? at Nobody
    """
  expected = """
    Signs at the end
      shaft   EXIT
      -300    -> shaft  1 passage to shaft
      3,4     -> -300   2 passages to shaft
      A'      SHELTER
      Nobody  SHELTER
      坑道    -> -300   2 passages to shaft
      ②       -> 坑道   3 passages to shaft

    Directed to shelter
      A', Nobody

    Miners
      nobody: out by shaft at 3
      ?: shelters in A' at 5
      1 of 2 out, the last at 3.

    Messages: 8 sent, 0 lost, 0 duplicated.
    The last change was at tick 5.
    Every junction with a way out is led to an exit, and every other one to shelter.

    """
  expect report("--summary", input: study) == expected
}

test "a name may end in another script's comma" with scenarios {
  study = """
    passage shaft east， vent
    exit shaft vent
    close east， shaft at 0 noticed after 5 0
    close east， vent at 0 noticed after 40 0
    miner fitter at east， from 2

    """
  expected = """
    Signs at the start
      shaft   EXIT
      east，  -> shaft  1 passage to shaft
      vent    EXIT

    Timeline
         0  CLOSED: east， - shaft
         0  CLOSED: east， - vent
         0  shaft    EXIT        sees the way to east， closed
         0  vent     EXIT        sees the way to east， closed
         2  MINER fitter: waits at east，
         5  east，   -> vent     sees the way to shaft closed, turns from shaft
        40  east，   SHELTER     sees the way to vent closed, has no passage left, turns from vent
        40  MINER fitter: shelters in east，

    Signs at the end
      shaft   EXIT
      east，  SHELTER
      vent    EXIT

    Directed to shelter
      east，

    Miners
      fitter: shelters in east， at 40
      0 of 1 out.

    Messages: 0 sent, 0 lost, 0 duplicated.
    The last change was at tick 40.
    Every junction with a way out is led to an exit, and every other one to shelter.

    """
  expect report("--steps", input: study) == expected
}

test "a name that looks the same on two lines doesn't split the map" with scenarios {
  twin = each("Süd\u{A0}", "Süd\u{200B}", "Su\u{308}d")
  output = report("--summary", input: "passage out Süd\npassage {twin} b\nexit out")
  expect output.contains("Directed to shelter\n  nobody\n")
}

test "a mark of text direction is named, since nobody can see it" with scenarios {
  study = "passage shaft ramp\npassage ramp \u{200F}חדר\u{200E}\nexit shaft\n"
  expect refusal(input: study)
    == "standard input, line 2: the line has a control character or a mark of text direction, U+200F"
}
