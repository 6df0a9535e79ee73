// Signs that hold a new arrow for a while.
import random
import server/scenarios
import /src/helpers { random_evacuation, random_hold, text_of }
import ./command { arrows, report }

// All of a report that a hold mustn't change: every line but the miners', the turns and the last
// change, with the timeline's arrows left out.
fn without_turns(report: Str) -> List<Text> {
  var sections = report.split_text("\n\n").filter(part => not part.starts_with("Miners"))
  timeline = sections.remove(1).lines().filter_map(line => {
    var words = line.cut_text("turns from").0.trim().trim_suffix(",").words().list()
    if words.get(1) == "MINER" { return none }
    if words.get(2) == "->" {
      if words.size == 4 { return none }
      words.remove(3)
    }

    words.join(" ")
  })

  rest = sections.join("\n").lines().map(line => "{line}")
  timeline + rest.filter(line => not line.starts_with("The last change"))
}

test "a hold changes no height, message, final sign or exit code" (seed: u32) with scenarios {
  var rng = random.new(seed)
  study = text_of(random_evacuation(edit rng))
  plain = arrows("--heights --seed {seed}", input: "{study}hold 0")
  for hold in [random_hold(edit rng), 1_000_000_000] {
    held = arrows("--heights --seed {seed}", input: "{study}hold {hold}")
    expect held.exit_code == plain.exit_code
    expect without_turns(held.stdout) == without_turns(plain.stdout)
  }
}

test "a hold adds no line if no sign would have turned during it" with scenarios {
  study = """
    passage shaft station west crusher east shaft
    passage station store
    exit shaft
    close shaft station at 10
    hold 5

    """
  expected = """
    Signs at the start
      shaft    EXIT
      station  -> shaft    1 passage to shaft
      west     -> station  2 passages to shaft
      crusher  -> east     2 passages to shaft
      east     -> shaft    1 passage to shaft
      store    -> station  2 passages to shaft

    Timeline
        10  CLOSED: shaft - station
        10  shaft    EXIT        sees the way to station closed
        10  station  -> west     sees the way to shaft closed, starts a search, turns from shaft
        11  west     -> crusher  passes the search on, turns from station
        11  store    -> station  reflects the search

    Signs at the end
      shaft    EXIT
      station  -> west     4 passages to shaft
      west     -> crusher  3 passages to shaft
      crusher  -> east     2 passages to shaft
      east     -> shaft    1 passage to shaft
      store    -> station  5 passages to shaft

    Directed to shelter
      nobody

    Messages: 10 sent, 0 lost, 0 duplicated.
    The last change was at tick 11.
    Every junction with a way out is led to an exit, and every other one to shelter.

    """
  expect report(input: study) == expected
}

test "a hold ends before miners act, and one who leaves sooner goes the long way" with scenarios {
  study = """
    passage shaft fork long1 long2 long3 ramp vent
    passage fork drift incline vent
    exit shaft vent
    close shaft fork at 10
    hold 5
    walk 10
    miner early at fork from 14
    miner late at fork from 15

    """
  expected = """
    Signs at the start
      shaft    EXIT
      fork     -> shaft  1 passage to shaft
      long1    -> fork   2 passages to shaft
      long2    -> long1  3 passages to shaft
      long3    -> ramp   2 passages to vent
      ramp     -> vent   1 passage to vent
      vent     EXIT
      drift    -> fork   2 passages to shaft
      incline  -> vent   1 passage to vent

    Timeline
        10  CLOSED: shaft - fork
        10  shaft    EXIT        sees the way to fork closed
        10  fork     -> long1    sees the way to shaft closed, starts a search, turns from shaft
        11  long1    -> long2    passes the search on, turns from fork
        11  drift    -> incline  turns from fork
        12  long2    -> long3    turns from long1
        14  MINER early: leaves fork for long1
        15  fork     -> drift    turns from long1
        15  MINER late: leaves fork for drift
        24  MINER early: leaves long1 for long2
        25  MINER late: leaves drift for incline
        34  MINER early: leaves long2 for long3
        35  MINER late: leaves incline for vent
        44  MINER early: leaves long3 for ramp
        45  MINER late: out by vent
        54  MINER early: leaves ramp for vent
        64  MINER early: out by vent

    Signs at the end
      shaft    EXIT
      fork     -> drift    3 passages to vent
      long1    -> long2    4 passages to vent
      long2    -> long3    3 passages to vent
      long3    -> ramp     2 passages to vent
      ramp     -> vent     1 passage to vent
      vent     EXIT
      drift    -> incline  2 passages to vent
      incline  -> vent     1 passage to vent

    Directed to shelter
      nobody

    Miners
      early: out by vent at 64 (could have been out at 44)
      late: out by vent at 45
      2 of 2 out, the last at 64.

    Messages: 8 sent, 0 lost, 0 duplicated.
    The last change was at tick 15.
    Every junction with a way out is led to an exit, and every other one to shelter.

    """
  expect report("--steps", input: study) == expected
}

test "a sign that's holding still raises itself, and its hold ends after that tick's messages"
    with scenarios {
  study = """
    passage shaft station east shaft
    passage station panel room1
    passage panel room2
    exit shaft
    close shaft station at 10
    close panel room2 at 11
    hold 3

    """
  expected = """
    Signs at the start
      shaft    EXIT
      station  -> shaft    1 passage to shaft
      east     -> shaft    1 passage to shaft
      panel    -> station  2 passages to shaft
      room1    -> panel    3 passages to shaft
      room2    -> panel    3 passages to shaft

    Timeline
        10  CLOSED: shaft - station
        10  shaft    EXIT        sees the way to station closed
        10  station  -> east     sees the way to shaft closed, starts a search [round 1 from station, outward, 0], turns from shaft
        11  CLOSED: panel - room2
        11  panel    -> room1    passes the search on [round 1 from station, outward, -1], turns from station
        11  panel    -> room1    sees the way to room2 closed
        11  room2    SHELTER     sees the way to panel closed, has no passage left [cut off], turns from panel
        12  room1    -> panel    reflects the search [round 1 from station, reflected, 0]
        13  panel    -> room1    starts a search [round 2 from panel, outward, 0]
        14  room1    -> panel    reflects the search [round 2 from panel, reflected, 0]
        14  panel    -> station  turns from room1

    Signs at the end
      shaft    EXIT
      station  -> east     2 passages to shaft
      east     -> shaft    1 passage to shaft
      panel    -> station  3 passages to shaft
      room1    -> panel    4 passages to shaft
      room2    SHELTER

    Directed to shelter
      room2

    Messages: 17 sent, 1 lost, 0 duplicated.
    The last change was at tick 14.
    Every junction with a way out is led to an exit, and every other one to shelter.

    """
  expect report("--heights", input: study) == expected
}

test "SHELTER isn't held back" with scenarios {
  study = """
    passage shaft station panel room1
    passage panel room2
    exit shaft
    close shaft station at 10
    close panel room2 at 12
    hold 5

    """
  expected = """
    Signs at the start
      shaft    EXIT
      station  -> shaft    1 passage to shaft
      panel    -> station  2 passages to shaft
      room1    -> panel    3 passages to shaft
      room2    -> panel    3 passages to shaft

    Timeline
        10  CLOSED: shaft - station
        10  shaft    EXIT        sees the way to station closed
        10  station  -> panel    sees the way to shaft closed, starts a search, turns from shaft
        11  panel    -> room1    passes the search on, turns from station
        12  CLOSED: panel - room2
        12  room1    -> panel    reflects the search
        12  panel    -> room1    sees the way to room2 closed
        12  room2    SHELTER     sees the way to panel closed, has no passage left, turns from panel
        13  panel    -> room1    starts a search
        14  station  -> panel    reflects the search
        14  room1    -> panel    reflects the search
        15  panel    SHELTER     gets its search back from every direction, turns from room1
        16  station  SHELTER     hears of the cutoff, turns from panel
        16  room1    SHELTER     hears of the cutoff, turns from panel

    Signs at the end
      shaft    EXIT
      station  SHELTER
      panel    SHELTER
      room1    SHELTER
      room2    SHELTER

    Directed to shelter
      station, panel, room1
      room2

    Messages: 25 sent, 1 lost, 0 duplicated.
    The last change was at tick 16.
    Every junction with a way out is led to an exit, and every other one to shelter.

    """
  expect report(input: study) == expected
}

test "a turn as a hold ends starts a new hold, and a hold with no turn leaves the sign free"
    with scenarios {
  study = """
    passage shaft fork a1 a2 a3 a4 vent
    passage fork b1 b2 vent
    passage fork c1 c2 vent
    passage b1 side1 side2 side3 vent
    exit shaft vent
    close shaft fork at 10
    close b1 b2 at 17
    hold 5

    """
  expected = """
    Signs at the start
      shaft  EXIT
      fork   -> shaft  1 passage to shaft
      a1     -> fork   2 passages to shaft
      a2     -> a1     3 passages to shaft
      a3     -> a4     2 passages to vent
      a4     -> vent   1 passage to vent
      vent   EXIT
      b1     -> fork   2 passages to shaft
      b2     -> vent   1 passage to vent
      c1     -> fork   2 passages to shaft
      c2     -> vent   1 passage to vent
      side1  -> b1     3 passages to shaft
      side2  -> side3  2 passages to vent
      side3  -> vent   1 passage to vent

    Timeline
        10  CLOSED: shaft - fork
        10  shaft    EXIT        sees the way to fork closed
        10  fork     -> a1       sees the way to shaft closed, starts a search, turns from shaft
        11  a1       -> a2       passes the search on, turns from fork
        11  b1       -> b2       turns from fork
        11  c1       -> c2       turns from fork
        12  a2       -> a3       turns from a1
        15  fork     -> b1       turns from a1
        17  CLOSED: b1 - b2
        17  b1       -> side1    sees the way to b2 closed, passes the search on, turns from b2
        17  b2       -> vent     sees the way to b1 closed
        18  side1    -> side2    turns from b1
        20  fork     -> c1       turns from b1

    Signs at the end
      shaft  EXIT
      fork   -> c1     3 passages to vent
      a1     -> a2     4 passages to vent
      a2     -> a3     3 passages to vent
      a3     -> a4     2 passages to vent
      a4     -> vent   1 passage to vent
      vent   EXIT
      b1     -> side1  4 passages to vent
      b2     -> vent   1 passage to vent
      c1     -> c2     2 passages to vent
      c2     -> vent   1 passage to vent
      side1  -> side2  3 passages to vent
      side2  -> side3  2 passages to vent
      side3  -> vent   1 passage to vent

    Directed to shelter
      nobody

    Messages: 14 sent, 0 lost, 0 duplicated.
    The last change was at tick 20.
    Every junction with a way out is led to an exit, and every other one to shelter.

    """
  expect report(input: study) == expected
}

test "a closure cuts a hold short, and the next one has its full length" with scenarios {
  study = """
    passage shaft fork a shaft
    passage fork b1 b2 b3 b4 shaft
    passage fork c1 c2 shaft
    exit shaft
    close shaft fork at 1
    close fork a at 2 noticed after 1 0
    hold 10

    """
  expected = """
    Signs at the start
      shaft  EXIT
      fork   -> shaft  1 passage to shaft
      a      -> shaft  1 passage to shaft
      b1     -> fork   2 passages to shaft
      b2     -> b1     3 passages to shaft
      b3     -> b4     2 passages to shaft
      b4     -> shaft  1 passage to shaft
      c1     -> fork   2 passages to shaft
      c2     -> shaft  1 passage to shaft

    Timeline
         1  CLOSED: shaft - fork
         1  shaft    EXIT        sees the way to fork closed
         1  fork     -> a        sees the way to shaft closed, starts a search, turns from shaft
         2  CLOSED: fork - a
         2  b1       -> b2       passes the search on, turns from fork
         2  c1       -> c2       turns from fork
         2  a        -> shaft    sees the way to fork closed
         3  fork     -> b1       sees the way to a closed, turns from a
         3  b2       -> b3       turns from b1
        13  fork     -> c1       turns from b1

    Signs at the end
      shaft  EXIT
      fork   -> c1     3 passages to shaft
      a      -> shaft  1 passage to shaft
      b1     -> b2     4 passages to shaft
      b2     -> b3     3 passages to shaft
      b3     -> b4     2 passages to shaft
      b4     -> shaft  1 passage to shaft
      c1     -> c2     2 passages to shaft
      c2     -> shaft  1 passage to shaft

    Directed to shelter
      nobody

    Messages: 9 sent, 1 lost, 0 duplicated.
    The last change was at tick 13.
    Every junction with a way out is led to an exit, and every other one to shelter.

    """
  expect report(input: study) == expected
}

test "a search that comes back from a dead end cuts even a long hold short" with scenarios {
  study = """
    passage shaft a b c
    passage a d shaft
    exit shaft
    close shaft a at 1
    hold 1000

    """
  expected = """
    Signs at the start
      shaft  EXIT
      a      -> shaft  1 passage to shaft
      b      -> a      2 passages to shaft
      c      -> b      3 passages to shaft
      d      -> shaft  1 passage to shaft

    Timeline
         1  CLOSED: shaft - a
         1  shaft    EXIT        sees the way to a closed
         1  a        -> d        sees the way to shaft closed, starts a search, turns from shaft
         2  b        -> c        passes the search on, turns from a
         3  c        -> b        reflects the search
         4  b        -> a        passes the reflection back, turns from c

    Signs at the end
      shaft  EXIT
      a      -> d      2 passages to shaft
      b      -> a      3 passages to shaft
      c      -> b      4 passages to shaft
      d      -> shaft  1 passage to shaft

    Directed to shelter
      nobody

    Messages: 14 sent, 0 lost, 0 duplicated.
    The last change was at tick 4.
    Every junction with a way out is led to an exit, and every other one to shelter.

    """
  expect report(input: study) == expected
}

test "holds that end in the same tick go in the map's order" with scenarios {
  study = """
    passage shaft west w1 w2 w3 ramp vent
    passage shaft east e1 e2 w3
    passage west drift incline vent
    passage east drift
    exit shaft vent
    close shaft east at 10
    close shaft west at 10
    hold 4

    """
  expected = """
    Signs at the start
      shaft    EXIT
      west     -> shaft  1 passage to shaft
      w1       -> west   2 passages to shaft
      w2       -> w1     3 passages to shaft
      w3       -> ramp   2 passages to vent
      ramp     -> vent   1 passage to vent
      vent     EXIT
      east     -> shaft  1 passage to shaft
      e1       -> east   2 passages to shaft
      e2       -> w3     3 passages to vent
      drift    -> west   2 passages to shaft
      incline  -> vent   1 passage to vent

    Timeline
        10  CLOSED: shaft - east
        10  CLOSED: shaft - west
        10  shaft    EXIT        sees the way to east closed
        10  east     -> e1       sees the way to shaft closed, starts a search, turns from shaft
        10  shaft    EXIT        sees the way to west closed
        10  west     -> w1       sees the way to shaft closed, starts a search, turns from shaft
        11  e1       -> e2       passes the search on, turns from east
        11  w1       -> w2       passes the search on, turns from west
        11  drift    -> incline  turns from west
        12  w2       -> w3       turns from w1
        14  west     -> drift    turns from w1
        14  east     -> drift    turns from e1

    Signs at the end
      shaft    EXIT
      west     -> drift    3 passages to vent
      w1       -> w2       4 passages to vent
      w2       -> w3       3 passages to vent
      w3       -> ramp     2 passages to vent
      ramp     -> vent     1 passage to vent
      vent     EXIT
      east     -> drift    3 passages to vent
      e1       -> e2       4 passages to vent
      e2       -> w3       3 passages to vent
      drift    -> incline  2 passages to vent
      incline  -> vent     1 passage to vent

    Directed to shelter
      nobody

    Messages: 16 sent, 0 lost, 0 duplicated.
    The last change was at tick 14.
    Every junction with a way out is led to an exit, and every other one to shelter.

    """
  expect report(input: study) == expected
}

test "a later hold replaces an earlier one, and a turn as it ends counts as the last change"
    with scenarios {
  mine = """
    passage shaft fork long1 long2 long3 ramp vent
    passage fork drift incline vent
    exit shaft vent
    close shaft fork at 10
    hold 5

    """
  study = """
    hold 0
    hold 1000000000
    miner driller at fork from 500

    """
  expected = """
    Signs at the end
      shaft    EXIT
      fork     -> drift    3 passages to vent
      long1    -> long2    4 passages to vent
      long2    -> long3    3 passages to vent
      long3    -> ramp     2 passages to vent
      ramp     -> vent     1 passage to vent
      vent     EXIT
      drift    -> incline  2 passages to vent
      incline  -> vent     1 passage to vent

    Directed to shelter
      nobody

    Miners
      driller: out by vent at 505 (could have been out at 503)
      1 of 1 out, the last at 505.

    Messages: 8 sent, 0 lost, 0 duplicated.
    The last change was at tick 1000000010.
    Every junction with a way out is led to an exit, and every other one to shelter.

    """
  expect report("mine.txt - --summary", input: study, files: [("mine.txt", mine)]) == expected
}

test "a hold can trap a miner who would have got out, and the verdict doesn't show it"
    with scenarios {
  study = """
    passage s a b c d s
    passage a c
    exit s
    close s a at 1
    close c d at 6
    miner m at a from 3

    """
  (hold, fate) = each((0, "out by s at 6"), (5, "shelters in a at 9 (could have been out at 6)"))
  output = report(input: "{study}hold {hold}")
  expect output.contains("\nMiners\n  m: {fate}\n")
  expect output.ends_with("is led to an exit, and every other one to shelter.\n")
}
