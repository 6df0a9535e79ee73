// The files in examples/ and README.md's first study, as they stand.
import server/scenarios
import ./command { report }

const examples = embed "../../examples/"
const readme: [u8] = embed "../../README.md"

const day_shift_report = """
  Signs at the start
    shaft    EXIT
    station  -> shaft    1 passage to shaft
    west     -> station  2 passages to shaft
    crusher  -> east     2 passages to vent
    east     -> vent     1 passage to vent
    vent     EXIT
    store    -> station  2 passages to shaft
    garage   -> store    3 passages to shaft
    south    -> crusher  3 passages to vent
    panel    -> south    4 passages to vent
    room1    -> panel    5 passages to vent
    room3    -> room1    6 passages to vent
    face     -> room3    7 passages to vent
    room2    -> panel    5 passages to vent

  Timeline
      10  CLOSED: east - vent
      10  east     -> crusher  sees the way to vent closed, starts a search, turns from vent
      10  vent     EXIT        sees the way to east closed
      10  MINER fitter: turns back to east
      11  crusher  -> west     turns from east
      50  CLOSED: south - panel
      50  south    -> crusher  sees the way to panel closed
      50  MINER fitter: out by shaft
      52  MINER driller: waits at panel
      53  panel    -> room1    sees the way to south closed, starts a search, turns from south
      54  room1    -> room3    passes the search on, turns from panel
      54  room2    -> room3    passes the search on, turns from panel
      54  MINER loader: out by shaft
      55  panel    -> room2    turns from room1
      55  room3    -> room2    turns from room1
      55  panel    -> room1    turns from room2
      55  room3    -> face     passes the search on, turns from room2
      56  face     -> room3    reflects the search
      57  room3    -> room1    passes the reflection back, turns from face
      58  room1    -> panel    passes the reflection back, turns from room3
      58  room2    -> panel    passes the reflection back, turns from room3
      59  panel    -> room2    turns from room1
      59  room3    -> room2    turns from room1
      59  panel    SHELTER     gets its search back from every direction, turns from room2
      59  room3    -> room1    turns from room2
      60  room1    SHELTER     hears of the cutoff, turns from panel
      60  room2    SHELTER     hears of the cutoff, turns from panel
      61  room3    -> room2    turns from room1
      61  room3    SHELTER     hears of the cutoff, turns from room2
      62  face     SHELTER     hears of the cutoff, turns from room3
      63  MINER driller: shelters in room1
      70  MINER onsetter: out by shaft

  Signs at the end
    shaft    EXIT
    station  -> shaft    1 passage to shaft
    west     -> station  2 passages to shaft
    crusher  -> west     3 passages to shaft
    east     -> crusher  4 passages to shaft
    vent     EXIT
    store    -> station  2 passages to shaft
    garage   -> store    3 passages to shaft
    south    -> crusher  4 passages to shaft
    panel    SHELTER
    room1    SHELTER
    room3    SHELTER
    face     SHELTER
    room2    SHELTER

  Directed to shelter
    panel, room1, room3, face, room2

  Miners
    fitter: out by shaft at 50 (could have been out at 38)
    driller: shelters in room1 at 63
    loader: out by shaft at 54
    onsetter: out by shaft at 70
    3 of 4 out, the last at 70.

  Messages: 56 sent, 0 lost, 0 duplicated.
  The last change was at tick 62.
  Every junction with a way out is led to an exit, and every other one to shelter.

  """

fn between(text: Str, start: Str, end: Str) -> Text {
  rest = text.cut_text(start).1 else panic("the page has no {start}")
  rest.cut_text(end).0
}

test "README.md's first study prints what it shows" with scenarios {
  page = readme.utf8_lossy()
  expect report(input: between(page, "<<'END'\n", "END\n")) == between(page, "```text\n", "```")
}

test "an evacuation of the example mine" with scenarios {
  expect report("salt-mine.txt roof-falls.txt day-shift.txt", files: examples) == day_shift_report
}

test "a later file replaces the walking times that it names, and leaves the others" with scenarios {
  earlier = "walk east vent 3\nwalk 2\nwalk shaft station 4\n"
  later = """
    walk vent east 20
    walk 10
    miner fitter at east from 4
    miner driller at face from 22
    miner loader at room1
    miner onsetter at shaft from 70

    """
  files = examples[..] + [("earlier", earlier.bytes)]
  expect report("salt-mine.txt earlier roof-falls.txt -", input: later, files: files)
    == day_shift_report
}

test "all of the example files together, with a hold" with scenarios {
  expected = """
    Signs at the start
      shaft    EXIT
      station  -> shaft    1 passage to shaft
      west     -> station  2 passages to shaft
      crusher  -> east     2 passages to vent
      east     -> vent     1 passage to vent
      vent     EXIT
      store    -> station  2 passages to shaft
      garage   -> store    3 passages to shaft
      south    -> crusher  3 passages to vent
      panel    -> south    4 passages to vent
      room1    -> panel    5 passages to vent
      room3    -> room1    6 passages to vent
      face     -> room3    7 passages to vent
      room2    -> panel    5 passages to vent

    Timeline
        10  CLOSED: east - vent
        10  east     -> crusher  sees the way to vent closed, starts a search, turns from vent
        10  vent     EXIT        sees the way to east closed
        10  MINER fitter: turns back to east
        15  crusher  -> west     turns from east
        50  CLOSED: south - panel
        50  south    -> crusher  sees the way to panel closed
        50  MINER fitter: out by shaft
        52  MINER driller: waits at panel
        53  panel    -> room1    sees the way to south closed, starts a search, turns from south
        54  MINER loader: out by shaft
        67  room1    -> room3    passes the search on, turns from panel
        68  panel    -> room2    turns from room1
        69  room2    -> room3    passes the search on, turns from panel
        70  MINER onsetter: out by shaft
        73  panel    -> room1    turns from room2
        83  room3    -> room2    turns from room1
        85  room3    -> face     passes the search on, turns from room2
       226  face     -> room3    reflects the search
       249  room3    -> room1    passes the reflection back, turns from face
       254  room2    -> panel    passes the reflection back, turns from room3
       263  room1    -> panel    passes the reflection back, turns from room3
       264  panel    SHELTER     gets its search back from every direction, turns from room1
       266  room3    -> room2    turns from room1
       269  room2    SHELTER     hears of the cutoff, turns from panel
       271  room3    -> room1    turns from room2
       273  MINER driller: shelters in panel
       288  room1    SHELTER     hears of the cutoff, turns from panel
       290  room3    SHELTER     hears of the cutoff, turns from room1
       292  face     SHELTER     hears of the cutoff, turns from room3

    Signs at the end
      shaft    EXIT
      station  -> shaft    1 passage to shaft
      west     -> station  2 passages to shaft
      crusher  -> west     3 passages to shaft
      east     -> crusher  4 passages to shaft
      vent     EXIT
      store    -> station  2 passages to shaft
      garage   -> store    3 passages to shaft
      south    -> crusher  4 passages to shaft
      panel    SHELTER
      room1    SHELTER
      room3    SHELTER
      face     SHELTER
      room2    SHELTER

    Directed to shelter
      panel, room1, room3, face, room2

    Miners
      fitter: out by shaft at 50 (could have been out at 38)
      driller: shelters in panel at 273
      loader: out by shaft at 54
      onsetter: out by shaft at 70
      3 of 4 out, the last at 70.

    Messages: 108 sent, 38 lost, 7 duplicated.
    The last change was at tick 292.
    Every junction with a way out is led to an exit, and every other one to shelter.

    """
  arguments = "salt-mine.txt roof-falls.txt bad-cables.txt day-shift.txt - --seed 7"
  expect report(arguments, input: "hold 5\n", files: examples) == expected
}
