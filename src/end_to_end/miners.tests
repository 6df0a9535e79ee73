// The miners' lines of the timeline, and their section of the report.
import random
import server/scenarios { CommandResult }
import /src/helpers { random_evacuation, text_of }
import /src/models
import /src/studies { Study }
import ./command { arrows, report }

test "miners walk when nothing changes, and the signs don't know that a passage is slow"
    with scenarios {
  study = """
    passage shaft a b vent
    exit shaft vent
    walk a shaft 30
    miner fitter at a from 2

    """
  expected = """
    Signs at the start
      shaft  EXIT
      a      -> shaft  1 passage to shaft
      b      -> vent   1 passage to vent
      vent   EXIT

    Timeline
        32  MINER fitter: out by shaft

    Signs at the end
      shaft  EXIT
      a      -> shaft  1 passage to shaft
      b      -> vent   1 passage to vent
      vent   EXIT

    Directed to shelter
      nobody

    Miners
      fitter: out by shaft at 32 (could have been out at 4)
      1 of 1 out, the last at 32.

    Messages: 0 sent, 0 lost, 0 duplicated.
    Every junction with a way out is led to an exit, and every other one to shelter.

    """
  expect report(input: study) == expected
}

test "--steps shows each departure, after its tick's other lines and in the miners' order"
    with scenarios {
  study = """
    passage shaft a b vent
    exit shaft vent
    walk 5
    close shaft a at 6 noticed after 0 10
    miner third at a from 6
    miner first at a
    miner second at a from 1

    """
  expected = """
    Signs at the start
      shaft  EXIT
      a      -> shaft  1 passage to shaft
      b      -> vent   1 passage to vent
      vent   EXIT

    Timeline
         0  MINER first: leaves a for shaft
         1  MINER second: leaves a for shaft
         5  MINER first: out by shaft
         6  CLOSED: shaft - a
         6  shaft    EXIT        sees the way to a closed
         6  MINER third: waits at a
         6  MINER second: turns back to a
        11  MINER second: waits at a
        16  a        -> b        sees the way to shaft closed, starts a search, turns from shaft
        16  MINER third: leaves a for b
        16  MINER second: leaves a for b
        21  MINER third: leaves b for vent
        21  MINER second: leaves b for vent
        26  MINER third: out by vent
        26  MINER second: out by vent

    Signs at the end
      shaft  EXIT
      a      -> b     2 passages to vent
      b      -> vent  1 passage to vent
      vent   EXIT

    Directed to shelter
      nobody

    Miners
      third: out by vent at 26 (could have been out at 16)
      first: out by shaft at 5
      second: out by vent at 26 (could have been out at 11)
      3 of 3 out, the last at 26.

    Messages: 2 sent, 0 lost, 0 duplicated.
    The last change was at tick 16.
    Every junction with a way out is led to an exit, and every other one to shelter.

    """
  expect report("--steps", input: study) == expected
}

test "a miner who's led the wrong way may be cut off" with scenarios {
  study = """
    passage shaft a b c d vent
    exit shaft vent
    walk 4
    close shaft a at 7
    close b c at 12
    miner b at b

    """
  expected = """
    Signs at the start
      shaft  EXIT
      a      -> shaft  1 passage to shaft
      b      -> a      2 passages to shaft
      c      -> d      2 passages to vent
      d      -> vent   1 passage to vent
      vent   EXIT

    Timeline
         0  MINER b: leaves b for a
         4  MINER b: leaves a for shaft
         7  CLOSED: shaft - a
         7  shaft    EXIT        sees the way to a closed
         7  a        -> b        sees the way to shaft closed, starts a search, turns from shaft
         7  MINER b: turns back to a
         8  b        -> c        passes the search on, turns from a
        10  MINER b: leaves a for b
        12  CLOSED: b - c
        12  b        -> a        sees the way to c closed, starts a search, turns from c
        12  c        -> d        sees the way to b closed
        13  a        -> b        reflects the search
        14  b        SHELTER     gets its search back from every direction, turns from a
        14  MINER b: shelters in b
        15  a        SHELTER     hears of the cutoff, turns from b

    Signs at the end
      shaft  EXIT
      a      SHELTER
      b      SHELTER
      c      -> d     2 passages to vent
      d      -> vent  1 passage to vent
      vent   EXIT

    Directed to shelter
      a, b

    Miners
      b: shelters in b at 14 (could have been out at 12)
      0 of 1 out.

    Messages: 14 sent, 0 lost, 0 duplicated.
    The last change was at tick 15.
    Every junction with a way out is led to an exit, and every other one to shelter.

    """
  expect report("--steps", input: study) == expected
}

test "miners who circle for a billion ticks get out when the jam ends" with scenarios {
  study = """
    passage shaft a b c d vent
    passage b room
    exit shaft vent
    close shaft a at 2
    jam a b from 0 until 1000000000
    miner driller at room
    miner fitter at room from 1

    """
  expected = """
    Signs at the end
      shaft  EXIT
      a      -> b     4 passages to vent
      b      -> c     3 passages to vent
      c      -> d     2 passages to vent
      d      -> vent  1 passage to vent
      vent   EXIT
      room   -> b     4 passages to vent

    Directed to shelter
      nobody

    Miners
      driller: out by vent at 1000000004 (could have been out at 4)
      fitter: out by vent at 1000000005 (could have been out at 5)
      2 of 2 out, the last at 1000000005.

    Messages: 11 sent, 1 lost, 0 duplicated.
    The last change was at tick 1000000002.
    Every junction with a way out is led to an exit, and every other one to shelter.

    """
  expect report("--summary", input: study) == expected
}

test "miners who circle for good are followed for one lap after the last change" with scenarios {
  study = """
    passage shaft a b c d vent
    passage b room
    exit shaft vent
    close shaft a at 2
    jam a b from 0
    walk 2
    miner driller at room
    miner fitter at b
    miner loader at room from 3
    miner pumper at d

    """
  expected = """
    Signs at the start
      shaft  EXIT
      a      -> shaft  1 passage to shaft
      b      -> a      2 passages to shaft
      c      -> d      2 passages to vent
      d      -> vent   1 passage to vent
      vent   EXIT
      room   -> b      3 passages to shaft

    Timeline
         0  MINER driller: leaves room for b
         0  MINER fitter: leaves b for a
         0  MINER pumper: leaves d for vent
         2  CLOSED: shaft - a
         2  shaft    EXIT        sees the way to a closed
         2  a        -> b        sees the way to shaft closed, starts a search, turns from shaft
         2  MINER driller: leaves b for a
         2  MINER fitter: leaves a for b
         2  MINER pumper: out by vent
         3  MINER loader: leaves room for b
         4  MINER driller: leaves a for b
         4  MINER fitter: leaves b for a
         5  MINER loader: leaves b for a
         7  MINER loader: leaves a for b

    Signs at the end
      shaft  EXIT
      a      -> b     leads in a circle
      b      -> a     leads in a circle
      c      -> d     2 passages to vent
      d      -> vent  1 passage to vent
      vent   EXIT
      room   -> b     leads in a circle

    Directed to shelter
      nobody

    Miners
      driller: CIRCLING a, b (could have been out at 8)
      fitter: CIRCLING a, b (could have been out at 6)
      loader: CIRCLING a, b (could have been out at 11)
      pumper: out by vent at 2
      1 of 4 out, the last at 2.

    Messages: 1 sent, 1 lost, 0 duplicated.
    The last change was at tick 2.
    Messages never settle, because some can never get through.
    MISLED: a, b, room

    """
  expect arrows("--steps", input: study) == CommandResult { exit_code: 1, stdout: expected }
}

test "miners add the models' lines to the report, and change nothing else" (seed: u32)
    with scenarios {
  var rng = random.new(seed)
  study = random_evacuation(edit rng)
  deserted = Study {
    mine: study.mine,
    closures: study.closures,
    faults: study.faults,
    hold: study.hold,
  }

  (steps, section) = models.evacuation(study, seed)
  for options in ["--heights", "--steps", "--steps --summary"] {
    plain = arrows("{options} --seed {seed}", input: text_of(deserted))
    var sections: List<Text> = plain.stdout.split_text("\n\n").map(part => "{part}")
    sections.insert(sections.size - 1, section)
    if sections[1].strip_prefix("Timeline\n") is some(timeline) {
      var lines = timeline.lines().map(line => "{line}")
      lines.extend(steps.filter(line => options == "--steps" or not line.contains("leaves")))
      lines.sort_by(line => line[..6].trim().to_int() else panic("a line starts with its time"))
      sections[1] = "Timeline\n{lines.join("\n")}"
    }

    expect arrows("{options} --seed {seed}", input: text_of(study))
      == CommandResult { exit_code: plain.exit_code, stdout: sections.join("\n\n") }
  }
}
