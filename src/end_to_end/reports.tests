// The report on the signs, and the options that change it.
import server/scenarios
import ./command { report }

test "a run shows the changing arrows, and the chambers directed to shelter" with scenarios {
  expected = """
    Signs at the start
      out  EXIT
      a    -> out  1 passage to out
      b    -> a    2 passages to out
      c    -> b    3 passages to out
      d    -> out  1 passage to out

    Timeline
         1  CLOSED: out - a
         1  out      EXIT        sees the way to a closed
         1  a        -> d        sees the way to out closed, starts a search, turns from out
         2  b        -> c        passes the search on, turns from a
         3  c        -> b        reflects the search
         4  b        -> a        passes the reflection back, turns from c
         9  CLOSED: a - b
         9  a        -> d        sees the way to b closed
         9  b        -> c        sees the way to a closed, starts a search, turns from a
        10  c        -> b        reflects the search
        11  b        SHELTER     gets its search back from every direction, turns from c
        12  c        SHELTER     hears of the cutoff, turns from b

    Signs at the end
      out  EXIT
      a    -> d     2 passages to out
      b    SHELTER
      c    SHELTER
      d    -> out   1 passage to out

    Directed to shelter
      b, c

    Messages: 22 sent, 0 lost, 0 duplicated.
    The last change was at tick 12.
    Every junction with a way out is led to an exit, and every other one to shelter.

    """
  expect report("map fall -", input: "close out a at 1") == expected
}

test "--summary leaves out the timeline, and separate groups shelter separately" with scenarios {
  output = report("--summary map fall -", input: "close b c at 0")
  expect output.starts_with("Signs at the end\n")
  expect output.contains("Directed to shelter\n  b\n  c\n")
  expect report("--summary map").contains("Directed to shelter\n  nobody\n")
}

test "--heights shows each new height" with scenarios {
  output = report("--heights map fall")
  expect output.contains("reflects the search [round 1 from b, reflected, 0]")
  expect output.contains("starts a search [round 1 from b, outward, 0]")
  expect output.contains("hears of the cutoff [cut off]")
}

test "a chamber that loses its only passage shelters at once" with scenarios {
  output = report("map -", input: "passage c e f\nclose e f at 4")
  expect output.contains("4  e        -> c        sees the way to f closed\n")
  expect output.contains("4  f        SHELTER     sees the way to e closed, has no passage left")
}

test "the timeline shows each end of a closure acting after its own lag" with scenarios {
  study = "passage shaft a vent\nexit shaft vent\nclose a shaft at 5 noticed after 30 2\n"
  expected = """
    Signs at the start
      shaft  EXIT
      a      -> shaft  1 passage to shaft
      vent   EXIT

    Timeline
         5  CLOSED: a - shaft
         7  shaft    EXIT        sees the way to a closed
        35  a        -> vent     sees the way to shaft closed, turns from shaft

    Signs at the end
      shaft  EXIT
      a      -> vent  1 passage to vent
      vent   EXIT

    Directed to shelter
      nobody

    Messages: 0 sent, 0 lost, 0 duplicated.
    The last change was at tick 35.
    Every junction with a way out is led to an exit, and every other one to shelter.

    """
  expect report(input: study) == expected
}

test "the timeline's columns line up when a name has wide characters" with scenarios {
  output = report(input: "passage out 北坑道北坑道 b\nexit out\nclose out 北坑道北坑道 at 1")
  expect output.contains("1  北坑道北坑道  -> b             sees")
  expect output.contains("2  b             -> 北坑道北坑道  reflects")
}

test "the final table says where there's a shorter way out than the arrows'" with scenarios {
  // b turns without raising itself, so c never hears that its way has grown longer.
  study = "passage out a b out d c b\nexit out\nclose out b at 1"
  output = report("--summary", input: study)
  expect output.contains("  c    -> b    3 passages to out (the shortest way out has 2)\n")
  expect output.count("shortest") == 1
}

test "junctions that the map never joins to an exit shelter from the start" with scenarios {
  study = """
    passage shaft a b shaft d c b
    passage sump old
    exit shaft
    close shaft b at 1

    """
  expected = """
    Signs at the start
      shaft  EXIT
      a      -> shaft  1 passage to shaft
      b      -> shaft  1 passage to shaft
      d      -> shaft  1 passage to shaft
      c      -> b      2 passages to shaft
      sump   SHELTER
      old    SHELTER

    Timeline
         1  CLOSED: shaft - b
         1  shaft    EXIT        sees the way to b closed
         1  b        -> a        sees the way to shaft closed, turns from shaft

    Signs at the end
      shaft  EXIT
      a      -> shaft  1 passage to shaft
      b      -> a      2 passages to shaft
      d      -> shaft  1 passage to shaft
      c      -> b      3 passages to shaft (the shortest way out has 2)
      sump   SHELTER
      old    SHELTER

    Directed to shelter
      sump, old

    Messages: 0 sent, 0 lost, 0 duplicated.
    The last change was at tick 1.
    Every junction with a way out is led to an exit, and every other one to shelter.

    """
  expect report(input: study) == expected
}

test "a settled route can be many times the shortest" with scenarios {
  drift = List.filled_by(100, at => "{at + 1}").join(" ")
  study = "passage shaft a b c vent\npassage a {drift} shaft\nexit shaft vent\nclose shaft a at 1"
  output = report("--summary", input: study)
  expect output.contains("100 passages to shaft (the shortest way out has 4)\n")
}
