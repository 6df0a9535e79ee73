// Messages that are lost, repeated, delayed or jammed, and the verdict on the signs that they
// leave.
import random
import server/scenarios { CommandResult }
import /src/helpers { names, random_study_with_dead_cables, study_of, text_of }
import /src/models
import /src/simulations { Simulation }
import ./command { arrows, report }

test "message faults change the timeline by the seed, but not who shelters" with scenarios {
  faults = "lose 40%\nduplicate 20%\ndelay 1 to 9"
  first = report("--seed 1 map fall -", input: faults)
  second = report("--seed 2 map fall -", input: faults)
  expect first == report("map fall -", input: faults) and first != second
  for output in [first, second] { expect output.contains("Directed to shelter\n  b, c\n") }
}

test "a message takes as long as the study says, and its duplicate arrives too" with scenarios {
  study = "passage shaft a b\nexit shaft\nclose shaft a at 5000\ndelay 4\nduplicate 100%\n"
  expected = """
    Signs at the start
      shaft  EXIT
      a      -> shaft  1 passage to shaft
      b      -> a      2 passages to shaft

    Timeline
      5000  CLOSED: shaft - a
      5000  shaft    EXIT        sees the way to a closed
      5000  a        -> b        sees the way to shaft closed, starts a search, turns from shaft
      5004  b        -> a        reflects the search
      5008  a        SHELTER     gets its search back from every direction, turns from b
      5012  b        SHELTER     hears of the cutoff, turns from a

    Signs at the end
      shaft  EXIT
      a      SHELTER
      b      SHELTER

    Directed to shelter
      a, b

    Messages: 12 sent, 0 lost, 12 duplicated.
    The last change was at tick 5012.
    Every junction with a way out is led to an exit, and every other one to shelter.

    """
  expect report(input: study) == expected
}

test "a later file can mend the cables" with scenarios {
  worst = "passage shaft a b\nexit shaft\nclose shaft a at 5\nlose 100%\nduplicate 100%\ndelay 9\n"
  mended = "lose 0%\nduplicate 0%\ndelay 2\n"
  expected = """
    Signs at the start
      shaft  EXIT
      a      -> shaft  1 passage to shaft
      b      -> a      2 passages to shaft

    Timeline
         5  CLOSED: shaft - a
         5  shaft    EXIT        sees the way to a closed
         5  a        -> b        sees the way to shaft closed, starts a search, turns from shaft
         7  b        -> a        reflects the search
         9  a        SHELTER     gets its search back from every direction, turns from b
        11  b        SHELTER     hears of the cutoff, turns from a

    Signs at the end
      shaft  EXIT
      a      SHELTER
      b      SHELTER

    Directed to shelter
      a, b

    Messages: 8 sent, 0 lost, 0 duplicated.
    The last change was at tick 11.
    Every junction with a way out is led to an exit, and every other one to shelter.

    """
  expect report("worst.txt mended.txt", files: [("worst.txt", worst), ("mended.txt", mended)])
    == expected
}

test "a later file replaces the faults that it names, and leaves the others" with scenarios {
  earlier = ["lose 30%", "duplicate 50%", "delay 3 to 6"]
  later = each("lose 0%", "lose 60%", "duplicate 0%", "duplicate 90%", "delay 4", "delay 1 to 9")
  merged = earlier.map(line => if line.cut(' ').0 == later.cut(' ').0 { later } else { line })
  expect report("map fall earlier -", input: later, files: [("earlier", earlier.join("\n"))])
    == report("map fall -", input: merged.join("\n"))
}

test "a cable that never works again ends the run, and the misled are named" with scenarios {
  fault = each("jam b c from 0", "lose 100%")
  run = arrows("map fall -", input: fault)
  expect run.exit_code == 1 and run.stdout.contains("  c    -> b    leads in a circle\n")
  expect run.stdout.ends_with("never settle, because some can never get through.\nMISLED: b, c\n")
}

test "junctions that have a way out are misled if a dead cable leaves them circling"
    with scenarios {
  // Every junction here still has a way out, but a and b have to turn to find it.
  ring = "passage out a b c d out\nexit out\nclose out a at 1\n"
  run = arrows(input: "{ring}jam a b from 0")
  expect run.exit_code == 1 and run.stdout.ends_with("\nMISLED: a, b\n")
  expect run.stdout.contains("Directed to shelter\n  nobody\n")
}

test "a junction with no way out is misled even if its arrow leads to shelter" with scenarios {
  run = arrows("map fall -", input: "jam b c from 12")
  expect run.exit_code == 1 and run.stdout.ends_with("\nMISLED: c\n")
  expect run.stdout.contains("  c    -> b     leads to shelter at b\n")
}

test "a sign that never hears of a cutoff keeps its arrow" with scenarios {
  study = """
    passage shaft a b c
    exit shaft
    close a b at 9
    jam b c from 12

    """
  expected = """
    Signs at the start
      shaft  EXIT
      a      -> shaft  1 passage to shaft
      b      -> a      2 passages to shaft
      c      -> b      3 passages to shaft

    Timeline
         9  CLOSED: a - b
         9  a        -> shaft    sees the way to b closed
         9  b        -> c        sees the way to a closed, starts a search, turns from a
        10  c        -> b        reflects the search
        11  b        SHELTER     gets its search back from every direction, turns from c

    Signs at the end
      shaft  EXIT
      a      -> shaft  1 passage to shaft
      b      SHELTER
      c      -> b      leads to shelter at b

    Directed to shelter
      b

    Messages: 5 sent, 2 lost, 0 duplicated.
    The last change was at tick 11.
    Messages never settle, because some can never get through.
    MISLED: c

    """
  expect arrows(input: study) == CommandResult { exit_code: 1, stdout: expected }
}

test "the signs can all be right although a cutoff is never acknowledged" with scenarios {
  run = arrows("map fall -", input: "jam b c from 13")
  expect run.exit_code == 0 and run.stdout.contains("Directed to shelter\n  b, c\n")
  expect run.stdout.contains("\nMessages never settle")
}

test "the summary and the exit code agree with a model, when cables are dead" (seed: u32)
    with scenarios {
  var rng = random.new(seed)
  study = random_study_with_dead_cables(edit rng)
  expect study_of(text_of(study)) == study

  var simulation = Simulation(study, 1)
  simulation.finish()
  displays = simulation.network.signs.map(sign => sign.display())
  closed = Set.of(study.closures.keys())
  groups = models.shelters(study.mine, closed, displays)
  misled = models.misled(study.mine, closed, displays)
  run = arrows("--summary", input: text_of(study))
  lines = if groups.is_empty() { "nobody" } else { groups.map(names).join("\n  ") }
  expect run.stdout.contains("Directed to shelter\n  {lines}\n\n")
  expect run.stdout.contains("Messages never settle") != simulation.network.is_quiet()
  if misled.is_empty() {
    expect run.exit_code == 0 and run.stdout.ends_with("and every other one to shelter.\n")
  } else {
    expect run.exit_code == 1 and run.stdout.ends_with("\nMISLED: {names(misled)}\n")
  }
}
