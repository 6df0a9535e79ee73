import random
import ./helpers { mine_of, names, random_study }
import ./models
import ./walks

test "the table says where each arrow leads, and if there's a shorter way" {
  mine = mine_of(9, [(0, 1), (1, 2), (2, 0), (2, 3), (3, 4), (4, 5), (5, 6), (6, 7), (7, 8)])
  displays: List<Display> = [
    :exit,
    :arrow(0),
    :arrow(1),
    :arrow(2),
    :arrow(3),
    :shelter,
    :arrow(5),
    :arrow(8),
    :arrow(7),
  ]
  expected = """
      0  EXIT
      1  -> 0     1 passage to 0
      2  -> 1     2 passages to 0 (the shortest way out has 1)
      3  -> 2     leads into the closed passage 3 - 2
      4  -> 3     leads into the closed passage 3 - 2
      5  SHELTER
      6  -> 5     leads to shelter at 5
      7  -> 8     leads in a circle
      8  -> 7     leads in a circle

    """
  expect Report(mine, false).signs(walks.outcomes(mine, Set.of([Passage(2, 3)]), displays))
    == expected
}

test "a closure splits those who shelter, unless there's a way around it" {
  mine = mine_of(8, [(0, 1), (1, 3), (3, 5), (5, 1), (5, 2), (2, 6), (6, 4), (4, 7)])
  closed = Set.of([Passage(0, 1), Passage(1, 3), Passage(5, 2), Passage(4, 7)])
  displays = List.filled_by(8, at => if at == 0 { Display.exit } else { Display.shelter })
  expect Report(mine, false).shelters(walks.outcomes(mine, closed, displays), closed)
    == "  1, 3, 5\n  2, 4, 6\n  7\n"
}

test "each count of messages has its own label" {
  expect messages(Traffic { sent: 9, lost: 2, duplicated: 1 }, none, true)
    == "Messages: 9 sent, 2 lost, 1 duplicated.\n"
}

// Signs that point anywhere, to reach the mistakes that real signs seldom make.
fn random_displays(edit rng: random.Rng, mine: Mine) -> List<Display> {
  shelter_percent = rng.below(100)
  mine.places.map(place => {
    if place.is_exit { return Display.exit }
    if rng.below(100) < shelter_percent { return Display.shelter }
    Display.arrow(place.neighbors[rng.below(place.neighbors.size)])
  })
}

fn expected_rows(mine: Mine, closed: Set<Passage>, displays: [Display]) -> List<Text> {
  distances = models.distances(mine, closed)
  List.filled_by(displays.size, at => {
    if displays[at] is :exit { return "{at} EXIT" }
    :arrow(next) = displays[at] else return "{at} SHELTER"
    (end, passages) = models.walk(closed, displays, at)
    shortcut = if distances[at] is some(fewest) and fewest != passages {
      " (the shortest way out has {fewest})"
    } else {
      ""
    }

    destination = match displays[end] {
      :exit => "{passages.with_noun("passage", "passages")} to {end}{shortcut}"
      :shelter => "leads to shelter at {end}"
      :arrow(_) if passages == displays.size => "leads in a circle"
      :arrow(to) => "leads into the closed passage {end} - {to}"
    }

    "{at} -> {next} {destination}"
  })
}

test "the final report agrees with a model, whatever the signs show" (seed: u32) {
  var rng = random.new(seed)
  study = random_study(edit rng)
  closed = Set.of(study.closures.keys())
  displays = random_displays(edit rng, study.mine)
  report = Report(study.mine, false)
  outcomes = walks.outcomes(study.mine, closed, displays)

  rows = report.signs(outcomes).lines().map(line => line.words().list().join(" "))
  expect rows == expected_rows(study.mine, closed, displays)

  groups = models.shelters(study.mine, closed, displays).map(group => "  {names(group)}\n")
  expect report.shelters(outcomes, closed)
    == if groups.is_empty() { "  nobody\n" } else { groups.join("") }

  misled = models.misled(study.mine, closed, displays)
  if misled.is_empty() {
    expect report.verdict(outcomes).starts_with("Every junction")
  } else {
    expect report.verdict(outcomes) == "MISLED: {names(misled)}\n"
  }
}
