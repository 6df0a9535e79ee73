import ./heights { Junction }
import ./mines { Mine, Passage }
import ./studies { Study }

// Builds a mine whose junctions are named by their numbers, and whose first few are its exits.
// Generated passages may repeat, or lead back to their own junction, and those are left out.
pub fn mine_of(junctions: Size, passages: [(Junction, Junction)], exits: Size = 1) -> Mine {
  var mine = Mine()
  for junction in 0..junctions { _ = mine.find_or_add("{junction}") }
  for junction in 0..exits { mine.mark_exit(junction) }
  for (a, b) in passages {
    if a != b and not mine.passages.has(Passage(a, b)) { mine.connect(a, b) }
  }

  mine
}

pub fn study_of(text: Str) -> Study {
  var study = Study {}
  study.add_lines(text)
  study
}
