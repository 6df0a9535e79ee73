// Why a sign can't go on rising: each raise takes it a rung up a ladder that has two for each
// search.
part of networks

spec fn searches_up_to(searches: [Search], last: Search) -> Int {
  claim 0 <= result <= searches.size

  searches.count(search => search <= last)
}

spec fn rung(searches: [Search], height: Height) -> Int {
  2 * searches_up_to(searches, height.search) - Int(height.is_outward()) + Int(height.is_cut_off)
}

spec fn raises_are_ranked(all: [Sign], attained: SpecSet<Height>, history: History) -> Bool {
  opaque

  (every height in attained.keys() {
    height.search == survey or history.searches.has(height.search)
  })
    and every sign in all {
      history.raised.count_of(sign.height.junction) <= rung(history.searches, sign.height)
    }
}

proof fn raise_climbs(step: Step, searches: [Search]) {
  require step.is_valid() and step.after[step.at].height != step.before[step.at].height
  require step.after[step.at].height.search == survey
    or searches.has(step.after[step.at].height.search)
  claim rung(searches, step.before[step.at].height) < rung(searches, step.after[step.at].height)
}

proof fn raises_stay_ranked(step: Step, reason: Reason?, history: History) {
  require step.is_for(reason) and raises_are_ranked(step.before, step.attained_before, history)
  claim raises_are_ranked(
    step.after,
    step.attained,
    history.after(step.event, reason, step.after[step.at].height),
  )

  what_changes(step)
  own = step.after[step.at].height
  searches = history.after(step.event, reason, own).searches
  prove own.search == survey or searches.has(own.search)
  prove every sign in step.before {
    rung(history.searches, sign.height) <= rung(searches, sign.height)
  }

  if reason is not none { raise_climbs(step, searches) }
}
