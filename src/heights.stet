// The notional height of a sign, and the rule by which a sign raises it.
//
// This is link reversal in the style of Park and Corson's TORA. A sign that loses its last downhill
// passage starts a search, on a level above all its neighbors. The search spreads to each sign that
// this strands, and a dead end reflects it. If it comes back from every direction, there's no exit.

// A junction's position in the tunnel map.
pub type Junction = Size

// Round 0 is the survey that the signs were installed with, and a later round outranks an earlier.
pub data Search { round: Int, origin: Junction }

// Heights compare by these fields, in order. The junction comes last, so that no passage is flat.
pub data Height {
  is_cut_off: Bool = false,
  search: Search,
  is_reflected: Bool = false,
  offset: Int = 0,
  junction: Junction,
}

Search is Ordered
Height is Ordered

pub const survey = Search { round: 0, origin: 0 }

// The height that a sign is installed with, given how many passages it is from the nearest exit.
pub fn surveyed(junction: Junction, distance: Int?) -> Height {
  offset = distance else return Height { is_cut_off: true, search: survey, junction }
  Height { search: survey, offset, junction }
}

// Whether both are in the same search, and on the same leg of it: outward or reflected.
pub fn Height.is_level_with(self, other: Height) -> Bool {
  @search == other.search and @is_reflected == other.is_reflected
}

pub type Reason =
  | start_search
  | pass_search
  | reflect_search
  | pass_reflection
  | find_cutoff
  | hear_cutoff
  | walled_in

pub data Raise { reason: Reason, height: Height }

pub spec fn Height.is_in(self, search: Search) -> Bool { not @is_cut_off and @search == search }

pub spec fn Height.is_outward(self) -> Bool {
  not @is_cut_off and not @is_reflected and @search > survey
}

// Decides whether a sign that isn't an exit raises itself. `around` has the heights that it has
// heard through its open passages. `awaits_echo` says that it has sent a search outward, and that
// none of its passages has closed since.
pub fn next_raise(own: Height, around: [Height], awaits_echo: Bool) -> Raise? {
  claim (result is none) == (own.is_cut_off or any height in around { height < own })
  claim if result is some(raise) { raise.height > own and raise.height.junction == own.junction }

  // One raise is always enough.
  claim if result is some(raise) {
    raise.height.is_cut_off or any height in around { height < raise.height }
  }

  // If it joins a neighbor's search, it stays below the neighbors that are on its new level.
  claim if result is some(raise) and raise.reason != :start_search and not raise.height.is_cut_off {
    raised = raise.height
    (any height in around {
      height.is_in(raised.search) and (raised.is_reflected or height > raised)
    }) and every height in around { not height.is_level_with(raised) or height > raised }
  }

  // It starts one only if it can neither pass a search on nor reflect it.
  claim if result is some(raise) and raise.reason == :start_search {
    is_stuck = every height in around { height.is_in(own.search) }
    is_all_echo = every height in around { height.is_reflected and not height.is_cut_off }
    if is_stuck {
      not awaits_echo or (is_all_echo and own.search.origin != own.junction)
    } else {
      is_all_echo
    }
  }

  if own.is_cut_off { return none }
  lowest = around.min() else return cut_off(own, :walled_in)
  if lowest < own { return none }

  highest = around.max() else panic("a list that has a lowest has a highest")
  if highest.is_cut_off { return cut_off(own, :hear_cutoff) }

  // A branch of this search may have found an exit beyond the passage that closed, and may still be
  // joined to the other branches. So their reflections prove nothing, and the search starts over.
  if highest.search == own.search and not awaits_echo { return start_search(own, highest) }

  if not lowest.is_level_with(highest) { return pass_on(own, around, highest) }
  if not highest.is_reflected { return reflect(own, highest) }

  is_own_echo = highest.search == own.search and own.search.origin == own.junction
  if is_own_echo { cut_off(own, :find_cutoff) } else { start_search(own, highest) }
}

fn start_search(own: Height, highest: Height) -> Raise {
  search = Search { round: highest.search.round + 1, origin: own.junction }
  Raise { reason: :start_search, height: Height { search, junction: own.junction } }
}

// Rises to just below the neighbors on the highest level, so that only the other passages turn.
fn pass_on(own: Height, around: [Height], highest: Height) -> Raise {
  offset = lowest_level_with(highest, around).offset - 1
  Raise {
    reason: if highest.is_reflected { :pass_reflection } else { :pass_search },
    height: Height { ..highest, offset, junction: own.junction },
  }
}

fn lowest_level_with(highest: Height, around: [Height]) -> Height {
  claim result.is_level_with(highest) and (result == highest or around.has(result))
  claim every height in around { not height.is_level_with(highest) or result <= height }

  var lowest = highest
  for height in around {
    if height.is_level_with(highest) and height < lowest { lowest = height }
  }

  lowest
}

fn reflect(own: Height, highest: Height) -> Raise {
  height = Height { search: highest.search, is_reflected: true, junction: own.junction }
  Raise { reason: :reflect_search, height }
}

fn cut_off(own: Height, reason: Reason) -> Raise {
  Raise { reason, height: Height { ..own, is_cut_off: true } }
}
