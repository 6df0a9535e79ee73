// Why a search that comes back from every direction has been everywhere that it could go.
//
// A sign that joins a search stands below the one that it heard it from, its parent, and so gives
// that one a downhill passage. The parent can't reflect until the child has, unless the passage
// between them closes, and then the parent no longer awaits the echo. So when the origin is
// surrounded, every other sign that joined has reflected, and did so with all its neighbors joined.
part of networks

spec fn has_joined(attained: SpecSet<Height>, junction: Junction, search: Search) -> Bool {
  any height in attained.keys() { height.junction == junction and height.is_in(search) }
}

spec fn has_reflected(attained: SpecSet<Height>, junction: Junction, search: Search) -> Bool {
  any height in attained.keys() {
    height.junction == junction and height.is_in(search) and height.is_reflected
  }
}

spec fn sees_in(all: [Sign], junction: Junction, neighbor: Junction, search: Search) -> Bool {
  heard_of(all, junction, neighbor) is some(heard) and heard.is_in(search)
}

// Exits join no search, and any other sign joins each one once at most, no higher than its origin.
spec fn is_orderly(all: [Sign], attained: SpecSet<Height>) -> Bool {
  (every sign in all {
    (if sign.is_exit { sign.height.is_in(survey) })
      and if sign.awaits_echo { sign.height.is_outward() }
  })
    and (every height in attained.keys() {
      height.search >= survey and if height.is_outward() { height.offset <= 0 }
    })
    and every a in attained.keys() {
      every b in attained.keys() {
        if a.is_outward() and b.is_outward() and a.junction == b.junction and a.search == b.search {
          a == b
        }
      }
    }
}

// A sign that awaits an echo still has its passage to each neighbor that heard the search from it.
spec fn keeps_listeners(all: [Sign]) -> Bool {
  every junction, sign in all {
    every neighbor: Junction {
      if sign.awaits_echo and sees_in(all, neighbor, junction, sign.height.search) {
        sees_open(all, junction, neighbor)
      }
    }
  }
}

// A search spreads no further from a sign that has reflected it.
spec fn stops_at_reflections(all: [Sign], attained: SpecSet<Height>) -> Bool {
  every height in attained.keys() {
    every neighbor: Junction {
      if height.is_reflected
          and not height.is_cut_off
          and (sees_open(all, height.junction, neighbor)
            or sees_in(all, neighbor, height.junction, height.search)) {
        has_joined(attained, neighbor, height.search)
      }
    }
  }
}

spec fn is_pending(attained: SpecSet<Height>, height: Height) -> Bool {
  attained.has(height)
    and height.is_outward()
    and not has_reflected(attained, height.junction, height.search)
}

spec fn is_parent(all: [Sign], attained: SpecSet<Height>, parent: Height, child: Height) -> Bool {
  is_pending(attained, parent)
    and parent.search == child.search
    and parent.offset > child.offset
    and heard_of(all, child.junction, parent.junction) is some(heard)
    and heard >= parent
}

spec fn has_parent(all: [Sign], attained: SpecSet<Height>, child: Height) -> Bool {
  opaque

  any parent in attained.keys() { is_parent(all, attained, parent, child) }
}

// Until a sign reflects a search, nor does its parent.
spec fn parents_wait(all: [Sign], attained: SpecSet<Height>) -> Bool {
  opaque

  every child in attained.keys() {
    if is_pending(attained, child) and child.junction != child.search.origin {
      has_parent(all, attained, child)
    }
  }
}

spec fn searches_are_sound(all: [Sign], attained: SpecSet<Height>) -> Bool {
  is_orderly(all, attained)
    and keeps_listeners(all)
    and stops_at_reflections(all, attained)
    and parents_wait(all, attained)
}

proof fn stays_orderly(step: Step) {
  require step.is_valid()
  claim is_orderly(step.after, step.attained)

  sign = step.after[step.at]
  prove every _, link in sign.links { step.attained_before.has(link.heard) } by {
    what_changes(step)
  }

  prove if sign.height.is_outward() { sign.height.offset <= 0 }
}

proof fn still_keeps_listeners(step: Step) {
  require step.is_valid()
  claim keeps_listeners(step.after)

  what_changes(step)
}

// A sign can't first learn of a search from a neighbor that has reflected it.
proof fn news_is_not_reflected(step: Step, neighbor: Junction, search: Search) {
  require step.is_valid() and sees_in(step.after, step.at, neighbor, search)
  require not step.before[step.at].height.is_cut_off and search > step.before[step.at].height.search
  claim not has_reflected(step.attained_before, neighbor, search)

  what_changes(step)
  prove not has_joined(step.attained_before, step.at, search)
}

proof fn reflection_has_no_way_on(step: Step, height: Height, neighbor: Junction) {
  require step.is_valid()
    and step.attained.has(height)
    and height.is_reflected
    and not height.is_cut_off
  require sees_open(step.after, height.junction, neighbor)
    or sees_in(step.after, neighbor, height.junction, height.search)
  claim has_joined(step.attained_before, neighbor, height.search)

  what_changes(step)
  sign = step.after[step.at]
  if not step.attained_before.has(height) {
    prove height == sign.height and height != step.before[step.at].height
    if height.search != step.before[step.at].height.search {
      prove every other, link in sign.links {
        if link.heard.is_in(height.search) { not link.heard.is_reflected }
      } by {
        news_is_not_reflected(step, other, height.search)
      }
    }

    prove sees_open(step.after, step.at, neighbor)
  }
}

// Whether this step's sign has its search back from all around, and so stops awaiting it.
spec fn Step.ends_wait(self) -> Bool {
  @at < @before.size
    and @at < @after.size
    and @before[@at].awaits_echo
    and @event is not :closed(_)
    and every _, link in @after[@at].links {
      link.is_closed
        or (link.heard.is_in(@before[@at].height.search) and link.heard >= @before[@at].height)
    }
}

proof fn children_have_reflected(step: Step, parent: Height, child: Height) {
  require step.is_valid() and step.ends_wait()
  require is_pending(step.attained_before, child)
    and child.search == step.before[step.at].height.search
  require is_parent(step.before, step.attained_before, parent, child)
  claim parent.junction != step.at

  what_changes(step)
  if parent.junction == step.at {
    prove parent == step.before[step.at].height
    prove sees_in(step.before, child.junction, step.at, child.search)
    heard = step.after[step.at].links[child.junction].heard
    prove step.attained_before.has(heard) and heard.junction == child.junction

    // The child has risen within this search, which it can only do by reflecting it.
    prove heard.is_in(child.search) and heard > child
    prove heard.is_reflected
  }
}

proof fn parent_still_waits(step: Step, child: Height) {
  require step.is_valid()
    and is_pending(step.attained, child)
    and child.junction != child.search.origin
  claim has_parent(step.after, step.attained, child)

  what_changes(step)
  sign = step.after[step.at]
  if step.attained_before.has(child) {
    prove is_pending(step.attained_before, child)
    prove has_parent(step.before, step.attained_before, child)
    prove every parent in step.attained_before.keys() {
      if is_parent(step.before, step.attained_before, parent, child) {
        is_parent(step.after, step.attained, parent, child)
      }
    } by {
      if has_reflected(step.attained, parent.junction, parent.search) {
        prove parent.junction == step.at
          and sign.height.is_in(parent.search)
          and sign.height.is_reflected
        prove sign.height != step.before[step.at].height
        prove parent.search == step.before[step.at].height.search
        children_have_reflected(step, parent, child)
      }
    }
  } else {
    prove child == sign.height and child != step.before[step.at].height
    prove every neighbor, link in sign.links {
      if link.heard.is_in(child.search)
          and not link.heard.is_reflected
          and link.heard.offset > child.offset {
        is_parent(step.after, step.attained, link.heard, child)
      }
    } by {
      news_is_not_reflected(step, neighbor, child.search)
    }
  }
}

proof fn searches_stay_sound(step: Step) {
  require step.is_valid()
  claim searches_are_sound(step.after, step.attained)

  stays_orderly(step)
  still_keeps_listeners(step)
  prove every height in step.attained.keys() {
    every neighbor: Junction {
      if height.is_reflected
          and not height.is_cut_off
          and (sees_open(step.after, height.junction, neighbor)
            or sees_in(step.after, neighbor, height.junction, height.search)) {
        has_joined(step.attained, neighbor, height.search)
      }
    }
  } by {
    reflection_has_no_way_on(step, height, neighbor)
  }

  prove every child in step.attained.keys() {
    if is_pending(step.attained, child) and child.junction != child.search.origin {
      has_parent(step.after, step.attained, child)
    }
  } by {
    parent_still_waits(step, child)
  }
}
