// Why a sign only starts a search if it has seen a closure since its last one.
//
// Any other sign has an anchor: the neighbor that it heard its search from, or at first one that's
// nearer an exit. The anchor only reflects that search after the sign has, and from below it. So
// the search can't strand the sign again while the passage between them is open.
part of networks

spec fn is_anchor(all: [Sign], attained: SpecSet<Height>, anchor: Height, own: Height) -> Bool {
  attained.has(anchor)
    and anchor.is_in(own.search)
    and sees_open(all, own.junction, anchor.junction)
    and heard_of(all, own.junction, anchor.junction) is some(heard)
    and heard >= anchor
    and every height in attained.keys() {
      if height.is_in(own.search) {
        (if height.junction == own.junction and height.is_outward() { height < anchor })
          and if height.junction == anchor.junction and not height.is_outward() { height < own }
      }
    }
}

spec fn has_anchor(all: [Sign], attained: SpecSet<Height>, own: Height) -> Bool {
  opaque

  any anchor in attained.keys() { is_anchor(all, attained, anchor, own) }
}

spec fn leads_search(sign: Sign) -> Bool { sign.awaits_echo and sign.height.offset == 0 }

// Whether no message can make this sign start a search.
spec fn is_steady(all: [Sign], attained: SpecSet<Height>, sign: Sign) -> Bool {
  sign.is_exit
    or sign.height.is_cut_off
    or leads_search(sign)
    or (has_anchor(all, attained, sign.height) and sign.awaits_echo == sign.height.is_outward())
}

spec fn origins_are_highest(attained: SpecSet<Height>) -> Bool {
  every height in attained.keys() {
    if height.is_outward() and height.offset == 0 { height.junction == height.search.origin }
  }
}

spec fn unshaken_are_steady(
  all: [Sign],
  attained: SpecSet<Height>,
  shaken: SpecSet<Junction>,
) -> Bool {
  opaque

  origins_are_highest(attained)
    and every junction, sign in all { shaken.has(junction) or is_steady(all, attained, sign) }
}

proof fn starts_steady(all: [Sign], attained: SpecSet<Height>) {
  require is_truthful(all, attained) and every sign in all { not sign.awaits_echo }
  require every height in attained.keys() {
    height.search == survey and height == all[height.junction].height
  }

  claim unshaken_are_steady(all, attained, SpecSet<Junction>())

  prove every sign in all { is_steady(all, attained, sign) }
}

// Whether the step is valid, and its sign rose for this reason, or else stayed where it was.
spec fn Step.is_for(self, reason: Reason?) -> Bool {
  if not @is_valid() { return false }
  former = @before[@at]
  sign = @after[@at]
  if reason is none { return sign.height == former.height }
  if sign.height == former.height or signs.leads_below(sign.links, former.height) { return false }
  if reason != :start_search {
    return sign.height.is_cut_off or sign.has_joined_from_below()
  }

  sign.had_to_search(former.height, former.awaits_echo and @event is not :closed(_))
}

proof fn anchor_holds(step: Step, reason: Reason?, junction: Junction, anchor: Height) {
  require step.is_for(reason) and junction < step.before.size
  require junction != step.at or step.event is not :closed(_)
  require is_anchor(step.before, step.attained_before, anchor, step.before[junction].height)
  require step.after[junction].height.is_in(anchor.search)
  claim is_anchor(step.after, step.attained, anchor, step.after[junction].height)

  what_changes(step)
  raised = step.after[step.at].height
  if step.at == anchor.junction
      and raised != step.before[step.at].height
      and raised.is_in(anchor.search) {
    prove step.before[step.at].height.is_in(anchor.search)
    prove raised.is_reflected and step.ends_wait()
    prove sees_in(step.before, junction, step.at, anchor.search)
    prove sees_open(step.after, step.at, junction)
    heard = step.after[step.at].links[junction].heard
    prove step.attained_before.has(heard) and heard.junction == junction
    prove heard.is_in(anchor.search) and heard >= anchor
    prove heard.is_reflected
    prove raised < heard
    prove raised < step.after[junction].height
  }
}

proof fn newcomer_is_anchored(step: Step, reason: Reason?) {
  require step.is_for(reason)
    and reason != :start_search
    and not step.after[step.at].height.is_cut_off
  require step.after[step.at].height.search != step.before[step.at].height.search
  claim has_anchor(step.after, step.attained, step.after[step.at].height)

  what_changes(step)
  own = step.after[step.at].height
  prove own.search > step.before[step.at].height.search
  prove every neighbor, link in step.after[step.at].links {
    if not link.is_closed
        and link.heard.is_in(own.search)
        and (own.is_reflected or link.heard > own) {
      is_anchor(step.after, step.attained, link.heard, own)
    }
  } by {
    news_is_not_reflected(step, neighbor, own.search)
    prove not has_joined(step.attained_before, step.at, own.search)
  }
}

proof fn steady_starts_no_search(step: Step, reason: Reason?) {
  require step.is_for(reason) and step.event is not :closed(_)
  require origins_are_highest(step.attained_before)
    and is_steady(step.before, step.attained_before, step.before[step.at])
  claim reason != :start_search

  what_changes(step)
  former = step.before[step.at].height
  if reason == :start_search {
    prove every neighbor, link in step.after[step.at].links {
      link.is_closed or link.heard.is_in(former.search)
    } by {
      if not link.is_closed and not link.heard.is_in(former.search) {
        news_is_not_reflected(step, neighbor, link.heard.search)
      }
    }

    prove every anchor in step.attained_before.keys() {
      not is_anchor(step.before, step.attained_before, anchor, former)
    } by {
      if is_anchor(step.before, step.attained_before, anchor, former) {
        prove sees_open(step.after, step.at, anchor.junction)
        heard = step.after[step.at].links[anchor.junction].heard
        prove step.attained_before.has(heard) and heard.junction == anchor.junction
        prove heard.is_in(former.search) and heard >= former
        prove heard.is_outward() and former.is_outward()
      }
    }
  }
}

proof fn stays_steady(step: Step, reason: Reason?, junction: Junction) {
  require step.is_for(reason) and junction < step.before.size
  require junction != step.at or step.event is not :closed(_)
  require origins_are_highest(step.attained_before)
    and is_steady(step.before, step.attained_before, step.before[junction])
  claim is_steady(step.after, step.attained, step.after[junction])

  former = step.before[junction]
  sign = step.after[junction]
  if sign.is_exit or sign.height.is_cut_off or leads_search(sign) { return }
  if sign.height.search != former.height.search {
    newcomer_is_anchored(step, reason)
  } else if leads_search(former) {
    origin_never_reflects(step, reason)
  } else {
    prove every anchor in step.attained_before.keys() {
      if is_anchor(step.before, step.attained_before, anchor, former.height) {
        is_anchor(step.after, step.attained, anchor, sign.height)
      }
    } by {
      anchor_holds(step, reason, junction, anchor)
    }

    prove has_anchor(step.before, step.attained_before, former.height)
    prove has_anchor(step.after, step.attained, sign.height)
  }
}

proof fn origin_never_reflects(step: Step, reason: Reason?) {
  require step.is_for(reason) and reason is not none
  require origins_are_highest(step.attained_before) and leads_search(step.before[step.at])
  claim not step.after[step.at].height.is_in(step.before[step.at].height.search)

  what_changes(step)
  former = step.before[step.at].height
  prove every _, link in step.after[step.at].links {
    if link.heard.is_in(former.search) and link.heard >= former { link.heard.is_reflected }
  }
}

proof fn origins_stay_highest(step: Step) {
  require step.is_valid() and origins_are_highest(step.attained_before)
  claim origins_are_highest(step.attained)

  what_changes(step)
}

proof fn unshaken_stay_steady(step: Step, reason: Reason?, history: History) {
  require step.is_for(reason)
    and unshaken_are_steady(step.before, step.attained_before, history.shaken)
  claim unshaken_are_steady(
    step.after,
    step.attained,
    history.after(step.event, reason, step.after[step.at].height).shaken,
  )
  claim if reason == :start_search { step.event is :closed(_) or history.shaken.has(step.at) }

  origins_stay_highest(step)
  if step.event is not :closed(_) and not history.shaken.has(step.at) {
    steady_starts_no_search(step, reason)
  }

  prove every junction in 0..step.after.size {
    if not history.shaken.has(junction) and (junction != step.at or step.event is not :closed(_)) {
      is_steady(step.after, step.attained, step.after[junction])
    }
  } by {
    stays_steady(step, reason, junction)
  }
}
