// The rules that each sign follows. A sign has no map and no clock: it knows only its own passages,
// and what the signs at their far ends have told it.
import ./heights { Height, Junction, Raise, Reason }

// What a sign knows about one of its passages.
pub data Link {
  heard: Height,         // the neighbor's height
  acknowledged: Height,  // this sign's height, as the neighbor is known to have it
  is_closed: Bool = false,
}

pub type Event =
  | announced(Height)  // A neighbor tells its height, which says whose it is.
  | acknowledged(neighbor: Junction, Height)
  | closed(neighbor: Junction)
  | hold_ended

// An arrow that a sign keeps until this tick, even if another neighbor becomes the lowest.
pub data Hold { arrow: Junction, until: Int }

pub type Display = exit | arrow(Junction) | shelter

pub type Sign {
  pub readonly is_exit: Bool,
  pub readonly height: Height,
  pub readonly awaits_echo: Bool = false,
  pub readonly links: Map<Junction, Link>,
  pub readonly hold: Hold? = none,
}
  claim every neighbor, link in @links { link.heard.junction == neighbor }

  // A sign always has something to show.
  claim @is_exit or @height.is_cut_off or leads_below(@links, @height)

  claim if @hold is some(hold) { not @is_exit and can_point(@links, @height, hold.arrow) }

// Whether a sign at this height may show this arrow. It may not hold one that leads uphill, since
// that neighbor could point back at it long after messages had settled.
fn can_point(links: Map<Junction, Link>, height: Height, to: Junction) -> Bool {
  link = links.get(to) else return false
  not height.is_cut_off and not link.is_closed and link.heard < height
}

// Whether a passage that isn't known to be closed leads downhill from this height.
pub spec fn leads_below(links: Map<Junction, Link>, height: Height) -> Bool {
  any _, link in links { not link.is_closed and link.heard < height }
}

pub spec fn Sign.knows_closed(self, neighbor: Junction) -> Bool {
  @links.get(neighbor) is some(link) and link.is_closed
}

// Installs a sign that already knows its neighbors' heights, as they know its own.
pub fn Sign.new(is_exit: Bool, height: Height, neighbors: [Height]) -> Sign {
  // No sign starts out stranded.
  proved require is_exit or height.is_cut_off or any heard in neighbors { heard < height }
  proved require every a in neighbors {
    every b in neighbors { a.junction != b.junction or a == b }
  }

  claim result.is_exit == is_exit and result.height == height and not result.awaits_echo
  claim result.hold is none
  claim every heard in neighbors { result.links.has(heard.junction) }
  claim every _, link in result.links {
    neighbors.has(link.heard) and link.acknowledged == height and not link.is_closed
  }

  var links = Map<Junction, Link>()
  for heard in neighbors { links[heard.junction] = Link { heard, acknowledged: height } }

  Sign { is_exit, height, links }
}

// The arrow points down the steepest passage, unless the sign is holding another.
pub fn Sign.display(self) -> Display {
  claim (result is :exit) == @is_exit
  claim (result is :shelter) == (not @is_exit and @height.is_cut_off)

  // A sign never points into a passage that it knows is closed, nor uphill.
  claim if result is :arrow(neighbor) {
    @links.get(neighbor) is some(link) and not link.is_closed and link.heard < @height
  }

  claim if @hold is some(hold) { result == :arrow(hold.arrow) }

  // Otherwise no open passage leads lower, as far as it has heard, and a tie goes to the earlier
  // junction.
  claim if @hold is none and result is :arrow(neighbor) and @links.get(neighbor) is some(chosen) {
    every other, link in @links {
      is_tied = link.heard.is_level_with(chosen.heard) and link.heard.offset == chosen.heard.offset
      link.is_closed
        or link.heard.is_cut_off
        or if is_tied { neighbor <= other } else { chosen.heard < link.heard }
    }
  }

  if @is_exit { return :exit }
  if @height.is_cut_off { return :shelter }
  if @hold is some(hold) { return :arrow(hold.arrow) }
  lowest = open_heights(@links).min() else panic("a stranded sign has raised itself")
  :arrow(lowest.junction)
}

// Returns why the sign raised itself, if it did. If it turns to a new arrow, it holds that until
// `hold_until`, and the caller has to tell it when that hold has ended.
pub fn Sign.handle(edit self, event: Event, hold_until: Int? = none) -> Reason? {
  // A sign that still has a downhill passage doesn't raise its height.
  claim if @is_exit or leads_below(@links, old @height) { @height == old @height }
  claim if result is none { @height == old @height } else { @height > old @height }

  // It takes note of a closure, and no late message makes it forget one.
  claim every neighbor: Junction {
    @knows_closed(neighbor) == ((old self).knows_closed(neighbor) or event == :closed(neighbor))
  }

  claim is_step(old self, event, self)
  claim if result == :start_search {
    @had_to_search(old @height, old @awaits_echo and event is not :closed(_))
  }

  claim result is none or result == :start_search or @height.is_cut_off or @has_joined_from_below()
  claim follows_hold(old self, event, hold_until, self)

  until = hold_until else return @respond(event)
  before = @display()
  reason = @respond(event)
  if @display() is :arrow(arrow) and before != :arrow(arrow) { @hold = Hold { arrow, until } }
  reason
}

// Handles an event, without starting a new hold.
fn Sign.respond(edit self, event: Event) -> Reason? {
  record(edit @links, event)
  if event is :closed(_) { @awaits_echo = false }
  if @is_exit { return none }

  raise = heights.next_raise(@height, open_heights(@links), @awaits_echo)
  if raise is some(Raise { height, reason }) {
    @height = height
    @awaits_echo = reason is :start_search | :pass_search
  }

  if @hold is some(hold) and (event is :hold_ended or not can_point(@links, @height, hold.arrow)) {
    @hold = none
  }

  raise?.reason
}

// Returns whom to answer, and with what. Even a repeated announcement is acknowledged, since the
// first reply may have been lost.
pub fn Sign.reply(self, event: Event) -> (Junction, Event)? {
  :announced(height) = event else return none
  (height.junction, :acknowledged(@height.junction, height))
}

// A sign announces its height to a neighbor again and again, for as long as this is true.
pub fn Sign.owes(self, neighbor: Junction) -> Bool {
  link = @links[neighbor]
  not link.is_closed and link.acknowledged != @height
}

// Heights only ever rise, so keeping the highest makes a late or repeated message harmless.
fn record(edit links: Map<Junction, Link>, event: Event) {
  claim is_recorded(old links, event, links)

  match event {
    :announced(height) => {
      edit link = links[height.junction]
      link.heard = max(link.heard, height)
    }
    :acknowledged(neighbor, height) => {
      edit link = links[neighbor]
      link.acknowledged = max(link.acknowledged, height)
    }
    :closed(neighbor) => links[neighbor].is_closed = true
    :hold_ended => {}
  }
}

fn open_heights(links: Map<Junction, Link>) -> List<Height> {
  claim every _, link in links { link.is_closed or result.has(link.heard) }
  claim every height in result {
    any _, link in links { not link.is_closed and link.heard == height }
  }

  var around = List<Height>()
  for _, link in links {
    if not link.is_closed { around.push(link.heard) }
  }

  around
}

// What a sign knows of the passage to a neighbor, once it has recorded an event.
pub spec fn Link.after(self, neighbor: Junction, event: Event) -> Link {
  match event {
    :announced(height) if height.junction == neighbor and height > @heard => Link {
      ..self,
      heard: height,
    }
    :acknowledged(from, height) if from == neighbor and height > @acknowledged => Link {
      ..self,
      acknowledged: height,
    }
    :closed(to) if to == neighbor => Link { ..self, is_closed: true }
    else => self
  }
}

pub spec fn is_recorded(
  before: Map<Junction, Link>,
  event: Event,
  after: Map<Junction, Link>,
) -> Bool {
  every neighbor: Junction {
    if before.get(neighbor) is some(link) {
      after.get(neighbor) == link.after(neighbor, event)
    } else {
      not after.has(neighbor)
    }
  }
}

// What a sign must have heard, to rise from this height. `awaited_echo` says that it had sent a
// search outward, and has lost no passage since.
pub spec fn Sign.has_grounds(self, former: Height, awaited_echo: Bool) -> Bool {
  search = @height.search
  is_surrounded = awaited_echo and every _, link in @links {
    link.is_closed or (link.heard.is_in(search) and link.heard >= former)
  }

  if @height.is_cut_off {
    not @awaits_echo
      and search == former.search
      and ((every _, link in @links { link.is_closed })
        or (any _, link in @links { link.heard.is_cut_off })
        or (is_surrounded and search.origin == former.junction))
  } else if @height.is_reflected {
    not @awaits_echo
      and if search == former.search {
        is_surrounded
      } else {
        (every _, link in @links { link.is_closed or link.heard.is_in(search) })
          or any _, link in @links { link.heard.is_in(search) and link.heard.is_reflected }
      }
  } else {
    @awaits_echo
      and search > former.search
      and ((search.origin == former.junction and @height.offset == 0) or any _, link in @links {
        link.heard.is_in(search)
          and not link.heard.is_reflected
          and link.heard.offset > @height.offset
      })
  }
}

// Whether it has started a search as a last resort, having been stranded at this height.
pub spec fn Sign.had_to_search(self, former: Height, awaited_echo: Bool) -> Bool {
  is_stuck = every _, link in @links { link.is_closed or link.heard.is_in(former.search) }
  is_all_echo = every _, link in @links {
    link.is_closed or (link.heard.is_reflected and not link.heard.is_cut_off)
  }

  not @height.is_cut_off
    and @height.offset == 0
    and @awaits_echo
    and if is_stuck {
      not awaited_echo or (is_all_echo and former.search.origin != former.junction)
    } else {
      is_all_echo
    }
}

// Whether it's in an open neighbor's search, and below each open neighbor that's on its level.
pub spec fn Sign.has_joined_from_below(self) -> Bool {
  (any _, link in @links {
    not link.is_closed
      and link.heard.is_in(@height.search)
      and (@height.is_reflected or link.heard > @height)
  })
    and every _, link in @links {
      link.is_closed or not link.heard.is_level_with(@height) or link.heard > @height
    }
}

// Whether a sign keeps, ends and starts its holds as it should, on handling an event.
pub spec fn follows_hold(before: Sign, event: Event, hold_until: Int?, after: Sign) -> Bool {
  if before.hold is some(hold)
      and event is not :hold_ended
      and not after.height.is_cut_off
      and after.links.get(hold.arrow) is some(link)
      and not link.is_closed
      and link.heard < after.height {
    after.hold == hold
  } else if hold_until is some(until)
      and after.display() is :arrow(arrow)
      and before.display() != :arrow(arrow) {
    after.hold is some(hold) and hold.arrow == arrow and hold.until == until
  } else {
    after.hold is none
  }
}

// All that the proofs about shelter and arrows need to know of how a sign handles an event.
pub spec fn is_step(before: Sign, event: Event, after: Sign) -> Bool {
  awaited_echo = before.awaits_echo and event is not :closed(_)
  is_recorded(before.links, event, after.links)
    and after.is_exit == before.is_exit
    and if after.height == before.height {
      after.awaits_echo == awaited_echo
    } else {
      not before.is_exit
        and not before.height.is_cut_off
        and after.height > before.height
        and after.height.junction == before.height.junction
        and after.has_grounds(before.height, awaited_echo)
    }
}
