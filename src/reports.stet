// Puts a run into words.
import unicode
import ./cables { Traffic }
import ./evacuations { Miner }
import ./heights { Height, Junction, Reason }
import ./miners { Step }
import ./mines { Mine, Passage }
import ./signs { Display }
import ./simulations { Entry, Reaction }
import ./walks { Outcome }

const time_width = 6

pub type Report { mine: read Mine, shows_heights: Bool, name_width: Int }

pub fn Report.new(mine: Mine, shows_heights: Bool) -> Report {
  var name_width = "SHELTER".size
  for place in mine.places {
    name_width = max(name_width, unicode.display_width(place.name))
  }

  Report { mine, shows_heights, name_width }
}

// One line of the timeline.
pub fn Report.entry(self, entry: Entry) -> Text {
  change = match entry.change {
    :closure(closure) => "CLOSED: {@passage(closure.first.junction, closure.second.junction)}"
    :reaction(reaction) => @reaction(reaction)
  }

  timeline_line(entry.time, change)
}

// A miner's line of the timeline.
pub fn Report.step(self, name: Str, step: Step) -> Text {
  timeline_line(step.time, "MINER {name}: {@action(step)}")
}

fn timeline_line(time: Int, text: Str) -> Text {
  column = "{time}".pad_start(time_width)
  "{column}  {text}\n"
}

fn Report.action(self, step: Step) -> Text {
  junction = @mine.name(step.junction)
  match step.action {
    :leave(to) => "leaves {junction} for {@mine.name(to)}"
    :turn_back(_) => "turns back to {junction}"
    :wait => "waits at {junction}"
    :get_out => "out by {junction}"
    :shelter => "shelters in {junction}"
  }
}

fn Report.reaction(self, reaction: Reaction) -> Text {
  var remarks = List<Text>()
  if reaction.event is :closed(neighbor) {
    remarks.push("sees the way to {@mine.name(neighbor)} closed")
  }

  if reaction.reason is some(reason) {
    height = if @shows_heights { " [{@height(reaction.height)}]" } else { "" }
    remarks.push("{describe(reason)}{height}")
  }

  if reaction.before is :arrow(former) and reaction.after != reaction.before {
    remarks.push("turns from {@mine.name(former)}")
  }

  name = unicode.pad_end(@mine.name(reaction.junction), @name_width)
  display = unicode.pad_end(@display(reaction.after), @name_width + "-> ".size)
  "{name}  {display}  {remarks.join(", ")}"
}

table describe(reason: Reason) -> Str {
  :start_search    => "starts a search"
  :pass_search     => "passes the search on"
  :reflect_search  => "reflects the search"
  :pass_reflection => "passes the reflection back"
  :find_cutoff     => "gets its search back from every direction"
  :hear_cutoff     => "hears of the cutoff"
  :walled_in       => "has no passage left"
}

fn Report.height(self, height: Height) -> Text {
  if height.is_cut_off { return "cut off" }
  leg = if height.is_reflected { "reflected" } else { "outward" }
  "round {height.search.round} from {@mine.name(height.search.origin)}, {leg}, {height.offset}"
}

// A table of what each sign shows, and where that leads.
pub fn Report.signs(self, outcomes: [Outcome]) -> Text {
  var rows = List<List<Text>>()
  for junction, outcome in outcomes {
    var row: List<Text> = ["  {@mine.name(junction)}", @display(outcome.display)]
    if outcome.display is :arrow(_) { row.push(@destination(outcome)) }
    rows.push(row)
  }

  unicode.format_table(rows, [])
}

fn Report.destination(self, outcome: Outcome) -> Text {
  match outcome.walk.ending {
    :exit(exit) => {
      length = outcome.walk.passages
      var text = "{length.with_noun("passage", "passages")} to {@mine.name(exit)}"
      if outcome.shortest is some(shortest) and shortest < length {
        text.add(" (the shortest way out has {shortest})")
      }

      text
    }
    :shelter(junction) => "leads to shelter at {@mine.name(junction)}"
    :blocked(from, to) => "leads into the closed passage {@passage(from, to)}"
    :circle => "leads in a circle"
  }
}

// The chambers that are directed to shelter, with a line for each group that can reach one another.
pub fn Report.shelters(self, outcomes: [Outcome], closed: Set<Passage>) -> Text {
  sheltering = junctions_where(outcomes, outcome => outcome.display is :shelter)
  if sheltering.is_empty() { return "  nobody\n" }
  @mine.groups(sheltering, closed).map(group => "  {@names(group)}\n").join("")
}

// What became of each miner, and how many got out.
pub fn Report.miners(self, miners: [Miner]) -> Text {
  lines = miners.map(miner => "  {miner.name}: {@fate(miner)}{missed_chance(miner)}\n")
  exit_times = miners.filter_map(miner => miner.exit_time())
  last = exit_times.max().map(time => ", the last at {time}") else ""
  "{lines.join("")}  {exit_times.size} of {miners.size} out{last}.\n"
}

fn Report.fate(self, miner: Miner) -> Text {
  last = miner.journey.last
  match miner.journey.fate {
    :out | :shelter => "{@action(last)} at {last.time}"
    :circling(circle) => "CIRCLING {@names(circle)}"
  }
}

fn missed_chance(miner: Miner) -> Text {
  soonest = miner.soonest else return ""
  if miner.exit_time() == soonest { "" } else { " (could have been out at {soonest})" }
}

pub fn messages(traffic: Traffic, last_change: Int?, is_quiet: Bool) -> Text {
  var text =
    "Messages: {traffic.sent} sent, {traffic.lost} lost, {traffic.duplicated} duplicated.\n"
  if last_change is some(time) { text.add("The last change was at tick {time}.\n") }
  if not is_quiet {
    text.add("Messages never settle, because some can never get through.\n")
  }

  text
}

pub fn Report.verdict(self, outcomes: [Outcome]) -> Text {
  misled = junctions_where(outcomes, outcome => not outcome.is_right())
  if not misled.is_empty() { return "MISLED: {@names(misled)}\n" }
  "Every junction with a way out is led to an exit, and every other one to shelter.\n"
}

fn junctions_where(outcomes: [Outcome], is_wanted: fn(Outcome) -> Bool) -> List<Junction> {
  var found = List<Junction>()
  for junction, outcome in outcomes {
    if is_wanted(outcome) { found.push(junction) }
  }

  found
}

fn Report.display(self, display: Display) -> Text {
  match display {
    :exit => "EXIT"
    :arrow(to) => "-> {@mine.name(to)}"
    :shelter => "SHELTER"
  }
}

fn Report.passage(self, a: Junction, b: Junction) -> Text { "{@mine.name(a)} - {@mine.name(b)}" }

fn Report.names(self, junctions: [Junction]) -> Text {
  junctions.map(junction => @mine.name(junction)).join(", ")
}
