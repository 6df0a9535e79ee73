// A study is a tunnel map, what goes wrong in it and who has to get out. README.md gives the format
// that this reads.
import unicode
import ./cables { Delay, Faults }
import ./heights { Junction }
import ./mines { Mine, Passage }
import ./outages { Outage }

// This leaves a run room to add up billions of the longest times without overflow.
const max_ticks = 1_000_000_000

pub type Ticks = Int where 0 <= it <= max_ticks
pub type WalkingTime = Ticks where it >= 1

// One end of a closed passage, and how long its sign takes to notice.
pub data End { junction: Junction, lag: Ticks = 0 }
pub data Closure { time: Ticks, first: End, second: End }

pub fn Closure.passage(self) -> Passage { Passage(@first.junction, @second.junction) }

// Where and when a miner sets off.
pub data Start { junction: Junction, time: Ticks }

pub data Study {
  mine: Mine = Mine(),
  closures: Map<Passage, Closure> = Map(),
  faults: Faults = Faults {},
  miners: Map<Text, Start> = Map(),
  usual_walking_time: WalkingTime = 1,
  own_walking_times: Map<Passage, WalkingTime> = Map(),
  hold: Ticks = 0,  // how long a sign keeps a new arrow
}

pub fn Study.walking_time(self, passage: Passage) -> WalkingTime {
  @own_walking_times.get(passage) else @usual_walking_time
}

pub fn Study.closing_time(self, passage: Passage) -> Ticks? { @closures.get(passage)?.time }

pub spec fn Study.is_closed(self, passage: Passage, time: Int) -> Bool {
  @closures.get(passage) is some(closure) and closure.time <= time
}

// Whether at most so many passages lead from here to an exit, all of them open at this time.
pub spec fn Study.has_way_out(self, from: Junction, time: Int, passages: Int) -> Bool {
  decreases passages

  if from >= @mine.places.size or passages < 0 { return false }
  @mine.places[from].is_exit
    or (passages > 0 and any to in @mine.places[from].neighbors {
      not @is_closed(Passage(from, to), time) and @has_way_out(to, time, passages - 1)
    })
}

pub spec fn Study.closes(self, passage: Passage) -> Bool {
  any _, closure in @closures { closure.passage() == passage }
}

// Whether some passage stays open while its cable stops working for good.
pub spec fn Study.leaves_a_cable_dead(self) -> Bool {
  any passage: Passage { @faults.kills(passage) and not @closes(passage) }
}

pub data InvalidLine { number: Int, message: Text }

data Mistake { message: Text }

table Statement | usage: Str {
  passage       | "passage A B [C ...]"
  exit          | "exit A [B ...]"
  close         | "close A B at TIME [noticed after TICKS TICKS]"
  lose          | "lose PERCENT"
  duplicate     | "duplicate PERCENT"
  delay         | "delay TICKS [to TICKS]"
  jam           | "jam A B from TIME [until TIME]"
  miner         | "miner NAME at A [from TIME]"
  walk          | "walk [A B] TICKS"
  hold          | "hold TICKS"
}

// Adds a file's lines to the study, so that a later file can build on an earlier one's map.
pub fn Study.add_lines(edit self, text: [u8]) {
  for index, line in text.split('\n').list() {
    @add_line(line) catch e { fail InvalidLine { number: index + 1, message: e.message } }
  }
}

fn Study.add_line(edit self, line: [u8]) {
  words = unicode.words(visible_text(line))
  keyword = words.first() else return
  statement = Statement.from_name(keyword) else {
    keywords = Statement.all.map(known => known.name).join(", ")
    fail mistake("a line starts with one of {keywords}, and not with {keyword}")
  }

  if statement is :passage {
    for name in words[1..] {
      if slip_in(name) is some(slip) {
        fail mistake("a junction can't be named \"{name}\", {slip}")
      }
    }
  }

  match (statement, words[1..]) {
    (:passage, [_, _, ..]) => for at in 2..words.size { @add_passage(words[at - 1], words[at]) }
    (:exit, [_, ..]) => for name in words[1..] { @mine.mark_exit(@junction(name)) }
    (:close, [a, b, "at", time]) => @add_closure(a, b, ticks(time), 0, 0)
    (:close, [a, b, "at", time, "noticed", "after", a_lag, b_lag]) =>
      @add_closure(a, b, ticks(time), ticks(a_lag), ticks(b_lag))
    (:lose, [chance]) => @faults.loss = percent(chance)
    (:duplicate, [chance]) => @faults.duplication = percent(chance)
    (:delay, [exact]) => @faults.delay = delay(exact, exact)
    (:delay, [shortest, "to", longest]) => @faults.delay = delay(shortest, longest)
    (:jam, [a, b, "from", start]) => @add_outage(a, b, ticks(start), none)
    (:jam, [a, b, "from", start, "until", end]) => @add_outage(a, b, ticks(start), ticks(end))
    (:miner, [name, "at", place]) => @add_miner(name, place, 0)
    (:miner, [name, "at", place, "from", time]) => @add_miner(name, place, ticks(time))
    (:walk, [time]) => @usual_walking_time = number(time, 1, max_ticks)
    (:walk, [a, b, time]) => @own_walking_times[@passage(a, b)] = number(time, 1, max_ticks)
    (:hold, [time]) => @hold = ticks(time)
    else => fail mistake("expected: {statement.usage}")
  }
}

fn Study.add_passage(edit self, a: Str, b: Str) {
  first = @mine.find_or_add(a)
  second = @mine.find_or_add(b)
  if first == second { fail mistake("a passage can't lead from {a} to itself") }
  if @mine.passages.has(Passage(first, second)) {
    fail mistake("{a} and {b} are already joined; give a second passage a junction of its own")
  }

  @mine.connect(first, second)
}

fn Study.add_closure(edit self, a: Str, b: Str, time: Ticks, a_lag: Ticks, b_lag: Ticks) {
  passage = @passage(a, b)
  if @closures.has(passage) {
    fail mistake("the passage between {a} and {b} is already closed")
  }

  @closures[passage] = Closure {
    time,
    first: End { junction: @junction(a), lag: a_lag },
    second: End { junction: @junction(b), lag: b_lag },
  }
}

fn Study.add_outage(edit self, a: Str, b: Str, start: Int, end: Int?) {
  if end is some(time) and time <= start { fail mistake("a jam has to end after it starts") }
  passage = @passage(a, b)
  @faults.outages.get_or_insert(passage, []).push(Outage { start, end })
}

fn Study.add_miner(edit self, name: Str, place: Str, time: Ticks) {
  if @miners.has(name) { fail mistake("there's already a miner named {name}") }
  @miners[name] = Start { junction: @junction(place), time }
}

fn Study.junction(self, name: Str) -> Junction {
  @mine.find(name) else fail mistake("no passage so far leads to {name}")
}

fn Study.passage(self, a: Str, b: Str) -> Passage {
  passage = Passage(@junction(a), @junction(b))
  if not @mine.passages.has(passage) { fail mistake("there's no passage between {a} and {b}") }
  passage
}

// Why this word can't name a junction, if it can't.
fn slip_in(name: Str) -> Str? {
  if not name.chars.any(is_letter_or_numeral) { return "which has no letter or numeral" }
  if name.ends_with(",") { return "which ends in a comma" }
  if name == "nobody" { return "which the report says when no one shelters" }
  none
}

fn is_letter_or_numeral(c: Char) -> Bool { unicode.category(c).label[0] is 'L' | 'N' }

// What a person sees before any comment, spelled so that a name matches wherever it looks the same.
fn visible_text(line: [u8]) -> Text {
  // What follows a break looks like a line of its own, even if a comment would swallow it.
  if line.trim().utf8_lossy().chars.first_where(is_line_break) is some(c) {
    fail mistake("a line has to end with LF or CR LF, and not with {code_point(c)}")
  }

  (before_comment, comment) = line.cut('#')
  text = before_comment.utf8() else fail mistake("the line isn't UTF-8")
  var visible = ""
  for c in text.chars {
    if c.is_unsafe_to_print() and not c.is_space() {
      fail mistake("the line has a control character or a mark of text direction, {code_point(c)}")
    }

    if not unicode.is_default_ignorable(c) { visible.push_char(c) }
  }

  // Nobody can tell whether room#1 is a name, or a name and a comment.
  if comment is not none and visible.char_list().last() is some(last) and not last.is_space() {
    fail mistake("a word can't contain #; put a space before a comment, or choose another name")
  }

  unicode.nfc(visible)
}

fn is_line_break(c: Char) -> Bool { c is '\n'..='\r' | '\u{85}' | '\u{2028}' | '\u{2029}' }

fn code_point(c: Char) -> Text { "U+{Int(c).hex(4).upper_ascii()}" }

fn delay(shortest_word: Str, longest_word: Str) -> Delay {
  shortest = number(shortest_word, 1, max_ticks)
  Delay { shortest, longest: number(longest_word, shortest, max_ticks) }
}

fn percent(word: Str) -> cables.Percent { number(word.trim_suffix("%"), 0, 100) }

fn ticks(word: Str) -> Ticks { number(word, 0, max_ticks) }

fn number(word: Str, low: Int, high: Int) -> Int {
  claim if succeeds { low <= result <= high }

  if word.to_int() is some(value) and low <= value <= high { return value }
  fail mistake("expected a whole number from {low} to {high}, and not {word}")
}

fn mistake(take message: Text) -> Mistake { Mistake { message } }
