// Reads a study's lines. README.md gives their format.
import unicode
import ./cables { Delay }
import ./heights { Junction }
import ./mines { Passage }
import ./outages { Outage }
import ./spelling { Mistake, mistake }
import ./studies { Closure, End, Start, Study, Ticks, max_ticks }

pub data InvalidLine { number: Int, message: Text }

table Statement | usage: Str {
  passage       | "passage A B [C ...]"
  exit          | "exit A [B ...]"
  close         | "close A B at TIME [noticed after TICKS TICKS]"
  lose          | "lose PERCENT"
  duplicate     | "duplicate PERCENT"
  delay         | "delay TICKS [to TICKS]"
  jam           | "jam A B from TIME [until TIME]"
  miner         | "miner NAME at A [from TIME]"
  walk          | "walk [A B] TICKS"
  hold          | "hold TICKS"
}

fn Statement.misuse(self) -> Mistake { mistake("expected: {@usage}") }

// Adds a file's lines to the study, so that a later file can build on an earlier one's map.
pub fn add_lines(edit study: Study, text: [u8]) {
  for index, line in text.split('\n').list() {
    add_line(edit study, line) catch e {
      fail InvalidLine { number: index + 1, message: e.message }
    }
  }
}

fn add_line(edit study: Study, line: [u8]) {
  words = unicode.words(spelling.checked_text(line))
  keyword = words.first() else return
  statement = Statement.from_name(keyword) else {
    keywords = Statement.all.map(known => known.name).join(", ")
    fail mistake("a line starts with one of {keywords}, and not with {keyword}")
  }

  match (statement, words[1..]) {
    (:passage, names) => add_passages(edit study, names)
    (:exit, [_, ..]) => for name in words[1..] { study.mine.mark_exit(named_junction(study, name)) }
    (:close, [a, b, "at", time]) => add_closure(edit study, a, b, ticks(time), 0, 0)
    (:close, [a, b, "at", time, "noticed", "after", a_lag, b_lag]) =>
      add_closure(edit study, a, b, ticks(time), ticks(a_lag), ticks(b_lag))
    (:lose, [chance]) => study.faults.loss = percent(chance)
    (:duplicate, [chance]) => study.faults.duplication = percent(chance)
    (:delay, [exact]) => study.faults.delay = delay(exact, exact)
    (:delay, [shortest, "to", longest]) => study.faults.delay = delay(shortest, longest)
    (:jam, [a, b, "from", start]) => add_outage(edit study, a, b, ticks(start), none)
    (:jam, [a, b, "from", start, "until", end]) =>
      add_outage(edit study, a, b, ticks(start), ticks(end))
    (:miner, [name, "at", place]) => add_miner(edit study, name, place, 0)
    (:miner, [name, "at", place, "from", time]) => add_miner(edit study, name, place, ticks(time))
    (:walk, [time]) => study.usual_walking_time = number(time, 1, max_ticks)
    (:walk, [a, b, time]) =>
      study.own_walking_times[named_passage(study, a, b)] = number(time, 1, max_ticks)
    (:hold, [time]) => study.hold = ticks(time)
    else => fail statement.misuse()
  }
}

// A slip in a name is reported even if the line is also too short.
fn add_passages(edit study: Study, names: [Str]) {
  for name in names { spelling.check_junction_name(name) }
  if names.size < 2 { fail Statement.passage.misuse() }
  for at in 1..names.size { add_passage(edit study, names[at - 1], names[at]) }
}

fn add_passage(edit study: Study, a: Str, b: Str) {
  first = study.mine.find_or_add(a)
  second = study.mine.find_or_add(b)
  if first == second { fail mistake("a passage can't lead from {a} to itself") }
  if study.mine.passages.has(Passage(first, second)) {
    fail mistake("{a} and {b} are already joined; give a second passage a junction of its own")
  }

  study.mine.connect(first, second)
}

fn add_closure(edit study: Study, a: Str, b: Str, time: Ticks, a_lag: Ticks, b_lag: Ticks) {
  passage = named_passage(study, a, b)
  if study.closures.has(passage) {
    fail mistake("the passage between {a} and {b} is already closed")
  }

  study.closures[passage] = Closure {
    time,
    first: End { junction: named_junction(study, a), lag: a_lag },
    second: End { junction: named_junction(study, b), lag: b_lag },
  }
}

fn add_outage(edit study: Study, a: Str, b: Str, start: Int, end: Int?) {
  if end is some(time) and time <= start { fail mistake("a jam has to end after it starts") }
  passage = named_passage(study, a, b)
  study.faults.outages.get_or_insert(passage, []).push(Outage { start, end })
}

fn add_miner(edit study: Study, name: Str, place: Str, time: Ticks) {
  if study.miners.has(name) { fail mistake("there's already a miner named {name}") }
  study.miners[name] = Start { junction: named_junction(study, place), time }
}

fn named_junction(study: Study, name: Str) -> Junction {
  study.mine.find(name) else fail mistake("no passage so far leads to {name}")
}

fn named_passage(study: Study, a: Str, b: Str) -> Passage {
  passage = Passage(named_junction(study, a), named_junction(study, b))
  if not study.mine.passages.has(passage) { fail mistake("there's no passage between {a} and {b}") }
  passage
}

fn delay(shortest_word: Str, longest_word: Str) -> Delay {
  shortest = number(shortest_word, 1, max_ticks)
  Delay { shortest, longest: number(longest_word, shortest, max_ticks) }
}

fn percent(word: Str) -> cables.Percent { number(word.trim_suffix("%"), 0, 100) }

fn ticks(word: Str) -> Ticks { number(word, 0, max_ticks) }

fn number(word: Str, low: Int, high: Int) -> Int {
  claim if succeeds { low <= result <= high }

  if word.to_int() is some(value) and low <= value <= high { return value }
  fail mistake("expected a whole number from {low} to {high}, and not {word}")
}
