import unicode
import ./cables { Faults }
import ./helpers { study_of }

// The study that these lines give, or why they're refused.
fn reading(text: [u8]) -> (Study?, Text) {
  var study = Study {}
  add_lines(edit study, text) catch e { return (none, "line {e.number}: {e.message}") }
  (study, "accepted")
}

// Why this is refused, as the third line of a study, or else "accepted".
fn refusal(line: [u8]) -> Text {
  (study, message) = reading(concat(["passage a b c\nclose b c at 1\n", line]))
  expect study is not none or message.starts_with("line 3: ")
  message.trim_prefix("line 3: ")
}

test "a study has passages, exits and closures" {
  study = study_of("passage a b c\nexit a c\nclose c b at 5 noticed after 1 2")
  expect study.mine.places.map(place => place.neighbors) == [[1], [0, 2], [1]]
  expect study.mine.places.map(place => place.is_exit) == [true, false, true]
  expect study.closures[Passage(1, 2)]
    == Closure { time: 5, first: End { junction: 2, lag: 1 }, second: End { junction: 1, lag: 2 } }
}

test "comments, blank lines, tabs, CR LF and a byte-order mark are ignored" {
  expect study_of("\u{FEFF}# A map\r\n\r\n passage\tSüd b # the ramp\r\nexit b\r\n")
    == study_of("passage Süd b\nexit b")
}

test "each mistake is explained" {
  expect refusal("tunnel a b")
    == "a line starts with one of passage, exit, close, lose, duplicate, delay, jam, miner, walk, hold, and not with tunnel"
  expect refusal("passage a") == "expected: passage A B [C ...]"
  expect refusal("passage d d") == "a passage can't lead from d to itself"
  expect refusal("passage b a").starts_with("b and a are already joined")
  expect refusal("exit d") == "no passage so far leads to d"
  expect refusal("close a c at 1") == "there's no passage between a and c"
  expect refusal("close c b at 2") == "the passage between c and b is already closed"
  expect refusal("passage a \u{1B}[2J")
    == "the line has a control character or a mark of text direction, U+001B"
  expect refusal([255]) == "the line isn't UTF-8"
}

test "a time has to be in range" {
  time = each("-1", "1000000001", "99999999999999999999", "1.5", "noon")
  expect refusal("close a b at {time}")
    == "expected a whole number from 0 to 1000000000, and not {time}"
}

test "a study has message faults, and a later setting replaces an earlier one" {
  study = study_of(
    "lose 5\nlose 20%\nduplicate 100\ndelay 2 to 7\npassage a b\njam a b from 1 until 4\njam b a from 9"
  )
  expect study.faults == Faults {
    loss: 20,
    duplication: 100,
    delay: Delay { shortest: 2, longest: 7 },
    outages: Map.of_pairs([
      (Passage(0, 1), [Outage { start: 1, end: 4 }, Outage { start: 9, end: none }]),
    ]),
  }

  expect study_of("delay 3").faults.delay == Delay { shortest: 3, longest: 3 }
}

type Wait = Ticks where it >= 1
type Setting = lose(cables.Percent) | duplicate(cables.Percent) | delay(Wait) | range(Wait, Wait)

test "each fault is as the latest line for it says, in whichever file" (
  files: List<List<Setting>>,
) {
  var study = Study {}, expected = Faults {}
  for settings in files {
    var text = ""
    for setting in settings {
      match setting {
        :lose(chance) => {
          text.add("lose {chance}%\n")
          expected.loss = chance
        }
        :duplicate(chance) => {
          text.add("duplicate {chance}%\n")
          expected.duplication = chance
        }
        :delay(exact) => {
          text.add("delay {exact}\n")
          expected.delay = Delay { shortest: exact, longest: exact }
        }
        :range(a, b) => {
          text.add("delay {min(a, b)} to {max(a, b)}\n")
          expected.delay = Delay { shortest: min(a, b), longest: max(a, b) }
        }
      }
    }

    add_lines(edit study, text)
    expect study.faults == expected
  }
}

test "a fault that makes no sense is refused" {
  expect refusal("lose 101%") == "expected a whole number from 0 to 100, and not 101"
  expect refusal("delay 0") == "expected a whole number from 1 to 1000000000, and not 0"
  expect refusal("delay 5 to 4") == "expected a whole number from 5 to 1000000000, and not 4"
  expect refusal("jam a b from 5 until 5") == "a jam has to end after it starts"
  expect refusal("jam a c from 5") == "there's no passage between a and c"
}

test "miners keep their order, and a name is any word" {
  study = study_of("passage a b\nminer b at a from 7\nminer at at b\nminer 1 at b from 1000000000")
  expect study.miners.keys() == ["b", "at", "1"] and study.mine.places.size == 2
  expect study.miners.values().map(start => (start.junction, start.time))
    == [(0, 7), (1, 0), (1, 1_000_000_000)]
}

test "a passage's own walking time outranks the usual one, and a later line replaces an earlier" {
  expect study_of("passage a b").walking_time(Passage(0, 1)) == 1

  lines = each("walk a b 9\nwalk b a 3\nwalk 8\nwalk 5", "walk 2\nwalk 5\nwalk b a 1\nwalk a b 3")
  study = study_of("passage a b\n{lines}\npassage b c")
  expect study.walking_time(Passage(0, 1)) == 3 and study.walking_time(Passage(1, 2)) == 5
}

test "a miner or a walking time that makes no sense is refused" {
  expect refusal("miner m a") == "expected: miner NAME at A [from TIME]"
  expect refusal("miner m at d") == "no passage so far leads to d"
  expect refusal("miner m at a from -1")
    == "expected a whole number from 0 to 1000000000, and not -1"
  expect reading("passage a b\nminer Jürg at a\nminer Ju\u{308}rg at b from 5").1
    == "line 3: there's already a miner named Jürg"

  expect refusal("walk a b") == "expected: walk [A B] TICKS"
  expect refusal("walk a c 1") == "there's no passage between a and c"
  expect refusal("walk a d 1") == "no passage so far leads to d"
  time = each("0", "1000000001")
  expect refusal(each("walk ", "walk a b ") + time)
    == "expected a whole number from 1 to 1000000000, and not {time}"
}

test "nothing is held by default, and a later hold replaces an earlier one" {
  expect study_of("passage a b").hold == 0
  time = each(0, 1, 1_000_000_000)
  expect study_of("hold 5\npassage a b\nhold {time}").hold == time
}

test "anything else after hold is refused" {
  expect refusal(each("hold", "hold 5 ticks", "hold a 5")) == "expected: hold TICKS"
  time = each("-1", "1000000001", "1.5", "5%", "forever")
  expect refusal("hold {time}") == "expected a whole number from 0 to 1000000000, and not {time}"
}

const every_statement = """
  passage a b c # map
  exit a
  close a b at 10 noticed after 1 2
  lose 10%
  duplicate 10
  delay 1 to 3
  jam b c from 1 until 9
  miner m at c from 3
  walk 2
  walk b c 4
  hold 5
  """

test "a damaged study is read or refused, without a panic" (position: u16, new_byte: u8?) {
  var text = copy every_statement.bytes, study = Study {}
  index = Int(position) % text.size
  if new_byte is some(byte) { text[index] = byte } else { text.truncate(index) }
  add_lines(edit study, text) catch e { expect 1 <= e.number <= text.split('\n').count() }
}

// Unicode's mandatory line breaks, at any of which an editor may start a new line.
const breaks: List<Text> = ["\n", "\r\n", "\r", "\u{B}", "\u{C}", "\u{85}", "\u{2028}", "\u{2029}"]

// Each of these would be valid if it were joined to the one before.
const drifts = "passage a b\npassage c d\npassage e f"

test "no line is dropped or joined to another, whatever ends the one before" {
  lines = each(every_statement, drifts).lines()
  at = each(1..lines.size)
  ending = each("", " ", " # a note") + breaks[each(0..breaks.size)]
  var study = Study {}
  add_lines(edit study, "{lines[..at].join("\n")}{ending}{lines[at..].join("\n")}") catch e {
    expect e.number == at and not ending.ends_with("\n")
    return
  }

  expect study == study_of(lines.join("\n"))
}

test "a comment may be in any encoding, and a page break may have a line to itself" {
  expect refusal(concat(["# S", [252], "d ", [133]])) == "accepted"
  expect refusal("\u{C}\r") == "accepted"
}

fn chars_where(is_wanted: fn(Char) -> Bool) -> List<Char> {
  var found = List<Char>()
  for code in 0..=0x10FFFF {
    if Char.of(u32(code)) is some(c) and is_wanted(c) { found.push(c) }
  }

  found
}

test "any space separates words as a plain one does" {
  for space in chars_where(c => c.is_space() and not c.is_unsafe_to_print()) {
    expect study_of(every_statement.replace(" ", "{space}")) == study_of(every_statement)
  }
}

test "an invisible character makes no difference, wherever it is" {
  for unseen in chars_where(c => unicode.is_default_ignorable(c) and not c.is_unsafe_to_print()) {
    expect study_of("passage a bc\n{unseen}passage b{unseen}c {unseen} d{unseen}")
      == study_of("passage a bc d")
  }
}

test "a refusal names the first of the characters that can't be seen and aren't allowed" {
  unseen = chars_where(c => c.is_unsafe_to_print() and c is not '\t' | '\n')
  for first in unseen {
    // A line break is refused ahead of anything else, so only another one may follow it here.
    later = if first.is_space() { "\u{2028}" } else { "\u{202E}" }
    message = refusal("passage a \u{200B}d{first}e{later}f")
    some(digits) = message.cut_text("U+").1 else panic("\"{message}\" names no character")
    expect digits.parse_digits(16).map(code => Int(code)) == Int(first)
    expect digits.size >= 4 and digits == digits.upper_ascii()
  }
}

test "a comment may have a control character or a mark of text direction" {
  expect refusal("passage a d # \u{200F}חדר\u{1B}") == "accepted"
}

test "a letter names the same junction, whether it's typed as one character or several" {
  for letter in chars_where(c => unicode.is_letter(c) and unicode.nfd("{c}") != "{c}") {
    expect study_of("passage a {letter}\npassage {unicode.nfd("{letter}")} b")
      == study_of("passage a {letter} b")
  }
}

test "names that look different are different junctions" {
  expect study_of("passage Süd Sud süd m2 m² 1 ①").mine.places.size == 7
}

// A line is read by the whole words that are seen in it, up to one that starts with #. It's refused
// if any of those has a # in it.
fn expect_whole_words(typed: Str, seen: Str) {
  words = unicode.words(seen)
  kept = words[..words.find_where(word => word.starts_with("#")) else words.size]
  (study, message) = reading("passage a b c\n{typed}")
  if kept.any(word => word.contains("#")) {
    expect study is none and message.starts_with("line 2: a word can't contain #")
  } else {
    expect (study, message) == reading("passage a b c\n{kept.join(" ")}")
  }
}

table Keystroke | typed: Str | seen: Str {
  hash          | "#"        | "#"
  letter        | "é"        | "é"
  accent        | "\u{308}"  | "\u{308}"
  space         | " "        | " "
  tab           | "\t"       | " "
  wide_space    | "\u{3000}" | " "
  invisible     | "\u{200B}" | ""
}

test "no part of a word is dropped as a comment, in any kind of line" (keys: List<Keystroke>) {
  typed = keys.map(key => key.typed).join("")
  seen = keys.map(key => key.seen).join("")
  for line in every_statement.lines() {
    for at in 0..=line.size {
      expect_whole_words("{line[..at]}{typed}{line[at..]}", "{line[..at]}{seen}{line[at..]}")
    }
  }
}

test "any space can come before a comment, and no invisible character stands in for one" {
  for space in chars_where(c => c.is_space() and not c.is_unsafe_to_print()) {
    expect_whole_words("passage c d{space}#1", "passage c d #1")
  }

  for unseen in chars_where(c => unicode.is_default_ignorable(c) and not c.is_unsafe_to_print()) {
    for before in ["", "passage c d", "passage c d "] {
      expect_whole_words("{before}{unseen}#{unseen}1", "{before}#1")
    }
  }
}

// The first and last code point of each run of Unicode's letters and numerals.
fn letters_and_numerals() -> List<[Int; 2]> {
  ends = ["L", "N"].flat_map(name => unicode.category_ranges(name) else panic("it's a category"))
  List.filled_by(ends.size / 2, at => [ends[2 * at], ends[2 * at + 1]])
}

// Wherever the word is in a passage line, it's a junction if it's a name, and is quoted if it
// isn't.
fn expect_name(word: Str, is_name: Bool) {
  for line in ["{word} left right", "left {word} right", "left right {word} # a note"] {
    (study, message) = reading("passage {line}")
    expect study?.mine.places.size == if is_name { some(3) } else { none }
    expect is_name or message.contains("\"{unicode.nfc(word)}\"")
  }
}

test "a character can name a junction just if it's a letter or a numeral, in any script" {
  runs = letters_and_numerals()
  for [first, last] in runs {
    for code in [first - 1, first, last, last + 1] {
      c = Char.of(u32(code)) else continue
      if c.is_space() or unicode.is_default_ignorable(c) { continue }
      expect_name("{c}", runs.any(run => run[0] <= code <= run[1]))
    }
  }
}

table Piece | text: Str | is_readable: Bool {
  nobody    | "nobody"  | true
  hebrew    | "ח"       | true
  fraction  | "½"       | true
  comma     | ","       | false
  slash     | "/"       | false
  wide_hash | "＃"      | false
  accent    | "\u{308}" | false
  emoji     | "⛏"       | false
}

test "a word is a name if it has a letter or numeral, unless it ends in a comma or is nobody" {
  pieces = [each(Piece.all), each(Piece.all), each(Piece.all)][..each(1..=3)]
  is_name =
    pieces.any(piece => piece.is_readable) and pieces.last() != :comma and pieces != [:nobody]
  word = pieces.map(piece => piece.text).join("")
  expect_name(word, is_name)
  expect refusal("miner {word} at a") == "accepted"
}

test "an invisible character doesn't hide a slip in a name" {
  // The second is a filler that Unicode counts as a letter.
  unseen = each("\u{200B}", "\u{3164}")
  slip = each("nobody", "d,", "-")
  expect refusal("passage a {slip}{unseen}").contains("\"{slip}\"")
}
