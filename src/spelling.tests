import ./helpers { every_statement, reading, refusal, study_of }
import ./statements
import ./studies { Study }

test "comments, blank lines, tabs, CR LF and a byte-order mark are ignored" {
  expect study_of("\u{FEFF}# A map\r\n\r\n passage\tSüd b # the ramp\r\nexit b\r\n")
    == study_of("passage Süd b\nexit b")
}

// Unicode's mandatory line breaks, at any of which an editor may start a new line.
const breaks: List<Text> = ["\n", "\r\n", "\r", "\u{B}", "\u{C}", "\u{85}", "\u{2028}", "\u{2029}"]

// Each of these would be valid if it were joined to the one before.
const drifts = "passage a b\npassage c d\npassage e f"

test "no line is dropped or joined to another, whatever ends the one before" {
  lines = each(every_statement, drifts).lines()
  at = each(1..lines.size)
  ending = each("", " ", " # a note") + breaks[each(0..breaks.size)]
  var study = Study {}
  statements.add_lines(
    edit study,
    "{lines[..at].join("\n")}{ending}{lines[at..].join("\n")}",
  ) catch e {
    expect e.number == at and not ending.ends_with("\n")
    return
  }

  expect study == study_of(lines.join("\n"))
}

test "a comment may be in any encoding, and a page break may have a line to itself" {
  expect refusal(concat(["# S", [252], "d ", [133]])) == "accepted"
  expect refusal("\u{C}\r") == "accepted"
}

fn chars_where(is_wanted: fn(Char) -> Bool) -> List<Char> {
  var found = List<Char>()
  for code in 0..=0x10FFFF {
    if Char.of(u32(code)) is some(c) and is_wanted(c) { found.push(c) }
  }

  found
}

test "any space separates words as a plain one does" {
  for space in chars_where(c => c.is_space() and not c.is_unsafe_to_print()) {
    expect study_of(every_statement.replace(" ", "{space}")) == study_of(every_statement)
  }
}

test "an invisible character makes no difference, wherever it is" {
  for unseen in chars_where(c => unicode.is_default_ignorable(c) and not c.is_unsafe_to_print()) {
    expect study_of("passage a bc\n{unseen}passage b{unseen}c {unseen} d{unseen}")
      == study_of("passage a bc d")
  }
}

test "a refusal names the first of the characters that can't be seen and aren't allowed" {
  unseen = chars_where(c => c.is_unsafe_to_print() and c is not '\t' | '\n')
  for first in unseen {
    // A line break is refused ahead of anything else, so only another one may follow it here.
    later = if first.is_space() { "\u{2028}" } else { "\u{202E}" }
    message = refusal("passage a \u{200B}d{first}e{later}f")
    some(digits) = message.cut_text("U+").1 else panic("\"{message}\" names no character")
    expect digits.parse_digits(16).map(code => Int(code)) == Int(first)
    expect digits.size >= 4 and digits == digits.upper_ascii()
  }
}

test "a comment may have a control character or a mark of text direction" {
  expect refusal("passage a d # \u{200F}חדר\u{1B}") == "accepted"
}

test "a letter names the same junction, whether it's typed as one character or several" {
  for letter in chars_where(c => unicode.is_letter(c) and unicode.nfd("{c}") != "{c}") {
    expect study_of("passage a {letter}\npassage {unicode.nfd("{letter}")} b")
      == study_of("passage a {letter} b")
  }
}

test "names that look different are different junctions" {
  expect study_of("passage Süd Sud süd m2 m² 1 ①").mine.places.size == 7
}

// A line is read by the whole words that are seen in it, up to one that starts with #. It's refused
// if any of those has a # in it.
fn expect_whole_words(typed: Str, seen: Str) {
  words = unicode.words(seen)
  kept = words[..words.find_where(word => word.starts_with("#")) else words.size]
  (study, message) = reading("passage a b c\n{typed}")
  if kept.any(word => word.contains("#")) {
    expect study is none and message.starts_with("line 2: a word can't contain #")
  } else {
    expect (study, message) == reading("passage a b c\n{kept.join(" ")}")
  }
}

table Keystroke | typed: Str | seen: Str {
  hash          | "#"        | "#"
  letter        | "é"        | "é"
  accent        | "\u{308}"  | "\u{308}"
  space         | " "        | " "
  tab           | "\t"       | " "
  wide_space    | "\u{3000}" | " "
  invisible     | "\u{200B}" | ""
}

test "no part of a word is dropped as a comment, in any kind of line" (keys: List<Keystroke>) {
  typed = keys.map(key => key.typed).join("")
  seen = keys.map(key => key.seen).join("")
  for line in every_statement.lines() {
    for at in 0..=line.size {
      expect_whole_words("{line[..at]}{typed}{line[at..]}", "{line[..at]}{seen}{line[at..]}")
    }
  }
}

test "any space can come before a comment, and no invisible character stands in for one" {
  for space in chars_where(c => c.is_space() and not c.is_unsafe_to_print()) {
    expect_whole_words("passage c d{space}#1", "passage c d #1")
  }

  for unseen in chars_where(c => unicode.is_default_ignorable(c) and not c.is_unsafe_to_print()) {
    for before in ["", "passage c d", "passage c d "] {
      expect_whole_words("{before}{unseen}#{unseen}1", "{before}#1")
    }
  }
}

// The first and last code point of each run of Unicode's letters and numerals.
fn letters_and_numerals() -> List<[Int; 2]> {
  ends = ["L", "N"].flat_map(name => unicode.category_ranges(name) else panic("it's a category"))
  List.filled_by(ends.size / 2, at => [ends[2 * at], ends[2 * at + 1]])
}

// Wherever the word is in a passage line, it's a junction if it's a name, and is quoted if it
// isn't.
fn expect_name(word: Str, is_name: Bool) {
  for line in ["{word} left right", "left {word} right", "left right {word} # a note"] {
    (study, message) = reading("passage {line}")
    expect study?.mine.places.size == if is_name { some(3) } else { none }
    expect is_name or message.contains("\"{unicode.nfc(word)}\"")
  }
}

test "a character can name a junction just if it's a letter or a numeral, in any script" {
  runs = letters_and_numerals()
  for [first, last] in runs {
    for code in [first - 1, first, last, last + 1] {
      c = Char.of(u32(code)) else continue
      if c.is_space() or unicode.is_default_ignorable(c) { continue }
      expect_name("{c}", runs.any(run => run[0] <= code <= run[1]))
    }
  }
}

table Piece | text: Str | is_readable: Bool {
  nobody    | "nobody"  | true
  hebrew    | "ח"       | true
  fraction  | "½"       | true
  comma     | ","       | false
  slash     | "/"       | false
  wide_hash | "＃"      | false
  accent    | "\u{308}" | false
  emoji     | "⛏"       | false
}

test "a word is a name if it has a letter or numeral, unless it ends in a comma or is nobody" {
  pieces = [each(Piece.all), each(Piece.all), each(Piece.all)][..each(1..=3)]
  is_name =
    pieces.any(piece => piece.is_readable) and pieces.last() != :comma and pieces != [:nobody]
  word = pieces.map(piece => piece.text).join("")
  expect_name(word, is_name)
  expect refusal("miner {word} at a") == "accepted"
}

test "an invisible character doesn't hide a slip in a name" {
  // The second is a filler that Unicode counts as a letter.
  unseen = each("\u{200B}", "\u{3164}")
  slip = each("nobody", "d,", "-")
  expect refusal("passage a {slip}{unseen}").contains("\"{slip}\"")
}
