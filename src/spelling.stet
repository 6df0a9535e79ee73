// Which characters a line may have, where its comment starts, and which words can name a junction.
import unicode

// What's wrong with a line.
pub data Mistake { message: Text }

pub fn mistake(take message: Text) -> Mistake { Mistake { message } }

// Checks a line's characters, and returns what a person sees before any comment. That's spelled so
// that a name matches wherever it looks the same.
pub fn checked_text(line: [u8]) -> Text {
  refuse_inner_break(line)
  (before_comment, comment) = line.cut('#')
  text = before_comment.utf8() else fail mistake("the line isn't UTF-8")
  refuse_control_characters(text)
  visible = without_invisible_characters(text)
  if comment is not none { refuse_joined_comment(visible) }
  unicode.nfc(visible)
}

// What follows a break looks like a line of its own, even if a comment would swallow it.
fn refuse_inner_break(line: [u8]) {
  if line.trim().utf8_lossy().chars.first_where(is_line_break) is some(c) {
    fail mistake("a line has to end with LF or CR LF, and not with {code_point(c)}")
  }
}

fn refuse_control_characters(text: Str) {
  if text.chars.first_where(c => c.is_unsafe_to_print() and not c.is_space()) is some(c) {
    fail mistake("the line has a control character or a mark of text direction, {code_point(c)}")
  }
}

// Nobody can tell whether room#1 is a name, or a name and a comment.
fn refuse_joined_comment(before_comment: Str) {
  if before_comment.char_list().last() is some(last) and not last.is_space() {
    fail mistake("a word can't contain #; put a space before a comment, or choose another name")
  }
}

fn without_invisible_characters(text: Str) -> Text {
  if not text.chars.any(unicode.is_default_ignorable) { return text }
  var visible = ""
  for c in text.chars {
    if not unicode.is_default_ignorable(c) { visible.push_char(c) }
  }

  visible
}

fn is_line_break(c: Char) -> Bool { c is '\n'..='\r' | '\u{85}' | '\u{2028}' | '\u{2029}' }

fn code_point(c: Char) -> Text { "U+{Int(c).hex(4).upper_ascii()}" }

pub fn check_junction_name(name: Str) {
  if slip_in(name) is some(slip) { fail mistake("a junction can't be named \"{name}\", {slip}") }
}

// Why this word can't name a junction, if it can't.
fn slip_in(name: Str) -> Str? {
  if not name.chars.any(is_letter_or_numeral) { return "which has no letter or numeral" }
  if name.ends_with(",") { return "which ends in a comma" }
  if name == "nobody" { return "which the report says when no one shelters" }
  none
}

fn is_letter_or_numeral(c: Char) -> Bool { unicode.category(c).label[0] is 'L' | 'N' }
