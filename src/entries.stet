// Splits either file into its entries, which are the lines that aren't blank or comments. Each
// begins with a date.
import time
import unicode
import ./daytime
import ./mistakes { Mistake, Mistakes, Problem }

pub fn decode(contents: [u8]) -> Str {
  if contents.utf8() is some(text) { return text }

  var mistakes = List<Mistake>()
  for index, line in contents.split('\n').list() {
    if line.utf8() is none {
      mistakes.push(Mistake { line_number: index + 1, message: "this line isn't UTF-8 text" })
    }
  }

  fail Mistakes { all: mistakes }
}

// Passes each entry's date and the rest of its line to `handle`. It goes on after a problem, and
// fails at the end, so that a whole file can be corrected in one sitting.
pub fn read_each(text: Str, handle: fn(time.Date, Str) fails Problem) {
  var mistakes = List<Mistake>()
  for index, line in text.lines() {
    read_line(without_byte_order_marks(line), handle) catch problem {
      mistakes.push(Mistake { line_number: index + 1, message: problem.message })
    }
  }

  if not mistakes.is_empty() { fail Mistakes { all: mistakes } }
}

// Joining files leaves each one's mark at the start of a line, and several if one was empty.
fn without_byte_order_marks(line: Str) -> Str {
  var rest = line
  while rest.strip_prefix("\u{feff}") is some(after) { rest = after }
  rest
}

fn read_line(line: Str, handle: fn(time.Date, Str) fails Problem) {
  if unicode.trim(line).char_list().any(c => is_other_line_break(c)) {
    fail Problem { message: "this has an unusual line break, so replace it with an ordinary one" }
  }

  // Only a whole line can be a comment, or a name such as "Child #3" would cut a note short.
  entry = unicode.words(line).join(" ")
  if entry.starts_with("#") and has_joined_note(entry) {
    fail Problem { message: "a note seems to be joined to this comment, so give it its own line" }
  }

  if entry.is_empty() or entry.starts_with("#") { return }

  (first_word, rest) = entry.cut(' ')
  handle(parse_date(first_word), rest else "")
}

// An editor may start a new line at one of these. If it were read as a space, the entry after it
// would become part of a comment or a name.
fn is_other_line_break(c: Char) -> Bool {
  c is '\r' | '\u{b}' | '\u{c}' | '\u{85}' | '\u{2028}' | '\u{2029}'
}

const date_size = "2026-11-02".size

// If a file has no final line ending, joining another onto it runs two lines together. A date and a
// time after a space or a # are left alone, as that's how a note is mentioned or commented out.
fn has_joined_note(comment: Str) -> Bool {
  words = comment.split(' ').list()
  for at in 1..words.size {
    date = words[at - 1].last_bytes(date_size)
    before = words[at - 1].trim_suffix(date)
    if before.is_empty() or before.ends_with("#") { continue }
    if time.Date.parse(date) is not none and daytime.starts_with_time(words[at]) { return true }
  }

  false
}

pub fn contains_date(text: Str) -> Bool {
  for end in date_size..=text.size {
    if time.Date.parse(text.bytes[end - date_size..end]) is not none { return true }
  }

  false
}

fn parse_date(word: Str) -> time.Date {
  time.Date.parse(word)
    else fail Problem { message: "expected a date such as 2026-11-02, but found \"{word}\"" }
}
