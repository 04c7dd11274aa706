// Reads a child's name, and decides when two names are one child.
import unicode
import ./entries
import ./mistakes { Problem }

// These have a meaning in one file or the other, so in a name they're a sign of a slip.
const punctuation = ascii_set("/:()#")

pub fn parse(text: Str) -> Text {
  name = text.trim()
  if key(name).is_empty() { fail Problem { message: "a name is missing" } }
  if name.find_in(punctuation) is not none or name.char_list().any(c => c.is_unsafe_to_print()) {
    fail Problem { message: "expected a name, but found \"{name}\"" }
  }

  if entries.contains_date(name) {
    fail Problem { message: "\"{name}\" has a date in it, so two lines may be joined" }
  }

  name
}

// Two names are one child if they have the same key. It leaves out what a reader wouldn't notice,
// such as what a phone does to an apostrophe, or an invisible character in pasted text.
pub fn key(name: Str) -> Text {
  var plain = ""
  for c in unicode.fold_full(unicode.nfd(name)).chars {
    match c {
      '‘' | '’' | 'ʼ' | '´' | '`' | '′' | '＇' | 'ʻ' => plain.add("'")
      '\u{2010}' | '\u{2011}' | '–' | '—' | '−' | '‒' => plain.add("-")
      // Turkish pairs I with ı and İ with i, so an i is the same with or without its dot.
      'ı' => plain.add("i")
      '\u{307}' if ends_with_i(plain) => {}
      else => if not unicode.is_default_ignorable(c) { plain.push_char(c) }
    }
  }

  unicode.name_key(unicode.words(plain).join(" "))
}

// The i may already have other accents.
fn ends_with_i(text: Str) -> Bool {
  (letters, _) = unicode.split_suffix_where(text, c => unicode.category(c) == :nonspacing_mark)
  letters.ends_with("i")
}
