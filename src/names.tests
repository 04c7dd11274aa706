import ./attendance
import ./daytime
import ./helpers { date, year_month }
import ./mistakes { mistakes_in }
import ./notes

test "case, spacing and the way that an accent was typed don't make a second child" {
  register = attendance.parse("\u{feff}2026-11-02\tZoé  Oak\r\n2026-11-03 ZOE\u{301} oak, ash\r\n")
  expect register.roster([year_month("2026-11")]) == ["ash", "Zoé Oak"]
  expect register.find_child("zoé oak") == "Zoé Oak"
  expect register.find_child("Zoe Oak") is none
}

test "a phone's curly apostrophe, or a pasted character that can't be seen, isn't a second child" {
  retyped = each("O’Oak", "O'Oak\u{200b}", "O'O\u{ad}ak")
  register = attendance.parse("2026-11-02 O'Oak\n2026-11-03 {retyped}")
  expect register.roster([year_month("2026-11")]) == ["O'Oak"]
  expect register.present_at(date("2026-11-03"), daytime.parse("9:30")) == ["O'Oak"]
}

test "a name that can't be seen is missing" {
  expect mistakes_in("2026-11-02 Alder, \u{200b}") == ["1: a name is missing"]
}

expect mistakes_in("2026-11-02 A\u{1b}[2J").size == 1

test "no invisible character in Unicode makes a child, alone or in a name" {
  for code in 0..=0x10ffff {
    c = Char.of(u32(code)) else continue
    if not unicode.is_default_ignorable(c) { continue }

    expect mistakes_in("2026-11-02 Ash, {c}").size == 1
    text = "2026-11-02 Ash\n2026-11-03 A{c}sh"
    if c.is_unsafe_to_print() {
      expect mistakes_in(text).size == 1
    } else {
      expect attendance.parse(text).roster([year_month("2026-11")]) == ["Ash"]
    }
  }
}

// One way to type a name. Each field chooses among things that a reader would take to be the same.
type Choice = Int where 0 <= it <= 3

const apostrophes = ["'", "’", "‘", "ʼ", "´", "`", "′", "＇", "ʻ"]
const hyphens = ["-", "\u{2010}", "\u{2011}", "–", "—", "−", "‒"]

data Typing {
  is_upper: Bool,
  has_separate_accents: Bool,
  space: Choice,
  apostrophe: u8,
  hyphen: u8,
  letter_i: Choice,
  unseen: Choice,
  unseen_at: u8,
}

fn Typing.of(self, name: Str) -> Text {
  dotted = unicode.nfd(name).replace("i", ["i", "I", "İ", "ı"][@letter_i])
  cased = if @is_upper { unicode.upper(dotted) } else { dotted }
  typed = (if @has_separate_accents { unicode.nfd(cased) } else { unicode.nfc(cased) })
    .replace(" ", [" ", "  ", "\u{a0}", " \u{200b} "][@space])
    .replace("'", apostrophes[Int(@apostrophe) % apostrophes.size])
    .replace("-", hyphens[Int(@hyphen) % hyphens.size])
  var letters = typed.char_list().map(c => "{c}")
  unseen = ["", "\u{ad}", "\u{2060}", "\u{feff}"][@unseen]
  letters.insert(Int(@unseen_at) % (letters.size + 1), unseen)
  letters.join("")
}

test "however their names are typed, each child stays one child, and two stay two" (
  in_attendance: Typing,
  in_notes: Typing,
) {
  names: List<Text> = [
    "Zoé O'Oak-Elm", "Zoe O'Oak-Elm", "Zoé OOak-Elm", "Zoé O'Oak Elm", "işik", "isik", "îşik",
    "Thị", "Thi", "Żak", "Zak", "Νίκος", "ΝΙΚΟΣ", "Ştefan", "Ștefan",
  ]
  (plain, retyped) = (names.join(", "), names.map(name => in_attendance.of(name)).join(", "))
  register = attendance.parse("2026-11-02 {plain}\n2026-11-03 {retyped}")
  expect register.roster([year_month("2026-11")]).sorted() == names.sorted()
  expect notes.parse("2026-11-03 9:30 {names.map(name => in_notes.of(name)).join(" / ")}", register)
    == notes.parse("2026-11-03 9:30 {names.join(" / ")}", attendance.parse("2026-11-03 {plain}"))
}

test "however their names are typed, the children come in the same order" (typings: [Typing; 8]) {
  names = ["Ah", "Aia", "Aib", "Aj", "O'Ash", "O'Oak", "O-Ash", "OAsh"]
  typed = List.filled_by(names.size, at => typings[at].of(names[at]))
  register = attendance.parse("2026-11-02 {typed.reversed().join(", ")}")
  expect register.roster([year_month("2026-11")]).map(name => some(name))
    == typed.map(name => register.find_child(unicode.words(name).join(" ")))
}

test "no character in Unicode makes a second child in another case, or with its accents apart" {
  for code in 0x80..0x20000 {
    c = Char.of(u32(code)) else continue
    name = "A{c}a"
    for retyped in [unicode.upper(name), unicode.lower(name), unicode.nfd(name)] {
      expect key(retyped) == key(name)
    }
  }
}
