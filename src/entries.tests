import ./mistakes { caught, mistakes_in, refused_lines }

// One line of each kind, good or bad, that either file can have.
table Line     | text: Str {
  entry        | "2026-11-02 9:30 Alder, Birch"
  indented     | " \t2026-11-03 Alder"
  comment      | "# The second notebook"
  blank        | ""
  new_page     | "\u{c}2026-11-04 Alder"
  bad_date     | "2026-11-31 Alder"
  run_together | "# After lunch\r2026-11-02 Alder"
}

// A line has two marks if an empty file was joined on before it.
type MarkCount = Int where 0 <= it <= 3

// The entries that were read, and the mistakes that were found.
fn outcome(text: Str) -> (List<Text>, List<Mistake>) {
  var read = List<Text>()
  found = caught(() => read_each(text, (date, rest) => read.push("{date} {rest}")))
  (read, found)
}

test "byte-order marks at the start of any lines change neither the entries nor the mistakes" (
  lines: List<(MarkCount, Line)>,
) {
  ending = each("\n", "\r\n")
  marked = lines.map(((count, line)) => "\u{feff}".repeat(count) + line.text)
  expect outcome(marked.join(ending)) == outcome(lines.map(((_, line)) => line.text).join(ending))
}

test "a note can't be lost in a comment that ends with an unusual line break" {
  line_break = each("\r", "\u{b}", "\u{c}", "\u{85}", "\u{2028}", "\u{2029}")
  expect mistakes_in(
    "2026-11-02 Alder, Birch",
    "2026-11-02 9:00 Alder\n# After lunch{line_break}2026-11-02 13:30 Alder, Birch",
  ) == ["2: this has an unusual line break, so replace it with an ordinary one"]

  // At either end of a line, it can't hide anything.
  expect outcome("{line_break}2026-11-02 9:00 Alder{line_break}\r\n")
    == (["2026-11-02 9:00 Alder"], [])
}

test "two days with only a CR between them don't run together into a made-up child" {
  expect mistakes_in("2026-11-02 Alder, Birch\r2026-11-03 Clover\r")
    == ["1: this has an unusual line break, so replace it with an ordinary one"]
}

test "a # inside a line is refused, and doesn't hide the children after it" {
  expect mistakes_in("2026-11-02 Child #1, Child #2")
    == ["1: expected a name, but found \"Child #1\""]
}

// What an editor may put at the start of a file.
const file_starts = ["", "\u{feff}"]

test "a note is refused if it's joined onto any line, unless it then looks commented out" {
  line = each("2026-11-02 9:00 Ash, Elm 2 / Zoë", "# Zoë's (2026-11-02 9:00: see) #2.")
  last = line.char_list()[..each(1..=line.char_count())].map(c => "{c}").join("")
  start = each(file_starts)
  at = each("9:30", "10:30", "10:30:15", "1:30")
  gap = each(" ", " \t", "\u{a0}")
  is_comment = last.starts_with("#") and not last.contains("(2026-11-02 9:00")
  looks_commented_out = is_comment and start == "" and (last.ends_with(" ") or last.ends_with("#"))
  expect refused_lines("2026-11-02 Ash, Elm 2, Zoë", "\n{last}{start}2026-11-02{gap}{at} Ash")
    == if looks_commented_out { [] } else { [2] }
}

test "a day's attendance is refused if it's joined onto another's" {
  last = each("Ash", "Ash ", "Ash,", "Elm 2", "Zoë", "Ash (until 12:00)")
  first = each("Ash", "Oak, Fern", "Oak (from 9:00)")
  expect refused_lines("\n2026-11-02 {last}{each(file_starts)}2026-11-03 {first}") == [2]
}

test "other comments are ignored, and other names can have digits" {
  comment = each(
    "#2026-11-02 9:30 Ash",
    "## 2026-11-02 9:30",
    "#\t2026-11-02 9:30",
    "# (2026-11-02)",
    "# done2026-11-02",
    "# done2026-11-02 Ash",
    "# done2026-11-02 9",
    "# done2026-11-02 25:00",
    "# done2026-13-02 9:30",
    "# done2026-11-02, 9:30",
  )
  name = each("Ash 2026", "2026-11", "11-02", "1234-56-78")
  expect refused_lines("{comment}\n2026-11-02 {name}", "{comment}\n2026-11-02 9:30 {name}") == []
}
