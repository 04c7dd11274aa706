import ./mistakes { caught }

// One line of each kind, good or bad, that either file can have.
table Line     | text: Str {
  entry        | "2026-11-02 9:30 Alder, Birch"
  indented     | " \t2026-11-03 Alder"
  comment      | "# The second notebook"
  blank        | ""
  new_page     | "\u{c}2026-11-04 Alder"
  bad_date     | "2026-11-31 Alder"
  run_together | "# After lunch\r2026-11-02 Alder"
}

// A line has two marks if an empty file was joined on before it.
type MarkCount = Int where 0 <= it <= 3

// The entries that were read, and the mistakes that were found.
fn outcome(text: Str) -> (List<Text>, List<Mistake>) {
  var read = List<Text>()
  found = caught(() => read_each(text, (date, rest) => read.push("{date} {rest}")))
  (read, found)
}

test "byte-order marks at the start of any lines change neither the entries nor the mistakes" (
  lines: List<(MarkCount, Line)>,
) {
  ending = each("\n", "\r\n")
  marked = lines.map(((count, line)) => "\u{feff}".repeat(count) + line.text)
  expect outcome(marked.join(ending)) == outcome(lines.map(((_, line)) => line.text).join(ending))
}
