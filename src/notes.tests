import ./observation { Tally, tally, times_noted, times_present }

fn read(text: Str) -> List<Observation> {
  register = attendance.parse("""
    2026-11-02 Alder, Birch, Clover, Fern (until 12:00)
    2026-11-03 Alder, Clover
    """)
  parse(text, register)
}

fn mistakes_in(text: Str) -> List<Text> {
  _ = read(text) catch e {
    return e.all.map(each => "{each.line_number}: {each.message}")
  }

  []
}

test "notes and attendance together give each pair's chances" {
  seen = read("""
    2026-11-02 9:30 alder, Fern / Birch
    2026-11-02 14:00 Alder, Birch
    2026-11-03 9:30 Alder
    """)
  expect tally(seen, "Alder", "Fern") == Tally { together: 1, chances: 1 }
  expect tally(seen, "Alder", "Birch") == Tally { together: 1, chances: 2 }
  expect tally(seen, "Alder", "Clover") == Tally { together: 0, chances: 3 }
  expect times_present(seen, "Clover") == 3 and times_noted(seen, "Clover") == 0
}

test "lines with the same time are one observation, and their games stay apart" {
  seen = read("""
    2026-11-02 9:30 Alder, Birch
    2026-11-03 9:30 Alder
    2026-11-02 09:30 Clover, Fern
    """)
  expect seen.size == 2
  expect tally(seen, "Clover", "Fern") == Tally { together: 1, chances: 1 }
  expect tally(seen, "Alder", "Fern") == Tally { together: 0, chances: 1 }
}

test "notes that can't be read, or that disagree with the attendance, are refused" {
  expect mistakes_in("""
    2026-11-02 Alder, Birch
    2026-11-02 9:00
    2026-11-02 9:10 Alder, Brich
    2026-11-02 12:01 Fern
    2026-11-03 9:00 Birch
    2026-11-04 9:00 Alder
    2026-11-02 9:20 Alder, Birch / Alder
    2026-11-02 9:30 Alder / / Birch
    """)
    == [
      "1: expected a time such as 9:30, but found \"Alder,\"",
      "2: a name is missing",
      "3: nobody in the attendance is called Brich",
      "4: the attendance doesn't have Fern here at that time",
      "5: the attendance doesn't have Birch here at that time",
      "6: the attendance has no line for 2026-11-04",
      "7: Alder is already noted at that time",
      "8: a name is missing",
    ]
}

test "a note can't be lost in a comment that ends with an unusual line break" {
  line_break = each("\r", "\u{b}", "\u{c}", "\u{85}", "\u{2028}", "\u{2029}")
  expect mistakes_in(
    "2026-11-02 9:00 Alder\n# After lunch{line_break}2026-11-02 13:30 Alder, Birch"
  ) == ["2: this has an unusual line break, so replace it with an ordinary one"]

  // At either end of a line, it can't hide anything.
  expect read("{line_break}2026-11-02 9:00 Alder{line_break}\r\n").size == 1
}
