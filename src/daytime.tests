import ./mistakes { mistakes_in }

test "a time is refused just when it's before 6:00, however and wherever it's written" {
  (hour, width, rest) = (each(0..24), each(1, 2), each(":00", ":59", ":00:00", ":59:59.9999"))
  at = hour.zero_pad(width) + rest
  (stay, look) = each(
    ("Ash", at),
    ("Ash, Fern (from {at})", "9:30"),
    ("Ash, Fern (until {at})", "9:30"),
    ("Ash, Fern (from {at} until 23:59:59.999)", "9:30"),
    ("Ash, Fern (from 6:00 until {at})", "9:30"),
  )

  found = mistakes_in("\n2026-11-02 {stay}", "\n2026-11-02 {look} Ash")
  expect found.map(each => each.starts_with("2: ") and each.contains("24-hour"))
    == if hour < 6 { [true] } else { [] }
}

// Padding mustn't turn half a time into a whole one.
expect parse(each("", ":30", "9", "9:3")) fails Problem { .. }
