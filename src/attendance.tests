import ./helpers { date, year_month }
import ./mistakes { mistakes_in }

fn present(attendance: Attendance, day: Str, at: Str) -> Text {
  children = attendance.present_at(date(day), daytime.parse(at)) else return "not taken"
  children.join(" ")
}

test "a child is present from arriving until leaving, with both ends included" {
  attendance = parse("""
    # Monday
    2026-11-02 Alder, Fern (until 12:00), Moss (from 9:30)

    # Back from the dentist.
    2026-11-02 Fern (from 13:00 until 14:00)
    """)
  expect present(attendance, "2026-11-02", "9:29") == "Alder Fern"
  expect present(attendance, "2026-11-02", "09:30") == "Alder Fern Moss"
  expect present(attendance, "2026-11-02", "12:00") == "Alder Fern Moss"
  expect present(attendance, "2026-11-02", "12:01") == "Alder Moss"
  expect present(attendance, "2026-11-02", "13:00") == "Alder Moss Fern"
  expect present(attendance, "2026-11-02", "14:01") == "Alder Moss"
  expect present(attendance, "2026-11-03", "10:00") == "not taken"
}

test "the roster has only the children who came in the chosen months" {
  attendance = parse("2025-11-03 Ash\n2026-10-30 Birch\n2026-11-02 Clover")
  expect attendance.roster([year_month("2026-11")]) == ["Clover"]
}

test "every line with a mistake is reported" {
  expect mistakes_in("""
    2026-02-30 Alder
    2026-11-02 Alder,, Birch
    2026-11-03 Fern (morning)
    2026-11-04 Fern (from 13:00 until 9:00)
    2026-11-05 Fern (until 25:00)
    2026-11-06 Fern, fern (until 12:00)
    2026-11-09 9:30 Alder / Birch
    2026-11-10 Alder
    """)
    == [
      "1: expected a date such as 2026-11-02, but found \"2026-02-30\"",
      "2: a name is missing",
      "3: write Fern's hours as (from 9:30), (until 12:00) or (from 9:30 until 12:00)",
      "4: Fern leaves before arriving",
      "5: expected a time such as 9:30, but found \"25:00\"",
      "6: Fern is already listed for that time on 2026-11-06",
      "7: expected a name, but found \"9:30 Alder / Birch\"",
    ]
}

test "stays that overlap or touch are refused, in either order" {
  stays = each(
    "Fern (until 12:00), Fern (from 12:00)",
    "Fern (from 12:00), Fern (until 12:00)",
    "Fern (from 9:00 until 14:00), Fern (from 10:00 until 11:00)",
  )
  expect mistakes_in("2026-11-02 {stays}")
    == ["1: Fern is already listed for that time on 2026-11-02"]
}

test "a line that was cut short is refused" {
  expect mistakes_in("2026-11-02\n2026-11-03 Fern (until 12:00") == [
    "1: a name is missing",
    "2: write Fern's hours as (from 9:30), (until 12:00) or (from 9:30 until 12:00)",
  ]
}
