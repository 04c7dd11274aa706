// These tests run the real main on a simulated machine.
import server/scenarios { CommandResult, run_command, start_command }
import ./command {
  daily, november_report, november_week, october_week, overview_of, refusal, run_on,
  usual_attendance, usual_notes, with_files,
}
import ./drawing { Drawing }
import ./helpers
import ./svg
import ./years

const ten_children = "Alder, Birch, Clover, Dove, Elm, Fern, Hazel, Ivy, Lark, Moss"

const autumn = "2026-10-05 Alder, Birch\n2026-11-05 Alder, Birch\n2026-12-05 Alder, Birch\n"
const autumn_notes = "2026-10-05 9:00 Alder, Birch\n2026-11-05 9:00 Alder, Birch\n"

const sample_attendance: Str = embed "../sample/attendance.txt"
const sample_notes: Str = embed "../sample/notes.txt"

test "reports on the latest month" with scenarios {
  stdout = """
    Playmate circles, November 2026
    4 observations. A tie is a pair who played together in at least 50% of their chances.
    It takes 2 observations to judge a child or a pair. Compared with 2 observations in October.

    No ties this month
      Moss  most often with Alder, 1 of 4

    Unknown: too few observations to tell
      Fern  here for 1, noted in 1
      Wren  here for 4, noted in 0

    Groups in which every pair is a tie
      1  Alder, Birch, Clover

    Children
      Name    Here  Noted     Ties  Most often with
      Alder      4      4        2  Birch, 2 of 2
      Birch      2      2        2  Alder, 2 of 2
      Clover     4      4        2  Alder, 2 of 4
      Fern       1      1  unknown
      Moss       4      4        0  Alder, 1 of 4
      Wren       4      0  unknown

    Ties
      Alder and Birch   2 of 2  100%
      Alder and Clover  2 of 4   50%  new (0 of 2 in October)
      Birch and Clover  1 of 2   50%  new (0 of 2 in October)

    No longer ties
      Clover and Moss  0 of 4  0%  was 2 of 2 in October

    """
  expect run_on(usual_attendance, usual_notes, "--threshold 50 --min-observations 2")
    == CommandResult { stdout }
}

test "the order of the lines makes no difference to the report or the picture" with scenarios {
  with_files(usual_attendance, usual_notes, () => {
    scenarios.write_file("here2", usual_attendance.lines().reversed().join("\n"))
    scenarios.write_file("notes2", usual_notes.lines().reversed().join("\n"))
    expect run_command("here2 notes2 --min-observations 2 --svg second.svg")
      == run_command("here notes --min-observations 2 --svg first.svg")
    expect scenarios.read_file("first.svg") is some(first)
      and scenarios.read_file("second.svg") == first
  })
}

test "an earlier month can be chosen" with scenarios {
  printed = run_on(usual_attendance, usual_notes, "--month 2026-10 --min-observations 2").stdout
  expect printed.starts_with("Playmate circles, October 2026\n2 observations.")
  expect printed.contains("September has no notes to compare with.") and not printed.contains("new")
  expect printed.contains("Clover and Moss  2 of 2  100%") and not printed.contains("Fern")
}

test "a month with attendance and no notes has only unknown children" with scenarios {
  printed = run_on(usual_attendance, "", "--month 2026-11").stdout
  expect printed.count("not here for any observation") == 6 and not printed.contains("No ties")
}

test "a child who has been away all month isn't forgotten" with scenarios {
  here = "2026-11-30 Ash\n2026-12-01 Birch, Fern\n2027-01-04 Fern"
  printed = run_on(here, "", "--month 2027-01").stdout
  expect printed.contains("Birch  not here for any observation") and not printed.contains("Ash")
}

test "mistakes are reported with their file and line" with scenarios {
  with_files(usual_attendance, usual_notes, () => {
    scenarios.write_file("slips", "2026-11-02 9:30 Aldre\n\n2026-11-03 9:30 Birch\n")
    expect run_command("here slips") == refusal(1, [
      "slips:1: nobody in the attendance is called Aldre",
      "slips:3: the attendance doesn't have Birch here at that time",
    ])
    scenarios.write_file("empty", "")
    expect run_command("here empty") == refusal(1, ["the notes have no observations"])
    expect run_command("here notes --month 2026-12")
      == refusal(1, ["the attendance has no days in 2026-12"])
    expect run_command("here lost") == refusal(2, ["lost: no such file or folder"])
  })
}

test "a note in another encoding is refused with its line number" with scenarios {
  with_files(usual_attendance, usual_notes, () => {
    zoe_in_latin_1: List<u8> = ['Z', 'o', 0xe9]
    scenarios.write_file("old", concat(["2026-11-02 9:30 Alder\n2026-11-03 9:30 ", zoe_in_latin_1]))
    expect run_command("here old") == refusal(1, ["old:2: this line isn't UTF-8 text"])
  })
}

test "saves the picture, but never over one of the inputs" with scenarios {
  with_files(usual_attendance, usual_notes, () => {
    expect run_command("here notes --svg out.svg") == run_command("here notes")
    expect (scenarios.read_file("out.svg") else "").ends_with("</svg>\n")
    expect run_command("here notes --svg ./notes")
      == refusal(2, ["the picture would overwrite notes"])
    expect run_command("here notes --svg here") == refusal(2, ["the picture would overwrite here"])
    expect scenarios.read_file("notes") == usual_notes
    expect run_command("here notes --svg lost/out.svg").exit_code == 3
  })
}

// The tests of the picture and the report start from the findings, so this joins them to the
// command.
test "the picture and the report both show the findings that the options ask for" with scenarios {
  (options, day, threshold, minimum) = each(
    ("", "2026-11-01", 25, 5),
    ("--threshold 10 --min-observations 20", "2026-11-01", 10, 20),
    ("--month 2026-10 --threshold 40", "2026-10-01", 40, 5),
  )
  register = attendance.parse(sample_attendance)
  month = helpers.date(day).year_month()
  roster = register.roster([helpers.date("2026-10-01").year_month(), month])
  findings =
    Sociogram(notes.parse(sample_notes, register), roster, month, Criteria { threshold, minimum })

  with_files(sample_attendance, sample_notes, () => {
    scenarios.write_file("out.svg", "An older and longer picture. ".repeat(5000))
    expect run_command("here notes --svg out.svg {options}")
      == CommandResult { stdout: report.write(findings) }
    expect scenarios.read_file("out.svg") == picture.draw(findings)
  })
}

test "options outside their ranges are refused" with scenarios {
  option = each("--threshold 0", "--threshold 101", "--min-observations 0", "--month 2026-13")
  expect run_on(usual_attendance, usual_notes, option).exit_code == 2
}

test "a reader that goes away ends the tool with 141" with scenarios {
  with_files(usual_attendance, usual_notes, () => {
    process = start_command("here notes")
    process.close_output()
    expect process.wait_for_exit(1m) == 141
  })
}

test "friends who are jotted down one game at a time are ties" with scenarios {
  here = daily(november_week, [ten_children])
  jotted = daily(november_week, [
    "9:30 Alder, Birch", "9:31 Clover, Dove", "9:32 Elm, Fern", "9:33 Hazel, Ivy",
    "9:34 Lark, Moss",
  ])
  sections = """
    Children
      Name    Here  Noted  Ties  Most often with
      Alder     25      5     1  Birch, 5 of 5
      Birch     25      5     1  Alder, 5 of 5
      Clover    25      5     1  Dove, 5 of 5
      Dove      25      5     1  Clover, 5 of 5
      Elm       25      5     1  Fern, 5 of 5
      Fern      25      5     1  Elm, 5 of 5
      Hazel     25      5     1  Ivy, 5 of 5
      Ivy       25      5     1  Hazel, 5 of 5
      Lark      25      5     1  Moss, 5 of 5
      Moss      25      5     1  Lark, 5 of 5

    Ties
      Alder and Birch  5 of 5  100%
      Clover and Dove  5 of 5  100%
      Elm and Fern     5 of 5  100%
      Hazel and Ivy    5 of 5  100%
      Lark and Moss    5 of 5  100%

    """
  expect run_on(here, jotted) == november_report(sections, observations: 25)
}

test "old friends aren't new because others were noted more often last month" with scenarios {
  everyone = "Alder, Birch, Clover, Dove"
  here = daily(october_week, [everyone]) + daily(november_week, [everyone])
  jotted = daily(october_week, ["9:30 Alder, Birch / Clover, Dove"])
    + daily(october_week, ["10:30 Clover, Dove", "11:30 Clover, Dove"])
    + daily(october_week, ["13:30 Clover, Dove", "14:30 Clover, Dove"])
    + daily(november_week, ["9:30 Alder, Birch / Clover, Dove"])
  sections = """
    Children
      Name    Here  Noted  Ties  Most often with
      Alder      5      5     1  Birch, 5 of 5
      Birch      5      5     1  Alder, 5 of 5
      Clover     5      5     1  Dove, 5 of 5
      Dove       5      5     1  Clover, 5 of 5

    Ties
      Alder and Birch  5 of 5  100%
      Clover and Dove  5 of 5  100%

    """
  expect run_on(here, jotted) == november_report(sections, observations: 5, in_october: 25)
}

test "a note on either child is a chance for the pair, if both are here" with scenarios {
  here = "2026-11-02 Alder, Birch (until 12:00), Clover, Moss"
  jotted = """
    2026-11-02 9:00 Alder, Birch / Moss
    2026-11-02 9:15 Alder, Clover
    2026-11-02 9:30 Birch / Moss
    2026-11-02 9:45 Clover
    2026-11-02 10:00 Alder / Birch
    2026-11-02 10:15 Moss
    2026-11-02 13:00 Alder, Moss
    """
  sections = """
    No ties this month
      Clover  most often with Alder, 1 of 5
      Moss    most often with Alder, 1 of 6

    Children
      Name    Here  Noted  Ties  Most often with
      Alder      7      4     1  Birch, 1 of 4
      Birch      6      3     1  Alder, 1 of 4
      Clover     7      2     0  Alder, 1 of 5
      Moss       7      4     0  Alder, 1 of 6

    Ties
      Alder and Birch  1 of 4  25%

    """
  expect run_on(here, jotted, "--min-observations 2")
    == november_report(sections, observations: 7, minimum: 2)
}

test "a note on another child doesn't give a pair enough chances to be judged" with scenarios {
  here = "2026-11-02 Alder, Birch (until 12:00), Clover (from 11:00)"
  jotted = """
    2026-11-02 9:00 Alder, Birch
    2026-11-02 10:00 Alder, Birch
    2026-11-02 11:00 Birch, Clover
    2026-11-02 11:30 Alder
    2026-11-02 13:00 Alder / Clover
    """
  sections = """
    Unknown: too few observations to tell
      Clover  too little is known of possible playmates

    Children
      Name    Here  Noted     Ties  Most often with
      Alder      5      4        1  Birch, 2 of 4
      Birch      4      3        1  Alder, 2 of 4
      Clover     3      2  unknown  Birch, 1 of 1

    Ties
      Alder and Birch  2 of 4  50%

    """
  expect run_on(here, jotted, "--min-observations 2")
    == november_report(sections, observations: 5, minimum: 2)
}

test "a child with no ties is shown with last month's ties that can't be judged" with scenarios {
  here = daily(october_week, ["Alder, Birch, Clover, Dove, Fern, Hazel, Moss, Wren"])
    + daily(november_week, ["Alder, Birch, Hazel, Moss, Wren"])
  jotted = daily(october_week, ["9:30 Alder, Birch / Clover, Moss / Dove, Fern, Hazel, Wren"])
    + daily(november_week[..1], ["9:30 Alder, Birch, Moss / Hazel"])
    + daily(november_week[1..], ["9:30 Alder, Birch / Moss / Hazel"])
  sections = """
    No ties this month
      Hazel  always noted alone; October's ties with Dove, Fern, Wren can't be judged
      Moss   most often with Alder, 1 of 5; October's tie with Clover can't be judged

    Unknown: too few observations to tell
      Clover  not here for any observation
      Dove    not here for any observation
      Fern    not here for any observation
      Wren    here for 5, noted in 0

    Children
      Name    Here  Noted     Ties  Most often with
      Alder      5      5        1  Birch, 5 of 5
      Birch      5      5        1  Alder, 5 of 5
      Clover     0      0  unknown
      Dove       0      0  unknown
      Fern       0      0  unknown
      Hazel      5      5        0
      Moss       5      5        0  Alder, 1 of 5
      Wren       5      0  unknown

    Ties
      Alder and Birch  5 of 5  100%

    """
  expect run_on(here, jotted) == november_report(sections, observations: 5, in_october: 5)
}

test "two teachers' files can be joined, though each began with a byte-order mark" with scenarios {
  here = "\u{feff}2026-11-02 Alder, Birch\r\n\u{feff}2026-11-03 Alder, Birch\r\n"
  jotted = "\u{feff}2026-11-02 9:30 Alder, Birch\r\n\u{feff}# The second notebook\r\n"
    + "\u{feff}\r\n\u{feff}2026-11-03 9:30 Alder, Birch\r\n"
  sections = """
    Children
      Name   Here  Noted  Ties  Most often with
      Alder     2      2     1  Birch, 2 of 2
      Birch     2      2     1  Alder, 2 of 2

    Ties
      Alder and Birch  2 of 2  100%

    """
  expect run_on(here, jotted, "--min-observations 2")
    == november_report(sections, observations: 2, minimum: 2)
}

test "the line from Clover to Elm doesn't strike through the inner ring's label" with scenarios {
  here = daily(november_week, [ten_children])
  jotted = """
    2026-11-02 9:30 Alder, Birch, Clover, Fern, Lark / Dove, Elm, Hazel / Ivy / Moss
    2026-11-03 9:30 Alder, Fern / Birch, Clover, Hazel, Ivy, Lark, Moss / Dove, Elm
    2026-11-04 9:30 Alder, Birch, Hazel, Ivy / Clover / Dove, Fern, Moss / Elm, Lark
    2026-11-05 9:30 Alder, Birch, Fern / Clover, Elm / Dove, Hazel, Ivy, Moss / Lark
    2026-11-06 9:30 Alder, Birch, Clover, Elm, Ivy, Lark, Moss / Dove, Hazel / Fern
    """
  sections = """
    Groups in which every pair is a tie
      1  Alder, Birch, Clover, Ivy, Lark
      2  Birch, Clover, Ivy, Lark, Moss
      3  Birch, Hazel, Ivy, Moss
      4  Alder, Birch, Fern
      5  Clover, Elm, Lark
      6  Dove, Hazel, Moss

    Children
      Name    Here  Noted  Ties  Most often with
      Alder      5      5     5  Birch, 4 of 5
      Birch      5      5     7  Alder, 4 of 5
      Clover     5      5     6  Birch, 3 of 5
      Dove       5      5     3  Hazel, 3 of 5
      Elm        5      5     3  Clover, 2 of 5
      Fern       5      5     2  Alder, 3 of 5
      Hazel      5      5     4  Dove, 3 of 5
      Ivy        5      5     6  Birch, 3 of 5
      Lark       5      5     6  Birch, 3 of 5
      Moss       5      5     6  Ivy, 3 of 5

    Ties
      Alder and Birch   4 of 5  80%
      Alder and Fern    3 of 5  60%
      Birch and Clover  3 of 5  60%
      Birch and Ivy     3 of 5  60%
      Birch and Lark    3 of 5  60%
      Clover and Lark   3 of 5  60%
      Dove and Hazel    3 of 5  60%
      Hazel and Ivy     3 of 5  60%
      Ivy and Moss      3 of 5  60%
      Alder and Clover  2 of 5  40%
      Alder and Ivy     2 of 5  40%
      Alder and Lark    2 of 5  40%
      Birch and Fern    2 of 5  40%
      Birch and Hazel   2 of 5  40%
      Birch and Moss    2 of 5  40%
      Clover and Elm    2 of 5  40%
      Clover and Ivy    2 of 5  40%
      Clover and Moss   2 of 5  40%
      Dove and Elm      2 of 5  40%
      Dove and Moss     2 of 5  40%
      Elm and Lark      2 of 5  40%
      Hazel and Moss    2 of 5  40%
      Ivy and Lark      2 of 5  40%
      Lark and Moss     2 of 5  40%

    """
  with_files(here, jotted, () => {
    expect run_command("here notes --svg out.svg") == november_report(sections, observations: 5)
    page = svg.read(scenarios.read_file("out.svg") else "")
    label = page.labels.first_where(each => each.text == "7–8 ties") else panic("it has no label")
    expect page.lines_through(label).map(line => line.style.get("title")) == []
  })
}

test "a tie is perhaps new after a month with too few observations to judge anyone" with scenarios {
  october = ["2026-10-29", "2026-10-30"]
  here = daily(october, ["Alder, Birch"]) + daily(november_week, ["Alder, Birch"])
  jotted = daily(october, ["9:30 Alder / Birch"]) + daily(november_week, ["9:30 Alder, Birch"])
  sections = """
    Children
      Name   Here  Noted  Ties  Most often with
      Alder     5      5     1  Birch, 5 of 5
      Birch     5      5     1  Alder, 5 of 5

    Ties
      Alder and Birch  5 of 5  100%  perhaps new (too few observations in October)

    """
  with_files(here, jotted, () => {
    expect run_command("here notes --svg out.svg")
      == november_report(sections, observations: 5, in_october: 2)
    shown = Drawing(scenarios.read_file("out.svg") else "")
    [line] = shown.ties() else panic("there's one tie")
    expect shown.meanings_of(line) == ["Perhaps new"]
    expect line.style.get("stroke") == "#e2560d" and line.style.get("stroke-dasharray") == "7 5"
  })
}

test "an overview has the months in its span that have attendance, and who came in them"
    with scenarios {
  here = """
    2027-02-01 Alder, Yarrow
    2027-01-04 birch, Alder
    2026-10-05 Alder, Birch, Clover
    2026-11-02 Alder, Acorn
    2026-08-31 Alder, Oak
    """
  jotted = """
    2026-08-31 9:00 Alder, Oak
    2026-10-05 9:00 Alder, Birch / Clover
    2027-01-04 9:00 Alder, Birch
    """
  stdout = """
    Playmate circles, October 2026 to January 2027
    A tie is a pair who played together in at least 25% of their chances.
    It takes 1 observation to judge a child or a pair.

    To watch
      Clover  no ties in 2026-10; alone 1 of 1 in 2026-10; last here in 2026-10
      Acorn   never judged; last here in 2026-11

    Ties each month (? unknown, - didn't come)
      Name    2026-10  2026-11  2027-01
      Acorn         -        ?        -
      Alder         1        ?        1
      birch         1        -        1
      Clover        0        -        -

    Noted alone
      Name    2026-10  2026-11  2027-01
      Acorn         -   0 of 0        -
      Alder    0 of 1   0 of 0   0 of 1
      birch    0 of 1        -   0 of 1
      Clover   1 of 1        -        -

    """
  expect run_on(here, jotted, "--since 2026-09 --min-observations 1") == CommandResult { stdout }
}

test "a --since after the last month is refused, and nothing is printed or saved" with scenarios {
  with_files(autumn, autumn_notes, () => {
    expect run_command("here notes --since 2026-12")
      == refusal(2, ["--since 2026-12 is later than the last month, 2026-11"])
    expect run_command("here notes --since 2026-11 --month 2026-10 --svg out.svg")
      == refusal(2, ["--since 2026-11 is later than the last month, 2026-10"])
    expect scenarios.read_file("out.svg") is none
    expect run_command("here notes --since 2026-13").exit_code == 2
  })
}

test "whatever is refused without --since is refused first with it" with scenarios {
  since = each("--since 2026-10", "--since 2030-01")
  with_files(autumn, autumn_notes, () => {
    expect run_command("here notes {since} --month 2027-01")
      == refusal(1, ["the attendance has no days in 2027-01"])
    expect run_command("here lost {since}") == refusal(2, ["lost: no such file or folder"])
    expect run_command("here notes {since} --svg notes")
      == refusal(2, ["the picture would overwrite notes"])
  })

  expect run_on(autumn, "", since) == refusal(1, ["the notes have no observations"])
  expect run_on(autumn, "2026-10-05 9:00 Aldre", since)
    == refusal(1, ["notes:1: nobody in the attendance is called Aldre"])
}

test "children on separate lines of one observation are each alone" with scenarios {
  jotted = "2026-10-05 9:00 Alder\n2026-10-05 9:00 Birch\n2026-10-05 10:00 Alder, Birch"
  printed = run_on(autumn, jotted, "--since 2026-10").stdout
  expect printed.ends_with("  Alder   1 of 2\n  Birch   1 of 2\n")
}

test "an overview says whom to watch, though they're unknown in the last month" with scenarios {
  here = """
    2026-09-05 Alder, Birch, Clover, Moss, Sorrel, Wren
    2026-10-05 Alder, Birch, Clover, Moss, Sorrel, Wren
    2026-11-05 Acorn, Alder, Birch, Clover, Moss, Sorrel (until 9:30), Wren
    """
  jotted = """
    2026-09-05 9:00 Alder, Birch / Clover, Moss / Sorrel
    2026-09-05 10:00 Alder, Birch / Clover, Moss / Sorrel
    2026-09-05 11:00 Alder, Birch / Clover, Moss / Sorrel
    2026-09-05 12:00 Alder, Birch / Clover, Moss / Sorrel
    2026-09-05 13:00 Alder, Birch / Clover, Moss / Sorrel / Wren
    2026-10-05 9:00 Alder, Birch, Clover / Moss / Sorrel
    2026-10-05 10:00 Alder, Birch, Clover / Moss / Sorrel
    2026-10-05 11:00 Alder, Birch, Clover / Moss / Sorrel
    2026-10-05 12:00 Alder, Birch, Clover / Moss / Sorrel
    2026-10-05 13:00 Alder, Birch / Clover, Moss / Sorrel, Wren
    2026-11-05 9:00 Acorn, Alder / Birch, Clover / Moss / Sorrel
    2026-11-05 10:00 Acorn, Alder / Birch, Clover / Moss / Wren
    2026-11-05 11:00 Acorn, Alder / Birch, Clover / Moss / Wren
    2026-11-05 12:00 Acorn, Alder, Birch, Clover / Moss
    2026-11-05 13:00 Acorn, Alder, Birch, Clover / Moss
    """
  sections = """
    To watch
      Moss    no ties in 2026-10, 2026-11; last tie with Clover in 2026-09; alone 5 of 5 in 2026-11
      Sorrel  no ties in 2026-09, 2026-10; alone 4 of 5 in 2026-10
      Wren    never judged; noted 2 of 5 in 2026-11

    Ties each month (? unknown, - didn't come)
      Name    2026-09  2026-10  2026-11
      Acorn         -        -        3
      Alder         1        2        3
      Birch         1        2        3
      Clover        1        2        3
      Moss          1        0        0
      Sorrel        0        0        ?
      Wren          ?        ?        ?

    Noted alone
      Name    2026-09  2026-10  2026-11
      Acorn         -        -   0 of 5
      Alder    0 of 5   0 of 5   0 of 5
      Birch    0 of 5   0 of 5   0 of 5
      Clover   0 of 5   0 of 5   0 of 5
      Moss     0 of 5   4 of 5   5 of 5
      Sorrel   5 of 5   4 of 5   1 of 1
      Wren     1 of 1   0 of 1   2 of 2

    """
  expect run_on(here, jotted, "--since 2026-09")
    == overview_of("September 2026 to November 2026", sections)
}

test "months that don't judge a child neither clear nor add to their months with no ties"
    with scenarios {
  here = """
    2026-08-05 Alder, Birch, Moss
    2026-09-05 Alder, Birch, Moss
    2026-10-05 Alder, Birch
    2026-11-05 Alder, Birch, Moss
    2027-01-05 Alder, Birch, Moss
    2027-02-05 Alder, Birch, Moss
    """
  jotted = """
    2026-08-05 9:00 Alder, Birch, Moss
    2026-08-05 10:00 Alder, Birch, Moss
    2026-09-05 9:00 Alder, Birch / Moss
    2026-09-05 10:00 Alder, Birch / Moss
    2026-10-05 9:00 Alder, Birch
    2026-10-05 10:00 Alder, Birch
    2027-01-05 9:00 Alder, Birch / Moss
    2027-01-05 10:00 Alder, Birch / Moss
    2027-02-05 9:00 Alder, Birch, Moss
    """
  sections = """
    To watch
      Moss  no ties in 2026-09, 2027-01; last ties with Alder, Birch in 2026-08; alone 2 of 2 in 2027-01

    Ties each month (? unknown, - didn't come)
      Name   2026-08  2026-09  2026-10  2026-11  2027-01  2027-02
      Alder        2        1        1        ?        1        ?
      Birch        2        1        1        ?        1        ?
      Moss         2        0        -        ?        0        ?

    Noted alone
      Name   2026-08  2026-09  2026-10  2026-11  2027-01  2027-02
      Alder   0 of 2   0 of 2   0 of 2   0 of 0   0 of 2   0 of 1
      Birch   0 of 2   0 of 2   0 of 2   0 of 0   0 of 2   0 of 1
      Moss    0 of 2   2 of 2        -   0 of 0   2 of 2   0 of 1

    """
  expect run_on(here, jotted, "--since 2026-08 --min-observations 2")
    == overview_of("August 2026 to February 2027", sections, minimum: 2)
}

test "the children with the most months without ties come first, even if they missed the last"
    with scenarios {
  here = """
    2026-09-05 Alder, Birch, Dove, Elm, Fern, Hazel
    2026-10-05 Alder, Birch, Dove, Elm, Fern, Hazel
    2026-11-05 Alder, Birch, Elm, Hazel
    """
  jotted = """
    2026-09-05 9:00 Alder, Birch, Dove / Elm / Fern / Hazel
    2026-09-05 10:00 Alder, Birch, Dove / Elm / Fern / Hazel
    2026-10-05 9:00 Alder, Dove, Elm, Hazel / Birch / Fern
    2026-10-05 10:00 Alder, Dove, Elm, Hazel / Birch / Fern
    2026-11-05 9:00 Alder, Hazel / Birch / Elm
    2026-11-05 10:00 Alder, Hazel / Birch / Elm
    """
  sections = """
    To watch
      Birch  no ties in 2026-10, 2026-11; last ties with Alder, Dove in 2026-09; alone 2 of 2 in 2026-11
      Fern   no ties in 2026-09, 2026-10; alone 2 of 2 in 2026-10; last here in 2026-10
      Elm    no ties in 2026-11; last ties with Alder, Dove, Hazel in 2026-10; alone 2 of 2 in 2026-11

    Ties each month (? unknown, - didn't come)
      Name   2026-09  2026-10  2026-11
      Alder        2        3        1
      Birch        2        0        0
      Dove         2        3        -
      Elm          0        3        0
      Fern         0        0        -
      Hazel        0        3        1

    Noted alone
      Name   2026-09  2026-10  2026-11
      Alder   0 of 2   0 of 2   0 of 2
      Birch   0 of 2   2 of 2   2 of 2
      Dove    0 of 2   0 of 2        -
      Elm     2 of 2   0 of 2   2 of 2
      Fern    2 of 2   2 of 2        -
      Hazel   2 of 2   0 of 2   0 of 2

    """
  expect run_on(here, jotted, "--since 2026-09 --min-observations 2")
    == overview_of("September 2026 to November 2026", sections, minimum: 2)
}

test "a child with ties is watched if they're often alone or seldom noted" with scenarios {
  here = """
    2026-10-05 Alder, Birch, Clover, Dove, Elm, Fern
    2026-11-05 Alder (until 9:00), Birch, Clover, Dove, Elm, Fern
    """
  jotted = """
    2026-10-05 9:00 Alder, Birch / Clover, Dove / Elm, Fern
    2026-10-05 10:00 Alder, Birch / Clover / Dove / Elm, Fern
    2026-10-05 11:00 Alder / Clover / Dove / Elm, Fern
    2026-10-05 12:00 Alder / Birch / Elm, Fern
    2026-11-05 9:00 Alder, Birch / Clover, Dove / Elm, Fern
    2026-11-05 10:00 Birch, Clover, Dove / Elm, Fern
    2026-11-05 11:00 Birch, Clover, Dove / Fern
    """
  sections = """
    To watch
      Alder  alone 2 of 4 in 2026-10
      Elm    noted 2 of 3 in 2026-11

    Ties each month (? unknown, - didn't come)
      Name    2026-10  2026-11
      Alder         1        ?
      Birch         1        2
      Clover        1        2
      Dove          1        2
      Elm           1        ?
      Fern          1        ?

    Noted alone
      Name    2026-10  2026-11
      Alder    2 of 4   0 of 1
      Birch    1 of 3   0 of 3
      Clover   2 of 3   0 of 3
      Dove     2 of 3   0 of 3
      Elm      0 of 4   0 of 2
      Fern     0 of 4   1 of 3

    """
  expect run_on(here, jotted, "--since 2026-10 --min-observations 3")
    == overview_of("October 2026 to November 2026", sections, minimum: 3)
}

test "an overview of one month names it twice" with scenarios {
  here = """
    2026-10-05 Alder, Birch, Ivy (until 9:00), Lark (from 11:00), Wren (until 10:00)
    """
  jotted = """
    2026-10-05 9:00 Alder, Birch, Ivy
    2026-10-05 10:00 Alder, Birch / Wren
    2026-10-05 11:00 Lark
    2026-10-05 12:00 Lark
    """
  sections = """
    To watch
      Lark  no ties in 2026-10; alone 2 of 2 in 2026-10
      Ivy   never judged
      Wren  never judged; noted 1 of 2 in 2026-10

    Ties each month (? unknown, - didn't come)
      Name   2026-10
      Alder        1
      Birch        1
      Ivy          ?
      Lark         0
      Wren         ?

    Noted alone
      Name   2026-10
      Alder   0 of 2
      Birch   0 of 2
      Ivy     0 of 1
      Lark    2 of 2
      Wren    1 of 1

    """
  expect run_on(here, jotted, "--since 2026-10 --min-observations 2")
    == overview_of("October 2026 to October 2026", sections, minimum: 2)
}

test "an overview ends at --month, and has no list if nobody is to be watched" with scenarios {
  here = """
    2026-09-05 Alder, Birch, Clover, Oak
    2026-11-05 Alder, Birch, Clover
    2026-12-05 Alder, Birch, Clover
    2027-01-05 Alder, Birch, Clover, Yarrow
    """
  jotted = """
    2026-09-05 9:00 Alder, Birch / Clover / Oak
    2026-09-05 10:00 Alder, Birch / Clover / Oak
    2026-11-05 9:00 Alder, Birch, Clover
    2026-11-05 10:00 Alder, Birch
    2026-11-05 11:00 Birch, Clover
    2026-12-05 9:00 Alder, Birch, Clover
    2026-12-05 10:00 Alder, Birch, Clover
    2027-01-05 9:00 Alder / Birch / Clover / Yarrow
    2027-01-05 10:00 Alder / Birch / Clover / Yarrow
    """
  sections = """
    Ties each month (? unknown, - didn't come)
      Name    2026-11  2026-12
      Alder         1        2
      Birch         2        2
      Clover        1        2

    Noted alone
      Name    2026-11  2026-12
      Alder    0 of 2   0 of 2
      Birch    0 of 3   0 of 2
      Clover   0 of 2   0 of 2

    """
  expect run_on(
    here,
    jotted,
    "--since 2026-10 --month 2026-12 --threshold 50 --min-observations 2 --svg chart.svg",
  ) == overview_of("November 2026 to December 2026", sections, threshold: 50, minimum: 2)
}

test "with --since, the chart is saved in place of the rings, under the same options"
    with scenarios {
  year = years.from_seed(each(0..8))
  (here, jotted) = year.files()
  options = "--since {year.since} --month {year.last} --threshold {year.criteria.threshold}"
    + " --min-observations {year.criteria.minimum}"
  with_files(here, jotted, () => {
    expect run_command("here notes {options} --svg out.svg")
      == CommandResult { stdout: report.write_overview(year.overview()) }
    expect scenarios.read_file("out.svg") == chart.draw(year.overview())

    unsaved = run_command("here notes {options} --svg lost/out.svg")
    expect unsaved.exit_code == 3 and unsaved.stdout == ""
  })
}

const alder_leaves = """
  2026-09-07 Alder, Birch, Clover, Moss
  2026-10-05 Alder, Birch, Clover, Moss
  2026-11-02 Birch, Clover, Moss
  2026-12-07 Birch, Clover, Moss
  """

const alder_leaves_notes = """
  2026-09-07 9:00 Alder, Birch / Clover, Moss
  2026-09-07 10:00 Alder, Birch / Clover, Moss
  2026-10-05 9:00 Birch, Clover / Moss / Alder
  2026-10-05 10:00 Birch, Clover / Moss
  2026-11-02 9:00 Birch, Clover / Moss
  2026-11-02 10:00 Birch, Clover / Moss
  2026-12-07 9:00 Birch, Clover / Moss
  2026-12-07 10:00 Birch, Clover / Moss
  """

test "a child who came in neither of the last two months is off the list to watch" with scenarios {
  sections = """
    To watch
      Moss  no ties in 2026-10, 2026-11, 2026-12; last tie with Clover in 2026-09; alone 2 of 2 in 2026-12

    Ties each month (? unknown, - didn't come)
      Name    2026-09  2026-10  2026-11  2026-12
      Alder         1        ?        -        -
      Birch         1        1        1        1
      Clover        1        1        1        1
      Moss          1        0        0        0

    Noted alone
      Name    2026-09  2026-10  2026-11  2026-12
      Alder    0 of 2   1 of 1        -        -
      Birch    0 of 2   0 of 2   0 of 2   0 of 2
      Clover   0 of 2   0 of 2   0 of 2   0 of 2
      Moss     0 of 2   2 of 2   2 of 2   2 of 2

    """
  expect run_on(alder_leaves, alder_leaves_notes, "--since 2026-09 --min-observations 2")
    == overview_of("September 2026 to December 2026", sections, minimum: 2)
}

test "a child who missed only the last month hasn't left" with scenarios {
  sections = """
    To watch
      Moss   no ties in 2026-10, 2026-11; last tie with Clover in 2026-09; alone 2 of 2 in 2026-11
      Alder  noted 1 of 2 in 2026-10; last here in 2026-10

    Ties each month (? unknown, - didn't come)
      Name    2026-09  2026-10  2026-11
      Alder         1        ?        -
      Birch         1        1        1
      Clover        1        1        1
      Moss          1        0        0

    Noted alone
      Name    2026-09  2026-10  2026-11
      Alder    0 of 2   1 of 1        -
      Birch    0 of 2   0 of 2   0 of 2
      Clover   0 of 2   0 of 2   0 of 2
      Moss     0 of 2   2 of 2   2 of 2

    """
  expect run_on(
    alder_leaves,
    alder_leaves_notes,
    "--since 2026-09 --month 2026-11 --min-observations 2",
  ) == overview_of("September 2026 to November 2026", sections, minimum: 2)
}

test "there's no list if the only child on it has left" with scenarios {
  here = """
    2026-09-07 Birch, Clover, Wren
    2026-10-05 Birch, Clover
    2026-11-02 Birch, Clover
    """
  jotted = """
    2026-09-07 9:00 Birch, Clover, Wren
    2026-09-07 10:00 Birch, Clover, Wren
    2026-09-07 11:00 Birch, Clover / Wren
    2026-09-07 12:00 Birch, Clover / Wren
    2026-09-07 13:00 Birch, Clover / Wren
    2026-10-05 9:00 Birch, Clover
    2026-10-05 10:00 Birch, Clover
    2026-10-05 11:00 Birch, Clover
    2026-10-05 12:00 Birch, Clover
    2026-10-05 13:00 Birch, Clover
    2026-11-02 9:00 Birch, Clover
    2026-11-02 10:00 Birch, Clover
    2026-11-02 11:00 Birch, Clover
    2026-11-02 12:00 Birch, Clover
    2026-11-02 13:00 Birch, Clover
    """
  sections = """
    Ties each month (? unknown, - didn't come)
      Name    2026-09  2026-10  2026-11
      Birch         2        1        1
      Clover        2        1        1
      Wren          2        -        -

    Noted alone
      Name    2026-09  2026-10  2026-11
      Birch    0 of 5   0 of 5   0 of 5
      Clover   0 of 5   0 of 5   0 of 5
      Wren     3 of 5        -        -

    """
  expect run_on(here, jotted, "--since 2026-09 --svg chart.svg")
    == overview_of("September 2026 to November 2026", sections)
}

test "a month with no attendance isn't one of the last two" with scenarios {
  here = """
    2027-04-05 Birch, Clover, Fern, Wren
    2027-06-07 Birch, Clover, Fern
    2027-09-06 Birch, Clover
    """
  jotted = """
    2027-04-05 9:00 Birch, Clover / Fern, Wren
    2027-04-05 10:00 Birch, Clover / Fern / Wren
    2027-06-07 9:00 Birch, Clover, Fern
    2027-06-07 10:00 Birch, Clover / Fern
    2027-09-06 9:00 Birch, Clover
    2027-09-06 10:00 Birch, Clover
    """
  sections = """
    To watch
      Fern  alone 1 of 2 in 2027-06; last here in 2027-06

    Ties each month (? unknown, - didn't come)
      Name    2027-04  2027-06  2027-09
      Birch         1        2        1
      Clover        1        2        1
      Fern          1        2        -
      Wren          1        -        -

    Noted alone
      Name    2027-04  2027-06  2027-09
      Birch    0 of 2   0 of 2   0 of 2
      Clover   0 of 2   0 of 2   0 of 2
      Fern     1 of 2   1 of 2        -
      Wren     1 of 2        -        -

    """
  expect run_on(here, jotted, "--since 2027-04 --min-observations 2")
    == overview_of("April 2027 to September 2027", sections, minimum: 2)
}

const two_return = """
  2026-09-07 Birch, Clover, Fern, Wren
  2026-10-05 Birch, Clover
  2026-11-02 Birch, Clover
  2026-12-07 Birch, Clover, Fern (until 8:30)
  2027-01-04 Birch, Clover, Wren
  """

const two_return_notes = """
  2026-09-07 9:00 Birch, Clover / Fern, Wren
  2026-09-07 10:00 Birch, Clover / Fern / Wren
  2026-10-05 9:00 Birch, Clover
  2026-10-05 10:00 Birch, Clover
  2026-11-02 9:00 Birch, Clover
  2026-11-02 10:00 Birch, Clover
  2026-12-07 9:00 Birch, Clover
  2026-12-07 10:00 Birch, Clover
  2027-01-04 9:00 Birch, Clover, Wren
  """

test "one unnoted day counts as coming, but a day after the last month doesn't" with scenarios {
  sections = """
    To watch
      Fern  alone 1 of 2 in 2026-09

    Ties each month (? unknown, - didn't come)
      Name    2026-09  2026-10  2026-11  2026-12
      Birch         1        1        1        1
      Clover        1        1        1        1
      Fern          1        -        -        ?
      Wren          1        -        -        -

    Noted alone
      Name    2026-09  2026-10  2026-11  2026-12
      Birch    0 of 2   0 of 2   0 of 2   0 of 2
      Clover   0 of 2   0 of 2   0 of 2   0 of 2
      Fern     1 of 2        -        -   0 of 0
      Wren     1 of 2        -        -        -

    """
  expect run_on(
    two_return,
    two_return_notes,
    "--since 2026-09 --month 2026-12 --min-observations 2",
  ) == overview_of("September 2026 to December 2026", sections, minimum: 2)
}

test "a child who comes back is listed with their earlier months" with scenarios {
  sections = """
    To watch
      Fern  alone 1 of 2 in 2026-09; last here in 2026-12
      Wren  alone 1 of 2 in 2026-09

    Ties each month (? unknown, - didn't come)
      Name    2026-09  2026-10  2026-11  2026-12  2027-01
      Birch         1        1        1        1        ?
      Clover        1        1        1        1        ?
      Fern          1        -        -        ?        -
      Wren          1        -        -        -        ?

    Noted alone
      Name    2026-09  2026-10  2026-11  2026-12  2027-01
      Birch    0 of 2   0 of 2   0 of 2   0 of 2   0 of 1
      Clover   0 of 2   0 of 2   0 of 2   0 of 2   0 of 1
      Fern     1 of 2        -        -   0 of 0        -
      Wren     1 of 2        -        -        -   0 of 1

    """
  expect run_on(two_return, two_return_notes, "--since 2026-09 --min-observations 2")
    == overview_of("September 2026 to January 2027", sections, minimum: 2)
}

test "a remark may still name a child who has left" with scenarios {
  here = """
    2026-09-07 Alder, Birch, Clover, Moss
    2026-10-05 Birch, Clover, Moss
    2026-11-02 Birch, Clover, Moss
    """
  jotted = """
    2026-09-07 9:00 Alder, Moss / Birch, Clover
    2026-09-07 10:00 Alder / Moss / Birch, Clover
    2026-10-05 9:00 Birch, Clover / Moss
    2026-10-05 10:00 Birch, Clover / Moss
    2026-11-02 9:00 Birch, Clover / Moss
    2026-11-02 10:00 Birch, Clover / Moss
    """
  sections = """
    To watch
      Moss  no ties in 2026-10, 2026-11; last tie with Alder in 2026-09; alone 2 of 2 in 2026-11

    Ties each month (? unknown, - didn't come)
      Name    2026-09  2026-10  2026-11
      Alder         1        -        -
      Birch         1        1        1
      Clover        1        1        1
      Moss          1        0        0

    Noted alone
      Name    2026-09  2026-10  2026-11
      Alder    1 of 2        -        -
      Birch    0 of 2   0 of 2   0 of 2
      Clover   0 of 2   0 of 2   0 of 2
      Moss     1 of 2   2 of 2   2 of 2

    """
  expect run_on(here, jotted, "--since 2026-09 --min-observations 2 --svg chart.svg")
    == overview_of("September 2026 to November 2026", sections, minimum: 2)
}

test "a child who has left stays on the list if they last had no ties, or were never judged"
    with scenarios {
  here = """
    2026-08-03 Alder, Birch, Moss, Wren
    2026-09-07 Alder, Birch, Ivy, Moss, Wren
    2026-10-05 Alder, Birch
    2026-11-02 Alder, Birch
    """
  jotted = """
    2026-08-03 9:00 Alder, Moss / Birch / Wren
    2026-08-03 10:00 Alder, Moss / Birch / Wren
    2026-09-07 9:00 Alder, Birch, Wren / Ivy / Moss
    2026-09-07 10:00 Alder, Birch / Moss / Wren
    """
  printed = run_on(here, jotted, "--since 2026-08 --month 2026-11 --min-observations 2").stdout

  // Wren was often alone, and has left too, but had found a tie by then.
  expect helpers.rows_under(printed, "To watch") == [
    "Moss | no ties in 2026-09; last tie with Alder in 2026-08; alone 2 of 2 in 2026-09; last here in 2026-09",
    "Ivy | never judged; noted 1 of 2 in 2026-09; last here in 2026-09",
  ]
}

test "one game with a visitor doesn't hide a child with no ties" with scenarios {
  here = """
    2026-09-07 Alder, Birch, Clover, Dove, Elm, Fern, Moss
    2026-10-05 Alder, Birch, Clover, Dove, Elm, Fern, Moss
    2026-10-06 Alder, Birch, Clover, Dove, Elm, Fern, Moss
    2026-10-07 Alder, Birch, Clover, Dove, Elm, Fern, Moss, Guest
    """
  jotted = """
    2026-09-07 9:00 Alder, Birch, Moss / Clover, Dove / Elm, Fern
    2026-09-07 10:00 Alder, Birch, Moss / Clover, Dove / Elm, Fern
    2026-09-07 11:00 Alder, Birch, Moss / Clover, Dove / Elm, Fern
    2026-09-07 12:00 Alder, Birch, Moss / Clover, Dove / Elm, Fern
    2026-09-07 13:00 Alder, Birch, Moss / Clover, Dove / Elm, Fern
    2026-10-05 9:00 Birch / Clover, Dove / Elm, Fern / Moss, Alder
    2026-10-05 10:00 Alder / Clover, Dove / Elm, Fern / Moss, Birch
    2026-10-05 11:00 Alder, Birch / Dove / Elm, Fern / Moss, Clover
    2026-10-05 12:00 Alder, Birch / Clover / Elm, Fern / Moss, Dove
    2026-10-05 13:00 Alder, Birch / Clover, Dove / Fern / Moss, Elm
    2026-10-06 9:00 Alder, Birch / Clover, Dove / Elm / Moss, Fern
    2026-10-06 10:00 Birch / Clover, Dove / Elm, Fern / Moss, Alder
    2026-10-06 11:00 Alder / Clover, Dove / Elm, Fern / Moss, Birch
    2026-10-06 12:00 Alder, Birch / Dove / Elm, Fern / Moss, Clover
    2026-10-06 13:00 Alder, Birch / Clover / Elm, Fern / Moss, Dove
    2026-10-07 9:00 Alder, Birch / Clover, Dove / Fern / Moss, Elm
    2026-10-07 10:00 Alder, Birch / Clover, Dove / Elm, Fern / Moss, Guest
    """
  sections = """
    To watch
      Moss   no ties in 2026-10; last ties with Alder, Birch in 2026-09
      Guest  never judged

    Ties each month (? unknown, - didn't come)
      Name    2026-09  2026-10
      Alder         2        1
      Birch         2        1
      Clover        1        1
      Dove          1        1
      Elm           1        1
      Fern          1        1
      Guest         -        ?
      Moss          2        0

    Noted alone
      Name    2026-09  2026-10
      Alder    0 of 5  2 of 12
      Birch    0 of 5  2 of 12
      Clover   0 of 5  2 of 12
      Dove     0 of 5  2 of 12
      Elm      0 of 5  1 of 12
      Fern     0 of 5  2 of 12
      Guest         -   0 of 1
      Moss     0 of 5  0 of 12

    """
  expect run_on(here, jotted, "--since 2026-09")
    == overview_of("September 2026 to October 2026", sections)
}

test "at 25%, a visitor in 2 of a child's 8 games leaves them unknown, but not in 2 of 9"
    with scenarios {
  here = """
    2026-11-02 Alder (from 6:00), Birch, Moss, Wren
    2026-11-03 Alder, Birch, Moss, Wren, Dove, Lark
    """
  jotted = """
    2026-11-02 6:00 Alder, Birch / Moss
    2026-11-02 7:00 Alder, Birch / Moss / Wren
    2026-11-02 8:00 Alder, Birch / Moss / Wren
    2026-11-02 9:00 Alder, Birch / Moss / Wren
    2026-11-02 10:00 Alder, Birch / Moss / Wren
    2026-11-02 11:00 Alder, Birch / Moss / Wren
    2026-11-02 12:00 Alder, Birch / Moss / Wren
    2026-11-03 9:00 Alder, Birch / Moss, Dove / Wren, Lark
    2026-11-03 10:00 Alder, Birch / Moss, Dove / Wren, Lark
    """
  sections = """
    No ties this month
      Moss  most often with Dove, 2 of 2

    Unknown: too few observations to tell
      Dove  here for 2, noted in 2
      Lark  here for 2, noted in 2
      Wren  too little is known of possible playmates

    Children
      Name   Here  Noted     Ties  Most often with
      Alder     9      9        1  Birch, 9 of 9
      Birch     9      9        1  Alder, 9 of 9
      Dove      2      2  unknown  Moss, 2 of 2
      Lark      2      2  unknown  Wren, 2 of 2
      Moss      9      9        0  Dove, 2 of 2
      Wren      9      8  unknown  Lark, 2 of 2

    Ties
      Alder and Birch  9 of 9  100%

    """
  with_files(here, jotted, () => {
    expect run_command("here notes --svg out.svg") == november_report(sections, observations: 9)
    shown = Drawing(scenarios.read_file("out.svg") else "")
    expect Map.of(shown.discs, disc => (disc.name, shown.ring_under(disc)?.label else ""))
      == Map.of_pairs([("Alder", "1 tie"), ("Birch", "1 tie"), ("Moss", "no ties")])
  })
}

test "a child who comes seldom is watched if they're often alone in those months together"
    with scenarios {
  here = """
    2026-09-07 Alder, Birch, Elm, Fern, Moss, Oak, Wren
    2026-10-05 Alder, Birch, Elm (until 11:00), Fern (until 11:00), Moss (until 11:00), Oak (until 10:00), Wren (until 12:00)
    2026-11-02 Alder, Birch, Moss (until 9:00), Wren (until 12:00)
    2026-12-07 Alder, Birch, Elm (until 11:00), Fern (until 11:00), Moss (until 11:00), Oak (until 10:00), Wren (until 12:00)
    """
  jotted = """
    2026-09-07 9:00 Alder, Birch / Elm, Fern / Moss, Oak, Wren
    2026-09-07 10:00 Alder, Birch / Elm, Fern / Moss, Oak, Wren
    2026-09-07 11:00 Alder, Birch / Elm / Fern / Moss, Oak, Wren
    2026-09-07 12:00 Alder, Birch / Elm / Fern / Moss, Oak, Wren
    2026-09-07 13:00 Alder, Birch / Elm / Fern / Moss, Oak, Wren
    2026-10-05 9:00 Alder, Birch, Fern / Elm / Moss / Oak / Wren
    2026-10-05 10:00 Alder, Birch, Fern / Elm / Moss / Oak / Wren
    2026-10-05 11:00 Alder, Birch, Fern / Elm / Moss / Wren
    2026-10-05 12:00 Alder, Birch / Wren
    2026-10-05 13:00 Alder, Birch
    2026-11-02 9:00 Alder, Birch / Wren
    2026-11-02 10:00 Alder, Birch / Wren
    2026-11-02 11:00 Alder, Birch / Wren
    2026-11-02 12:00 Alder, Birch / Wren
    2026-11-02 13:00 Alder, Birch
    2026-12-07 9:00 Alder, Birch, Fern, Moss / Elm / Oak / Wren
    2026-12-07 10:00 Alder, Birch, Fern, Moss / Elm / Oak / Wren
    2026-12-07 11:00 Alder, Birch, Fern, Moss / Wren
    2026-12-07 12:00 Alder, Birch / Wren
    2026-12-07 13:00 Alder, Birch
    """
  sections = """
    To watch
      Elm   alone 5 of 5 in 2026-10, 2026-12
      Fern  alone 3 of 5 in 2026-09
      Moss  alone 3 of 6 in 2026-10, 2026-12
      Wren  alone 12 of 12 in 2026-10, 2026-11, 2026-12

    Ties each month (? unknown, - didn't come)
      Name   2026-09  2026-10  2026-11  2026-12
      Alder        1        1        1        1
      Birch        1        1        1        1
      Elm          1        ?        -        ?
      Fern         1        ?        -        ?
      Moss         2        ?        ?        ?
      Oak          2        ?        -        ?
      Wren         2        ?        ?        ?

    Noted alone
      Name   2026-09  2026-10  2026-11  2026-12
      Alder   0 of 5   0 of 5   0 of 5   0 of 5
      Birch   0 of 5   0 of 5   0 of 5   0 of 5
      Elm     3 of 5   3 of 3        -   2 of 2
      Fern    3 of 5   0 of 3        -   0 of 3
      Moss    0 of 5   3 of 3   0 of 0   0 of 3
      Oak     0 of 5   2 of 2        -   2 of 2
      Wren    0 of 5   4 of 4   4 of 4   4 of 4

    """
  expect run_on(here, jotted, "--since 2026-09")
    == overview_of("September 2026 to December 2026", sections)
}

test "an afternoon that's written as the night is refused, in either file" with scenarios {
  here = daily(november_week, ["Alder, Birch, Fern (until 12:00)"])
  afternoon = ["1:00", "1:30", "2:00", "2:30"]
  jotted = daily(november_week, [
    "9:30 Alder, Fern / Birch",
    "1:00 Alder, Birch",
    "1:30 Alder, Birch",
    "2:00 Alder, Birch",
    "2:30 Alder, Birch",
  ])
  advice = "is before 6:00, so use the 24-hour clock, as in 13:30"
  messages = List.filled_by(20, at => {
    "notes:{at / 4 * 5 + at % 4 + 2}: {afternoon[at % 4]} {advice}"
  })

  expect run_on(here, jotted) == refusal(1, messages.map(message => message[..]))
  expect run_on("2026-11-02 Alder, Birch, Fern (from 05:59)\n", "2026-11-02 9:30 Alder, Birch\n")
    == refusal(1, ["here:1: 05:59 {advice}"])
}

test "a child isn't split by how an apostrophe, a hyphen or an i was typed" with scenarios {
  here = """
    2026-11-02 D'Arcy, Işık, İpek, Jo-Jo, Zoe, Zoë
    2026-11-03 D´Arcy, IŞIK, ipek, Jo—Jo, Zoe, Zoë
    2026-11-04 D`Arcy, ışık, İPEK, Jo−Jo, Zoe, Zoë
    2026-11-05 D′Arcy, Işık, İpek, Jo‒Jo, Zoe, Zoë
    2026-11-06 D＇Arcy, IŞIK, ipek, Jo-Jo, Zoe, Zoë
    2026-11-07 DʻArcy, ışık, İPEK, Jo-Jo, Zoe, Zoë
    """
  jotted = """
    # Checked on 2026-11-09 15:00 (see 2026-11-02)
    # 2026-11-02 10:30 Zoe / Zoë
    #2026-11-02 11:30 Zoe / Zoë
    2026-11-02 9:30 D'Arcy, Jo-Jo / Işık, İpek / Zoe, Zoë
    2026-11-03 9:30 D´Arcy, Jo—Jo / IŞIK, ipek / Zoe, Zoë
    2026-11-04 9:30 D`Arcy, Jo−Jo / ışık, İPEK / Zoe, Zoë
    2026-11-05 9:30 D′Arcy, Jo‒Jo / Işık, İpek / Zoe, Zoë
    2026-11-06 9:30 D＇Arcy, Jo-Jo / IŞIK, ipek / Zoe, Zoë
    2026-11-07 9:30 DʻArcy, Jo-Jo / ışık, İPEK / Zoe, Zoë
    """
  sections = """
    Children
      Name    Here  Noted  Ties  Most often with
      D'Arcy     6      6     1  Jo-Jo, 6 of 6
      İpek       6      6     1  Işık, 6 of 6
      Işık       6      6     1  İpek, 6 of 6
      Jo-Jo      6      6     1  D'Arcy, 6 of 6
      Zoe        6      6     1  Zoë, 6 of 6
      Zoë        6      6     1  Zoe, 6 of 6

    Ties
      D'Arcy and Jo-Jo  6 of 6  100%
      İpek and Işık     6 of 6  100%
      Zoe and Zoë       6 of 6  100%

    """
  expect run_on(here, jotted) == november_report(sections, observations: 6)
}

test "a line that was joined onto a comment or a name is refused" with scenarios {
  expect run_on(
    "2026-11-02 Alder, Birch\n",
    "2026-11-02 9:30 Alder, Birch\n# done2026-11-02 10:30 Alder / Birch\n",
  ) == refusal(1, ["notes:2: a note seems to be joined to this comment, so give it its own line"])
  expect run_on(
    "2026-11-02 Alder, Birch\n2026-11-03 Alder, Birch 2026-11-04 Alder\n",
    "2026-11-02 9:30 Alder, Birch\n",
  )
    == refusal(1, [
      "here:2: \"Birch 2026-11-04 Alder\" has a date in it, so two lines may be joined",
    ])
}
