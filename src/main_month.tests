// A month's report and picture, from the command: first the whole, then who has which chances, who
// has no ties, what's new since the month before, and the picture.
import server/scenarios { CommandResult, run_command }
import ./command {
  daily, november_report, november_week, october_week, run_on, usual_attendance, usual_notes,
  with_files,
}
import ./drawing { Drawing }
import ./svg

const ten_children = "Alder, Birch, Clover, Dove, Elm, Fern, Hazel, Ivy, Lark, Moss"

test "reports on the latest month" with scenarios {
  stdout = """
    Playmate circles, November 2026
    4 observations. A tie is a pair who played together in at least 50% of their chances.
    It takes 2 observations to judge a child or a pair. Compared with 2 observations in October.

    No ties this month
      Moss  most often with Alder, 1 of 4

    Unknown: too few observations to tell
      Fern  here for 1, noted in 1
      Wren  here for 4, noted in 0

    Groups in which every pair is a tie
      1  Alder, Birch, Clover

    Children
      Name    Here  Noted     Ties  Most often with
      Alder      4      4        2  Birch, 2 of 2
      Birch      2      2        2  Alder, 2 of 2
      Clover     4      4        2  Alder, 2 of 4
      Fern       1      1  unknown
      Moss       4      4        0  Alder, 1 of 4
      Wren       4      0  unknown

    Ties
      Alder and Birch   2 of 2  100%
      Alder and Clover  2 of 4   50%  new (0 of 2 in October)
      Birch and Clover  1 of 2   50%  new (0 of 2 in October)

    No longer ties
      Clover and Moss  0 of 4  0%  was 2 of 2 in October

    """
  expect run_on(usual_attendance, usual_notes, "--threshold 50 --min-observations 2")
    == CommandResult { stdout }
}

test "an earlier month can be chosen" with scenarios {
  printed = run_on(usual_attendance, usual_notes, "--month 2026-10 --min-observations 2").stdout
  expect printed.starts_with("Playmate circles, October 2026\n2 observations.")
  expect printed.contains("September has no notes to compare with.") and not printed.contains("new")
  expect printed.contains("Clover and Moss  2 of 2  100%") and not printed.contains("Fern")
}

test "friends who are jotted down one game at a time are ties" with scenarios {
  here = daily(november_week, [ten_children])
  jotted = daily(november_week, [
    "9:30 Alder, Birch", "9:31 Clover, Dove", "9:32 Elm, Fern", "9:33 Hazel, Ivy",
    "9:34 Lark, Moss",
  ])
  sections = """
    Children
      Name    Here  Noted  Ties  Most often with
      Alder     25      5     1  Birch, 5 of 5
      Birch     25      5     1  Alder, 5 of 5
      Clover    25      5     1  Dove, 5 of 5
      Dove      25      5     1  Clover, 5 of 5
      Elm       25      5     1  Fern, 5 of 5
      Fern      25      5     1  Elm, 5 of 5
      Hazel     25      5     1  Ivy, 5 of 5
      Ivy       25      5     1  Hazel, 5 of 5
      Lark      25      5     1  Moss, 5 of 5
      Moss      25      5     1  Lark, 5 of 5

    Ties
      Alder and Birch  5 of 5  100%
      Clover and Dove  5 of 5  100%
      Elm and Fern     5 of 5  100%
      Hazel and Ivy    5 of 5  100%
      Lark and Moss    5 of 5  100%

    """
  expect run_on(here, jotted) == november_report(sections, observations: 25)
}

test "a note on either child is a chance for the pair, if both are here" with scenarios {
  here = "2026-11-02 Alder, Birch (until 12:00), Clover, Moss"
  jotted = """
    2026-11-02 9:00 Alder, Birch / Moss
    2026-11-02 9:15 Alder, Clover
    2026-11-02 9:30 Birch / Moss
    2026-11-02 9:45 Clover
    2026-11-02 10:00 Alder / Birch
    2026-11-02 10:15 Moss
    2026-11-02 13:00 Alder, Moss
    """
  sections = """
    No ties this month
      Clover  most often with Alder, 1 of 5
      Moss    most often with Alder, 1 of 6

    Children
      Name    Here  Noted  Ties  Most often with
      Alder      7      4     1  Birch, 1 of 4
      Birch      6      3     1  Alder, 1 of 4
      Clover     7      2     0  Alder, 1 of 5
      Moss       7      4     0  Alder, 1 of 6

    Ties
      Alder and Birch  1 of 4  25%

    """
  expect run_on(here, jotted, "--min-observations 2")
    == november_report(sections, observations: 7, minimum: 2)
}

test "a note on another child doesn't give a pair enough chances to be judged" with scenarios {
  here = "2026-11-02 Alder, Birch (until 12:00), Clover (from 11:00)"
  jotted = """
    2026-11-02 9:00 Alder, Birch
    2026-11-02 10:00 Alder, Birch
    2026-11-02 11:00 Birch, Clover
    2026-11-02 11:30 Alder
    2026-11-02 13:00 Alder / Clover
    """
  sections = """
    Unknown: too few observations to tell
      Clover  too little is known of possible playmates

    Children
      Name    Here  Noted     Ties  Most often with
      Alder      5      4        1  Birch, 2 of 4
      Birch      4      3        1  Alder, 2 of 4
      Clover     3      2  unknown  Birch, 1 of 1

    Ties
      Alder and Birch  2 of 4  50%

    """
  expect run_on(here, jotted, "--min-observations 2")
    == november_report(sections, observations: 5, minimum: 2)
}

test "a child's chances include the minutes of arriving and leaving, and none between two stays"
    with scenarios {
  here = """
    2026-11-02 Alder, Birch, Fern (until 10:00)
    2026-11-02 Fern (from 12:00 until 13:00)
    """
  jotted = """
    2026-11-02 10:00 Alder, Fern / Birch
    2026-11-02 10:01 Alder, Birch
    2026-11-02 11:59 Alder, Birch
    2026-11-02 12:00 Alder, Fern / Birch
    2026-11-02 13:00 Alder, Birch / Fern
    2026-11-02 13:01 Alder, Birch
    """
  sections = """
    Children
      Name   Here  Noted  Ties  Most often with
      Alder     6      6     2  Birch, 4 of 6
      Birch     6      6     1  Alder, 4 of 6
      Fern      3      3     1  Alder, 2 of 3

    Ties
      Alder and Birch  4 of 6  66%
      Alder and Fern   2 of 3  66%

    """
  expect run_on(here, jotted, "--min-observations 3")
    == november_report(sections, observations: 6, minimum: 3)
}

test "a month with attendance and no notes has only unknown children" with scenarios {
  printed = run_on(usual_attendance, "", "--month 2026-11").stdout
  expect printed.count("not here for any observation") == 6 and not printed.contains("No ties")
}

test "a child who has been away all month isn't forgotten" with scenarios {
  here = "2026-11-30 Ash\n2026-12-01 Birch, Fern\n2027-01-04 Fern"
  printed = run_on(here, "", "--month 2027-01").stdout
  expect printed.contains("Birch  not here for any observation") and not printed.contains("Ash")
}

test "at 25%, a visitor in 2 of a child's 8 games leaves them unknown, but not in 2 of 9"
    with scenarios {
  here = """
    2026-11-02 Alder (from 6:00), Birch, Moss, Wren
    2026-11-03 Alder, Birch, Moss, Wren, Dove, Lark
    """
  jotted = """
    2026-11-02 6:00 Alder, Birch / Moss
    2026-11-02 7:00 Alder, Birch / Moss / Wren
    2026-11-02 8:00 Alder, Birch / Moss / Wren
    2026-11-02 9:00 Alder, Birch / Moss / Wren
    2026-11-02 10:00 Alder, Birch / Moss / Wren
    2026-11-02 11:00 Alder, Birch / Moss / Wren
    2026-11-02 12:00 Alder, Birch / Moss / Wren
    2026-11-03 9:00 Alder, Birch / Moss, Dove / Wren, Lark
    2026-11-03 10:00 Alder, Birch / Moss, Dove / Wren, Lark
    """
  sections = """
    No ties this month
      Moss  most often with Dove, 2 of 2

    Unknown: too few observations to tell
      Dove  here for 2, noted in 2
      Lark  here for 2, noted in 2
      Wren  too little is known of possible playmates

    Children
      Name   Here  Noted     Ties  Most often with
      Alder     9      9        1  Birch, 9 of 9
      Birch     9      9        1  Alder, 9 of 9
      Dove      2      2  unknown  Moss, 2 of 2
      Lark      2      2  unknown  Wren, 2 of 2
      Moss      9      9        0  Dove, 2 of 2
      Wren      9      8  unknown  Lark, 2 of 2

    Ties
      Alder and Birch  9 of 9  100%

    """
  with_files(here, jotted, () => {
    expect run_command("here notes --svg out.svg") == november_report(sections, observations: 9)
    shown = Drawing(scenarios.read_file("out.svg") else "")
    expect Map.of(shown.discs, disc => (disc.name, shown.ring_under(disc)?.label else ""))
      == Map.of_pairs([("Alder", "1 tie"), ("Birch", "1 tie"), ("Moss", "no ties")])
  })
}

test "a child with no ties is shown with last month's ties that can't be judged" with scenarios {
  here = daily(october_week, ["Alder, Birch, Clover, Dove, Fern, Hazel, Moss, Wren"])
    + daily(november_week, ["Alder, Birch, Hazel, Moss, Wren"])
  jotted = daily(october_week, ["9:30 Alder, Birch / Clover, Moss / Dove, Fern, Hazel, Wren"])
    + daily(november_week[..1], ["9:30 Alder, Birch, Moss / Hazel"])
    + daily(november_week[1..], ["9:30 Alder, Birch / Moss / Hazel"])
  sections = """
    No ties this month
      Hazel  always noted alone; October's ties with Dove, Fern, Wren can't be judged
      Moss   most often with Alder, 1 of 5; October's tie with Clover can't be judged

    Unknown: too few observations to tell
      Clover  not here for any observation
      Dove    not here for any observation
      Fern    not here for any observation
      Wren    here for 5, noted in 0

    Children
      Name    Here  Noted     Ties  Most often with
      Alder      5      5        1  Birch, 5 of 5
      Birch      5      5        1  Alder, 5 of 5
      Clover     0      0  unknown
      Dove       0      0  unknown
      Fern       0      0  unknown
      Hazel      5      5        0
      Moss       5      5        0  Alder, 1 of 5
      Wren       5      0  unknown

    Ties
      Alder and Birch  5 of 5  100%

    """
  expect run_on(here, jotted) == november_report(sections, observations: 5, in_october: 5)
}

test "old friends aren't new because others were noted more often last month" with scenarios {
  everyone = "Alder, Birch, Clover, Dove"
  here = daily(october_week, [everyone]) + daily(november_week, [everyone])
  jotted = daily(october_week, ["9:30 Alder, Birch / Clover, Dove"])
    + daily(october_week, ["10:30 Clover, Dove", "11:30 Clover, Dove"])
    + daily(october_week, ["13:30 Clover, Dove", "14:30 Clover, Dove"])
    + daily(november_week, ["9:30 Alder, Birch / Clover, Dove"])
  sections = """
    Children
      Name    Here  Noted  Ties  Most often with
      Alder      5      5     1  Birch, 5 of 5
      Birch      5      5     1  Alder, 5 of 5
      Clover     5      5     1  Dove, 5 of 5
      Dove       5      5     1  Clover, 5 of 5

    Ties
      Alder and Birch  5 of 5  100%
      Clover and Dove  5 of 5  100%

    """
  expect run_on(here, jotted) == november_report(sections, observations: 5, in_october: 25)
}

test "January is compared with December, in the report and in the picture" with scenarios {
  here = """
    2026-12-14 Alder, Birch, Clover, Dove, Fern, Moss
    2027-01-04 Alder, Birch, Clover, Dove, Fern, Moss
    """
  jotted = """
    2026-12-14 9:00 Alder, Birch / Clover, Moss / Dove, Fern
    2026-12-14 10:00 Alder, Birch / Clover, Moss / Dove, Fern
    2026-12-14 11:00 Alder, Birch, Clover / Moss / Dove, Fern
    2026-12-14 12:00 Alder, Birch / Clover, Moss / Dove, Fern
    2026-12-14 13:00 Alder, Birch / Clover / Moss / Dove, Fern
    2027-01-04 9:00 Alder, Birch, Clover / Moss / Dove, Fern
    2027-01-04 10:00 Alder, Birch, Clover / Moss / Dove / Fern
    2027-01-04 11:00 Alder, Clover / Birch / Moss / Dove, Fern
    2027-01-04 12:00 Alder, Birch / Clover, Moss / Dove, Fern
    2027-01-04 13:00 Alder, Birch / Clover / Moss / Dove / Fern
    """
  stdout = """
    Playmate circles, January 2027
    5 observations. A tie is a pair who played together in at least 25% of their chances.
    It takes 5 observations to judge a child or a pair. Compared with 5 observations in December.

    No ties this month
      Moss  most often with Clover, 1 of 5

    Groups in which every pair is a tie
      1  Alder, Birch, Clover

    Children
      Name    Here  Noted  Ties  Most often with
      Alder      5      5     2  Birch, 4 of 5
      Birch      5      5     2  Alder, 4 of 5
      Clover     5      5     2  Alder, 3 of 5
      Dove       5      5     1  Fern, 3 of 5
      Fern       5      5     1  Dove, 3 of 5
      Moss       5      5     0  Clover, 1 of 5

    Ties
      Alder and Birch   4 of 5  80%
      Alder and Clover  3 of 5  60%  new (1 of 5 in December)
      Dove and Fern     3 of 5  60%
      Birch and Clover  2 of 5  40%  new (1 of 5 in December)

    No longer ties
      Clover and Moss  1 of 5  20%  was 3 of 5 in December

    """
  with_files(here, jotted, () => {
    expect run_command("here notes --svg out.svg") == CommandResult { stdout }
    shown = Drawing(scenarios.read_file("out.svg") else "")
    expect shown.outlines().map(outline => shown.children_inside(outline))
      == [["Alder", "Birch", "Clover"]]

    orange = shown.ties().filter(line => line.style.get("stroke") == "#e2560d")
    expect orange.map(line => shown.children_joined_by(line))
      == [["Alder", "Clover"], ["Birch", "Clover"]]

    outermost = shown.discs.filter(disc => shown.ring_under(disc) == shown.rings[0])
    expect outermost.map(disc => disc.name) == ["Moss"]
  })
}

test "so is the very first January, though no December can have notes" with scenarios {
  printed = run_on("0000-01-03 Alder", "0000-01-03 9:30 Alder").stdout
  expect printed.starts_with("Playmate circles, January 0\n1 observation.")
  expect printed.contains("December has no notes to compare with.")
}

test "a tie is perhaps new after a month with too few observations to judge anyone" with scenarios {
  october = ["2026-10-29", "2026-10-30"]
  here = daily(october, ["Alder, Birch"]) + daily(november_week, ["Alder, Birch"])
  jotted = daily(october, ["9:30 Alder / Birch"]) + daily(november_week, ["9:30 Alder, Birch"])
  sections = """
    Children
      Name   Here  Noted  Ties  Most often with
      Alder     5      5     1  Birch, 5 of 5
      Birch     5      5     1  Alder, 5 of 5

    Ties
      Alder and Birch  5 of 5  100%  perhaps new (too few observations in October)

    """
  with_files(here, jotted, () => {
    expect run_command("here notes --svg out.svg")
      == november_report(sections, observations: 5, in_october: 2)
    shown = Drawing(scenarios.read_file("out.svg") else "")
    [line] = shown.ties() else panic("there's one tie")
    expect shown.meanings_of(line) == ["Perhaps new"]
    expect line.style.get("stroke") == "#e2560d" and line.style.get("stroke-dasharray") == "7 5"
  })
}

test "the line from Clover to Elm doesn't strike through the inner ring's label" with scenarios {
  here = daily(november_week, [ten_children])
  jotted = """
    2026-11-02 9:30 Alder, Birch, Clover, Fern, Lark / Dove, Elm, Hazel / Ivy / Moss
    2026-11-03 9:30 Alder, Fern / Birch, Clover, Hazel, Ivy, Lark, Moss / Dove, Elm
    2026-11-04 9:30 Alder, Birch, Hazel, Ivy / Clover / Dove, Fern, Moss / Elm, Lark
    2026-11-05 9:30 Alder, Birch, Fern / Clover, Elm / Dove, Hazel, Ivy, Moss / Lark
    2026-11-06 9:30 Alder, Birch, Clover, Elm, Ivy, Lark, Moss / Dove, Hazel / Fern
    """
  sections = """
    Groups in which every pair is a tie
      1  Alder, Birch, Clover, Ivy, Lark
      2  Birch, Clover, Ivy, Lark, Moss
      3  Birch, Hazel, Ivy, Moss
      4  Alder, Birch, Fern
      5  Clover, Elm, Lark
      6  Dove, Hazel, Moss

    Children
      Name    Here  Noted  Ties  Most often with
      Alder      5      5     5  Birch, 4 of 5
      Birch      5      5     7  Alder, 4 of 5
      Clover     5      5     6  Birch, 3 of 5
      Dove       5      5     3  Hazel, 3 of 5
      Elm        5      5     3  Clover, 2 of 5
      Fern       5      5     2  Alder, 3 of 5
      Hazel      5      5     4  Dove, 3 of 5
      Ivy        5      5     6  Birch, 3 of 5
      Lark       5      5     6  Birch, 3 of 5
      Moss       5      5     6  Ivy, 3 of 5

    Ties
      Alder and Birch   4 of 5  80%
      Alder and Fern    3 of 5  60%
      Birch and Clover  3 of 5  60%
      Birch and Ivy     3 of 5  60%
      Birch and Lark    3 of 5  60%
      Clover and Lark   3 of 5  60%
      Dove and Hazel    3 of 5  60%
      Hazel and Ivy     3 of 5  60%
      Ivy and Moss      3 of 5  60%
      Alder and Clover  2 of 5  40%
      Alder and Ivy     2 of 5  40%
      Alder and Lark    2 of 5  40%
      Birch and Fern    2 of 5  40%
      Birch and Hazel   2 of 5  40%
      Birch and Moss    2 of 5  40%
      Clover and Elm    2 of 5  40%
      Clover and Ivy    2 of 5  40%
      Clover and Moss   2 of 5  40%
      Dove and Elm      2 of 5  40%
      Dove and Moss     2 of 5  40%
      Elm and Lark      2 of 5  40%
      Hazel and Moss    2 of 5  40%
      Ivy and Lark      2 of 5  40%
      Lark and Moss     2 of 5  40%

    """
  with_files(here, jotted, () => {
    expect run_command("here notes --svg out.svg") == november_report(sections, observations: 5)
    page = svg.read(scenarios.read_file("out.svg") else "")
    label = page.labels.first_where(each => each.text == "7–8 ties") else panic("it has no label")
    expect page.lines_through(label).map(line => line.style.get("title")) == []
  })
}
