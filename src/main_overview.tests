// An overview's months, tables and chart, from the command. Its list of children to watch is tested
// in main_to_watch.tests and main_leaving.tests.
import server/scenarios { CommandResult, run_command }
import ./chart
import ./command { overview_of, refusal, run_on, with_files }
import ./report
import ./years

const autumn = "2026-10-05 Alder, Birch\n2026-11-05 Alder, Birch\n2026-12-05 Alder, Birch\n"
const autumn_notes = "2026-10-05 9:00 Alder, Birch\n2026-11-05 9:00 Alder, Birch\n"

test "an overview has the months in its span that have attendance, and who came in them"
    with scenarios {
  here = """
    2027-02-01 Alder, Yarrow
    2027-01-04 birch, Alder
    2026-10-05 Alder, Birch, Clover
    2026-11-02 Alder, Acorn
    2026-08-31 Alder, Oak
    """
  jotted = """
    2026-08-31 9:00 Alder, Oak
    2026-10-05 9:00 Alder, Birch / Clover
    2027-01-04 9:00 Alder, Birch
    """
  stdout = """
    Playmate circles, October 2026 to January 2027
    A tie is a pair who played together in at least 25% of their chances.
    It takes 1 observation to judge a child or a pair.

    To watch
      Clover  no ties in 2026-10; alone 1 of 1 in 2026-10; last here in 2026-10
      Acorn   never judged; last here in 2026-11

    Ties each month (? unknown, - didn't come)
      Name    2026-10  2026-11  2027-01
      Acorn         -        ?        -
      Alder         1        ?        1
      birch         1        -        1
      Clover        0        -        -

    Noted alone
      Name    2026-10  2026-11  2027-01
      Acorn         -   0 of 0        -
      Alder    0 of 1   0 of 0   0 of 1
      birch    0 of 1        -   0 of 1
      Clover   1 of 1        -        -

    """
  expect run_on(here, jotted, "--since 2026-09 --min-observations 1") == CommandResult { stdout }
}

test "an overview of one month names it twice" with scenarios {
  here = """
    2026-10-05 Alder, Birch, Ivy (until 9:00), Lark (from 11:00), Wren (until 10:00)
    """
  jotted = """
    2026-10-05 9:00 Alder, Birch, Ivy
    2026-10-05 10:00 Alder, Birch / Wren
    2026-10-05 11:00 Lark
    2026-10-05 12:00 Lark
    """
  sections = """
    To watch
      Lark  no ties in 2026-10; alone 2 of 2 in 2026-10
      Ivy   never judged
      Wren  never judged; noted 1 of 2 in 2026-10

    Ties each month (? unknown, - didn't come)
      Name   2026-10
      Alder        1
      Birch        1
      Ivy          ?
      Lark         0
      Wren         ?

    Noted alone
      Name   2026-10
      Alder   0 of 2
      Birch   0 of 2
      Ivy     0 of 1
      Lark    2 of 2
      Wren    1 of 1

    """
  expect run_on(here, jotted, "--since 2026-10 --min-observations 2")
    == overview_of("October 2026 to October 2026", sections, minimum: 2)
}

test "an overview ends at --month, and has no list if nobody is to be watched" with scenarios {
  here = """
    2026-09-05 Alder, Birch, Clover, Oak
    2026-11-05 Alder, Birch, Clover
    2026-12-05 Alder, Birch, Clover
    2027-01-05 Alder, Birch, Clover, Yarrow
    """
  jotted = """
    2026-09-05 9:00 Alder, Birch / Clover / Oak
    2026-09-05 10:00 Alder, Birch / Clover / Oak
    2026-11-05 9:00 Alder, Birch, Clover
    2026-11-05 10:00 Alder, Birch
    2026-11-05 11:00 Birch, Clover
    2026-12-05 9:00 Alder, Birch, Clover
    2026-12-05 10:00 Alder, Birch, Clover
    2027-01-05 9:00 Alder / Birch / Clover / Yarrow
    2027-01-05 10:00 Alder / Birch / Clover / Yarrow
    """
  sections = """
    Ties each month (? unknown, - didn't come)
      Name    2026-11  2026-12
      Alder         1        2
      Birch         2        2
      Clover        1        2

    Noted alone
      Name    2026-11  2026-12
      Alder    0 of 2   0 of 2
      Birch    0 of 3   0 of 2
      Clover   0 of 2   0 of 2

    """
  expect run_on(
    here,
    jotted,
    "--since 2026-10 --month 2026-12 --threshold 50 --min-observations 2 --svg chart.svg",
  ) == overview_of("November 2026 to December 2026", sections, threshold: 50, minimum: 2)
}

test "children on separate lines of one observation are each alone" with scenarios {
  jotted = "2026-10-05 9:00 Alder\n2026-10-05 9:00 Birch\n2026-10-05 10:00 Alder, Birch"
  printed = run_on(autumn, jotted, "--since 2026-10").stdout
  expect printed.ends_with("  Alder   1 of 2\n  Birch   1 of 2\n")
}

test "with --since, the chart is saved in place of the rings, under the same options"
    with scenarios {
  year = years.from_seed(each(0..8))
  (here, jotted) = year.files()
  options = "--since {year.since} --month {year.last} --threshold {year.criteria.threshold}"
    + " --min-observations {year.criteria.minimum}"
  with_files(here, jotted, () => {
    expect run_command("here notes {options} --svg out.svg")
      == CommandResult { stdout: report.write_overview(year.overview()) }
    expect scenarios.read_file("out.svg") == chart.draw(year.overview())

    unsaved = run_command("here notes {options} --svg lost/out.svg")
    expect unsaved.exit_code == 3 and unsaved.stdout == ""
  })
}

test "a --since after the last month is refused, and nothing is printed or saved" with scenarios {
  with_files(autumn, autumn_notes, () => {
    expect run_command("here notes --since 2026-12")
      == refusal(2, ["--since 2026-12 is later than the last month, 2026-11"])
    expect run_command("here notes --since 2026-11 --month 2026-10 --svg out.svg")
      == refusal(2, ["--since 2026-11 is later than the last month, 2026-10"])
    expect scenarios.read_file("out.svg") is none
    expect run_command("here notes --since 2026-13").exit_code == 2
  })
}

test "whatever is refused without --since is refused first with it" with scenarios {
  since = each("--since 2026-10", "--since 2030-01")
  with_files(autumn, autumn_notes, () => {
    expect run_command("here notes {since} --month 2027-01")
      == refusal(1, ["the attendance has no days in 2027-01"])
    expect run_command("here lost {since}") == refusal(2, ["lost: no such file or folder"])
    expect run_command("here notes {since} --svg notes")
      == refusal(2, ["the picture would overwrite notes"])
  })

  expect run_on(autumn, "", since) == refusal(1, ["the notes have no observations"])
  expect run_on(autumn, "2026-10-05 9:00 Aldre", since)
    == refusal(1, ["notes:1: nobody in the attendance is called Aldre"])
}
