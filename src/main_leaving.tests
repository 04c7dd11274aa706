// When a child counts as having left, and what that does to an overview's list to watch.
import server/scenarios { run_command }
import ./chart
import ./command { overview_of, run_on, with_files }
import ./helpers
import ./svg

const alder_leaves = """
  2026-09-07 Alder, Birch, Clover, Moss
  2026-10-05 Alder, Birch, Clover, Moss
  2026-11-02 Birch, Clover, Moss
  2026-12-07 Birch, Clover, Moss
  """

const alder_leaves_notes = """
  2026-09-07 9:00 Alder, Birch / Clover, Moss
  2026-09-07 10:00 Alder, Birch / Clover, Moss
  2026-10-05 9:00 Birch, Clover / Moss / Alder
  2026-10-05 10:00 Birch, Clover / Moss
  2026-11-02 9:00 Birch, Clover / Moss
  2026-11-02 10:00 Birch, Clover / Moss
  2026-12-07 9:00 Birch, Clover / Moss
  2026-12-07 10:00 Birch, Clover / Moss
  """

const two_return = """
  2026-09-07 Birch, Clover, Fern, Wren
  2026-10-05 Birch, Clover
  2026-11-02 Birch, Clover
  2026-12-07 Birch, Clover, Fern (until 8:30)
  2027-01-04 Birch, Clover, Wren
  """

const two_return_notes = """
  2026-09-07 9:00 Birch, Clover / Fern, Wren
  2026-09-07 10:00 Birch, Clover / Fern / Wren
  2026-10-05 9:00 Birch, Clover
  2026-10-05 10:00 Birch, Clover
  2026-11-02 9:00 Birch, Clover
  2026-11-02 10:00 Birch, Clover
  2026-12-07 9:00 Birch, Clover
  2026-12-07 10:00 Birch, Clover
  2027-01-04 9:00 Birch, Clover, Wren
  """

test "a child who came in neither of the last two months is off the list to watch" with scenarios {
  sections = """
    To watch
      Moss  no ties in 2026-10, 2026-11, 2026-12; last tie with Clover in 2026-09; alone 2 of 2 in 2026-12

    Ties each month (? unknown, - didn't come)
      Name    2026-09  2026-10  2026-11  2026-12
      Alder         1        ?        -        -
      Birch         1        1        1        1
      Clover        1        1        1        1
      Moss          1        0        0        0

    Noted alone
      Name    2026-09  2026-10  2026-11  2026-12
      Alder    0 of 2   1 of 1        -        -
      Birch    0 of 2   0 of 2   0 of 2   0 of 2
      Clover   0 of 2   0 of 2   0 of 2   0 of 2
      Moss     0 of 2   2 of 2   2 of 2   2 of 2

    """
  expect run_on(alder_leaves, alder_leaves_notes, "--since 2026-09 --min-observations 2")
    == overview_of("September 2026 to December 2026", sections, minimum: 2)
}

test "a child who missed only the last month hasn't left" with scenarios {
  sections = """
    To watch
      Moss   no ties in 2026-10, 2026-11; last tie with Clover in 2026-09; alone 2 of 2 in 2026-11
      Alder  noted 1 of 2 in 2026-10; last here in 2026-10

    Ties each month (? unknown, - didn't come)
      Name    2026-09  2026-10  2026-11
      Alder         1        ?        -
      Birch         1        1        1
      Clover        1        1        1
      Moss          1        0        0

    Noted alone
      Name    2026-09  2026-10  2026-11
      Alder    0 of 2   1 of 1        -
      Birch    0 of 2   0 of 2   0 of 2
      Clover   0 of 2   0 of 2   0 of 2
      Moss     0 of 2   2 of 2   2 of 2

    """
  expect run_on(
    alder_leaves,
    alder_leaves_notes,
    "--since 2026-09 --month 2026-11 --min-observations 2",
  ) == overview_of("September 2026 to November 2026", sections, minimum: 2)
}

test "a month with no attendance isn't one of the last two" with scenarios {
  here = """
    2027-04-05 Birch, Clover, Fern, Wren
    2027-06-07 Birch, Clover, Fern
    2027-09-06 Birch, Clover
    """
  jotted = """
    2027-04-05 9:00 Birch, Clover / Fern, Wren
    2027-04-05 10:00 Birch, Clover / Fern / Wren
    2027-06-07 9:00 Birch, Clover, Fern
    2027-06-07 10:00 Birch, Clover / Fern
    2027-09-06 9:00 Birch, Clover
    2027-09-06 10:00 Birch, Clover
    """
  sections = """
    To watch
      Fern  alone 1 of 2 in 2027-06; last here in 2027-06

    Ties each month (? unknown, - didn't come)
      Name    2027-04  2027-06  2027-09
      Birch         1        2        1
      Clover        1        2        1
      Fern          1        2        -
      Wren          1        -        -

    Noted alone
      Name    2027-04  2027-06  2027-09
      Birch    0 of 2   0 of 2   0 of 2
      Clover   0 of 2   0 of 2   0 of 2
      Fern     1 of 2   1 of 2        -
      Wren     1 of 2        -        -

    """
  expect run_on(here, jotted, "--since 2027-04 --min-observations 2")
    == overview_of("April 2027 to September 2027", sections, minimum: 2)
}

test "one unnoted day counts as coming, but a day after the last month doesn't" with scenarios {
  sections = """
    To watch
      Fern  alone 1 of 2 in 2026-09

    Ties each month (? unknown, - didn't come)
      Name    2026-09  2026-10  2026-11  2026-12
      Birch         1        1        1        1
      Clover        1        1        1        1
      Fern          1        -        -        ?
      Wren          1        -        -        -

    Noted alone
      Name    2026-09  2026-10  2026-11  2026-12
      Birch    0 of 2   0 of 2   0 of 2   0 of 2
      Clover   0 of 2   0 of 2   0 of 2   0 of 2
      Fern     1 of 2        -        -   0 of 0
      Wren     1 of 2        -        -        -

    """
  expect run_on(
    two_return,
    two_return_notes,
    "--since 2026-09 --month 2026-12 --min-observations 2",
  ) == overview_of("September 2026 to December 2026", sections, minimum: 2)
}

test "a child who comes back is listed with their earlier months" with scenarios {
  sections = """
    To watch
      Fern  alone 1 of 2 in 2026-09; last here in 2026-12
      Wren  alone 1 of 2 in 2026-09

    Ties each month (? unknown, - didn't come)
      Name    2026-09  2026-10  2026-11  2026-12  2027-01
      Birch         1        1        1        1        ?
      Clover        1        1        1        1        ?
      Fern          1        -        -        ?        -
      Wren          1        -        -        -        ?

    Noted alone
      Name    2026-09  2026-10  2026-11  2026-12  2027-01
      Birch    0 of 2   0 of 2   0 of 2   0 of 2   0 of 1
      Clover   0 of 2   0 of 2   0 of 2   0 of 2   0 of 1
      Fern     1 of 2        -        -   0 of 0        -
      Wren     1 of 2        -        -        -   0 of 1

    """
  expect run_on(two_return, two_return_notes, "--since 2026-09 --min-observations 2")
    == overview_of("September 2026 to January 2027", sections, minimum: 2)
}

test "a child who has left stays on the list if they last had no ties, or were never judged"
    with scenarios {
  here = """
    2026-08-03 Alder, Birch, Moss, Wren
    2026-09-07 Alder, Birch, Ivy, Moss, Wren
    2026-10-05 Alder, Birch
    2026-11-02 Alder, Birch
    """
  jotted = """
    2026-08-03 9:00 Alder, Moss / Birch / Wren
    2026-08-03 10:00 Alder, Moss / Birch / Wren
    2026-09-07 9:00 Alder, Birch, Wren / Ivy / Moss
    2026-09-07 10:00 Alder, Birch / Moss / Wren
    """
  printed = run_on(here, jotted, "--since 2026-08 --month 2026-11 --min-observations 2").stdout

  // Wren was often alone, and has left too, but had found a tie by then.
  expect helpers.rows_under(printed, "To watch") == [
    "Moss | no ties in 2026-09; last tie with Alder in 2026-08; alone 2 of 2 in 2026-09; last here in 2026-09",
    "Ivy | never judged; noted 1 of 2 in 2026-09; last here in 2026-09",
  ]
}

test "a child who has left but is still listed is at the top of the chart" with scenarios {
  here = """
    2026-08-03 Alder, Birch, Ivy (until 10:00), Moss
    2026-09-07 Alder, Birch, Ivy (until 9:00), Moss
    2026-10-05 Alder, Birch
    2026-11-02 Alder, Birch
    """
  jotted = """
    2026-08-03 9:00 Alder, Birch, Moss / Ivy
    2026-08-03 10:00 Alder, Birch / Moss / Ivy
    2026-08-03 11:00 Alder, Moss / Birch
    2026-09-07 9:00 Alder, Birch, Ivy / Moss
    2026-09-07 10:00 Alder, Birch / Moss
    2026-09-07 11:00 Alder, Birch / Moss
    2026-10-05 9:00 Alder, Birch
    2026-10-05 10:00 Alder, Birch
    2026-10-05 11:00 Alder, Birch
    2026-11-02 9:00 Alder, Birch
    2026-11-02 10:00 Alder, Birch
    2026-11-02 11:00 Alder, Birch
    """
  sections = """
    To watch
      Moss  no ties in 2026-09; last ties with Alder, Birch in 2026-08; alone 3 of 3 in 2026-09; last here in 2026-09
      Ivy   never judged; alone 2 of 3 in 2026-08, 2026-09; last here in 2026-09

    Ties each month (? unknown, - didn't come)
      Name   2026-08  2026-09  2026-10  2026-11
      Alder        2        1        1        1
      Birch        2        1        1        1
      Ivy          ?        ?        -        -
      Moss         2        0        -        -

    Noted alone
      Name   2026-08  2026-09  2026-10  2026-11
      Alder   0 of 3   0 of 3   0 of 3   0 of 3
      Birch   1 of 3   0 of 3   0 of 3   0 of 3
      Ivy     2 of 2   0 of 1        -        -
      Moss    1 of 3   3 of 3        -        -

    """
  with_files(here, jotted, () => {
    expect run_command("here notes --since 2026-08 --min-observations 3 --svg chart.svg")
      == overview_of("August 2026 to November 2026", sections, minimum: 3)
    rows = chart.read_grid(svg.read(scenarios.read_file("chart.svg") else ""))
    expect rows.map(row => row.cut(' ').0) == ["Moss", "Ivy", "Alder", "Birch"]
  })
}

test "there's no list if the only child on it has left" with scenarios {
  here = """
    2026-09-07 Birch, Clover, Wren
    2026-10-05 Birch, Clover
    2026-11-02 Birch, Clover
    """
  jotted = """
    2026-09-07 9:00 Birch, Clover, Wren
    2026-09-07 10:00 Birch, Clover, Wren
    2026-09-07 11:00 Birch, Clover / Wren
    2026-09-07 12:00 Birch, Clover / Wren
    2026-09-07 13:00 Birch, Clover / Wren
    2026-10-05 9:00 Birch, Clover
    2026-10-05 10:00 Birch, Clover
    2026-10-05 11:00 Birch, Clover
    2026-10-05 12:00 Birch, Clover
    2026-10-05 13:00 Birch, Clover
    2026-11-02 9:00 Birch, Clover
    2026-11-02 10:00 Birch, Clover
    2026-11-02 11:00 Birch, Clover
    2026-11-02 12:00 Birch, Clover
    2026-11-02 13:00 Birch, Clover
    """
  sections = """
    Ties each month (? unknown, - didn't come)
      Name    2026-09  2026-10  2026-11
      Birch         2        1        1
      Clover        2        1        1
      Wren          2        -        -

    Noted alone
      Name    2026-09  2026-10  2026-11
      Birch    0 of 5   0 of 5   0 of 5
      Clover   0 of 5   0 of 5   0 of 5
      Wren     3 of 5        -        -

    """
  expect run_on(here, jotted, "--since 2026-09 --svg chart.svg")
    == overview_of("September 2026 to November 2026", sections)
}

test "a remark may still name a child who has left" with scenarios {
  here = """
    2026-09-07 Alder, Birch, Clover, Moss
    2026-10-05 Birch, Clover, Moss
    2026-11-02 Birch, Clover, Moss
    """
  jotted = """
    2026-09-07 9:00 Alder, Moss / Birch, Clover
    2026-09-07 10:00 Alder / Moss / Birch, Clover
    2026-10-05 9:00 Birch, Clover / Moss
    2026-10-05 10:00 Birch, Clover / Moss
    2026-11-02 9:00 Birch, Clover / Moss
    2026-11-02 10:00 Birch, Clover / Moss
    """
  sections = """
    To watch
      Moss  no ties in 2026-10, 2026-11; last tie with Alder in 2026-09; alone 2 of 2 in 2026-11

    Ties each month (? unknown, - didn't come)
      Name    2026-09  2026-10  2026-11
      Alder         1        -        -
      Birch         1        1        1
      Clover        1        1        1
      Moss          1        0        0

    Noted alone
      Name    2026-09  2026-10  2026-11
      Alder    1 of 2        -        -
      Birch    0 of 2   0 of 2   0 of 2
      Clover   0 of 2   0 of 2   0 of 2
      Moss     1 of 2   2 of 2   2 of 2

    """
  expect run_on(here, jotted, "--since 2026-09 --min-observations 2 --svg chart.svg")
    == overview_of("September 2026 to November 2026", sections, minimum: 2)
}
