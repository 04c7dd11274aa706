// Who is on an overview's list to watch, with which remarks, and in what order.
import server/scenarios
import ./command { overview_of, run_on }

test "an overview says whom to watch, though they're unknown in the last month" with scenarios {
  here = """
    2026-09-05 Alder, Birch, Clover, Moss, Sorrel, Wren
    2026-10-05 Alder, Birch, Clover, Moss, Sorrel, Wren
    2026-11-05 Acorn, Alder, Birch, Clover, Moss, Sorrel (until 9:30), Wren
    """
  jotted = """
    2026-09-05 9:00 Alder, Birch / Clover, Moss / Sorrel
    2026-09-05 10:00 Alder, Birch / Clover, Moss / Sorrel
    2026-09-05 11:00 Alder, Birch / Clover, Moss / Sorrel
    2026-09-05 12:00 Alder, Birch / Clover, Moss / Sorrel
    2026-09-05 13:00 Alder, Birch / Clover, Moss / Sorrel / Wren
    2026-10-05 9:00 Alder, Birch, Clover / Moss / Sorrel
    2026-10-05 10:00 Alder, Birch, Clover / Moss / Sorrel
    2026-10-05 11:00 Alder, Birch, Clover / Moss / Sorrel
    2026-10-05 12:00 Alder, Birch, Clover / Moss / Sorrel
    2026-10-05 13:00 Alder, Birch / Clover, Moss / Sorrel, Wren
    2026-11-05 9:00 Acorn, Alder / Birch, Clover / Moss / Sorrel
    2026-11-05 10:00 Acorn, Alder / Birch, Clover / Moss / Wren
    2026-11-05 11:00 Acorn, Alder / Birch, Clover / Moss / Wren
    2026-11-05 12:00 Acorn, Alder, Birch, Clover / Moss
    2026-11-05 13:00 Acorn, Alder, Birch, Clover / Moss
    """
  sections = """
    To watch
      Moss    no ties in 2026-10, 2026-11; last tie with Clover in 2026-09; alone 5 of 5 in 2026-11
      Sorrel  no ties in 2026-09, 2026-10; alone 4 of 5 in 2026-10
      Wren    never judged; noted 2 of 5 in 2026-11

    Ties each month (? unknown, - didn't come)
      Name    2026-09  2026-10  2026-11
      Acorn         -        -        3
      Alder         1        2        3
      Birch         1        2        3
      Clover        1        2        3
      Moss          1        0        0
      Sorrel        0        0        ?
      Wren          ?        ?        ?

    Noted alone
      Name    2026-09  2026-10  2026-11
      Acorn         -        -   0 of 5
      Alder    0 of 5   0 of 5   0 of 5
      Birch    0 of 5   0 of 5   0 of 5
      Clover   0 of 5   0 of 5   0 of 5
      Moss     0 of 5   4 of 5   5 of 5
      Sorrel   5 of 5   4 of 5   1 of 1
      Wren     1 of 1   0 of 1   2 of 2

    """
  expect run_on(here, jotted, "--since 2026-09")
    == overview_of("September 2026 to November 2026", sections)
}

test "the children with the most months without ties come first, even if they missed the last"
    with scenarios {
  here = """
    2026-09-05 Alder, Birch, Dove, Elm, Fern, Hazel
    2026-10-05 Alder, Birch, Dove, Elm, Fern, Hazel
    2026-11-05 Alder, Birch, Elm, Hazel
    """
  jotted = """
    2026-09-05 9:00 Alder, Birch, Dove / Elm / Fern / Hazel
    2026-09-05 10:00 Alder, Birch, Dove / Elm / Fern / Hazel
    2026-10-05 9:00 Alder, Dove, Elm, Hazel / Birch / Fern
    2026-10-05 10:00 Alder, Dove, Elm, Hazel / Birch / Fern
    2026-11-05 9:00 Alder, Hazel / Birch / Elm
    2026-11-05 10:00 Alder, Hazel / Birch / Elm
    """
  sections = """
    To watch
      Birch  no ties in 2026-10, 2026-11; last ties with Alder, Dove in 2026-09; alone 2 of 2 in 2026-11
      Fern   no ties in 2026-09, 2026-10; alone 2 of 2 in 2026-10; last here in 2026-10
      Elm    no ties in 2026-11; last ties with Alder, Dove, Hazel in 2026-10; alone 2 of 2 in 2026-11

    Ties each month (? unknown, - didn't come)
      Name   2026-09  2026-10  2026-11
      Alder        2        3        1
      Birch        2        0        0
      Dove         2        3        -
      Elm          0        3        0
      Fern         0        0        -
      Hazel        0        3        1

    Noted alone
      Name   2026-09  2026-10  2026-11
      Alder   0 of 2   0 of 2   0 of 2
      Birch   0 of 2   2 of 2   2 of 2
      Dove    0 of 2   0 of 2        -
      Elm     2 of 2   0 of 2   2 of 2
      Fern    2 of 2   2 of 2        -
      Hazel   2 of 2   0 of 2   0 of 2

    """
  expect run_on(here, jotted, "--since 2026-09 --min-observations 2")
    == overview_of("September 2026 to November 2026", sections, minimum: 2)
}

test "months that don't judge a child neither clear nor add to their months with no ties"
    with scenarios {
  here = """
    2026-08-05 Alder, Birch, Moss
    2026-09-05 Alder, Birch, Moss
    2026-10-05 Alder, Birch
    2026-11-05 Alder, Birch, Moss
    2027-01-05 Alder, Birch, Moss
    2027-02-05 Alder, Birch, Moss
    """
  jotted = """
    2026-08-05 9:00 Alder, Birch, Moss
    2026-08-05 10:00 Alder, Birch, Moss
    2026-09-05 9:00 Alder, Birch / Moss
    2026-09-05 10:00 Alder, Birch / Moss
    2026-10-05 9:00 Alder, Birch
    2026-10-05 10:00 Alder, Birch
    2027-01-05 9:00 Alder, Birch / Moss
    2027-01-05 10:00 Alder, Birch / Moss
    2027-02-05 9:00 Alder, Birch, Moss
    """
  sections = """
    To watch
      Moss  no ties in 2026-09, 2027-01; last ties with Alder, Birch in 2026-08; alone 2 of 2 in 2027-01

    Ties each month (? unknown, - didn't come)
      Name   2026-08  2026-09  2026-10  2026-11  2027-01  2027-02
      Alder        2        1        1        ?        1        ?
      Birch        2        1        1        ?        1        ?
      Moss         2        0        -        ?        0        ?

    Noted alone
      Name   2026-08  2026-09  2026-10  2026-11  2027-01  2027-02
      Alder   0 of 2   0 of 2   0 of 2   0 of 0   0 of 2   0 of 1
      Birch   0 of 2   0 of 2   0 of 2   0 of 0   0 of 2   0 of 1
      Moss    0 of 2   2 of 2        -   0 of 0   2 of 2   0 of 1

    """
  expect run_on(here, jotted, "--since 2026-08 --min-observations 2")
    == overview_of("August 2026 to February 2027", sections, minimum: 2)
}

test "one game with a visitor doesn't hide a child with no ties" with scenarios {
  here = """
    2026-09-07 Alder, Birch, Clover, Dove, Elm, Fern, Moss
    2026-10-05 Alder, Birch, Clover, Dove, Elm, Fern, Moss
    2026-10-06 Alder, Birch, Clover, Dove, Elm, Fern, Moss
    2026-10-07 Alder, Birch, Clover, Dove, Elm, Fern, Moss, Guest
    """
  jotted = """
    2026-09-07 9:00 Alder, Birch, Moss / Clover, Dove / Elm, Fern
    2026-09-07 10:00 Alder, Birch, Moss / Clover, Dove / Elm, Fern
    2026-09-07 11:00 Alder, Birch, Moss / Clover, Dove / Elm, Fern
    2026-09-07 12:00 Alder, Birch, Moss / Clover, Dove / Elm, Fern
    2026-09-07 13:00 Alder, Birch, Moss / Clover, Dove / Elm, Fern
    2026-10-05 9:00 Birch / Clover, Dove / Elm, Fern / Moss, Alder
    2026-10-05 10:00 Alder / Clover, Dove / Elm, Fern / Moss, Birch
    2026-10-05 11:00 Alder, Birch / Dove / Elm, Fern / Moss, Clover
    2026-10-05 12:00 Alder, Birch / Clover / Elm, Fern / Moss, Dove
    2026-10-05 13:00 Alder, Birch / Clover, Dove / Fern / Moss, Elm
    2026-10-06 9:00 Alder, Birch / Clover, Dove / Elm / Moss, Fern
    2026-10-06 10:00 Birch / Clover, Dove / Elm, Fern / Moss, Alder
    2026-10-06 11:00 Alder / Clover, Dove / Elm, Fern / Moss, Birch
    2026-10-06 12:00 Alder, Birch / Dove / Elm, Fern / Moss, Clover
    2026-10-06 13:00 Alder, Birch / Clover / Elm, Fern / Moss, Dove
    2026-10-07 9:00 Alder, Birch / Clover, Dove / Fern / Moss, Elm
    2026-10-07 10:00 Alder, Birch / Clover, Dove / Elm, Fern / Moss, Guest
    """
  sections = """
    To watch
      Moss   no ties in 2026-10; last ties with Alder, Birch in 2026-09
      Guest  never judged

    Ties each month (? unknown, - didn't come)
      Name    2026-09  2026-10
      Alder         2        1
      Birch         2        1
      Clover        1        1
      Dove          1        1
      Elm           1        1
      Fern          1        1
      Guest         -        ?
      Moss          2        0

    Noted alone
      Name    2026-09  2026-10
      Alder    0 of 5  2 of 12
      Birch    0 of 5  2 of 12
      Clover   0 of 5  2 of 12
      Dove     0 of 5  2 of 12
      Elm      0 of 5  1 of 12
      Fern     0 of 5  2 of 12
      Guest         -   0 of 1
      Moss     0 of 5  0 of 12

    """
  expect run_on(here, jotted, "--since 2026-09")
    == overview_of("September 2026 to October 2026", sections)
}

test "a child with ties is watched if they're often alone or seldom noted" with scenarios {
  here = """
    2026-10-05 Alder, Birch, Clover, Dove, Elm, Fern
    2026-11-05 Alder (until 9:00), Birch, Clover, Dove, Elm, Fern
    """
  jotted = """
    2026-10-05 9:00 Alder, Birch / Clover, Dove / Elm, Fern
    2026-10-05 10:00 Alder, Birch / Clover / Dove / Elm, Fern
    2026-10-05 11:00 Alder / Clover / Dove / Elm, Fern
    2026-10-05 12:00 Alder / Birch / Elm, Fern
    2026-11-05 9:00 Alder, Birch / Clover, Dove / Elm, Fern
    2026-11-05 10:00 Birch, Clover, Dove / Elm, Fern
    2026-11-05 11:00 Birch, Clover, Dove / Fern
    """
  sections = """
    To watch
      Alder  alone 2 of 4 in 2026-10
      Elm    noted 2 of 3 in 2026-11

    Ties each month (? unknown, - didn't come)
      Name    2026-10  2026-11
      Alder         1        ?
      Birch         1        2
      Clover        1        2
      Dove          1        2
      Elm           1        ?
      Fern          1        ?

    Noted alone
      Name    2026-10  2026-11
      Alder    2 of 4   0 of 1
      Birch    1 of 3   0 of 3
      Clover   2 of 3   0 of 3
      Dove     2 of 3   0 of 3
      Elm      0 of 4   0 of 2
      Fern     0 of 4   1 of 3

    """
  expect run_on(here, jotted, "--since 2026-10 --min-observations 3")
    == overview_of("October 2026 to November 2026", sections, minimum: 3)
}

test "a child who comes seldom is watched if they're often alone in those months together"
    with scenarios {
  here = """
    2026-09-07 Alder, Birch, Elm, Fern, Moss, Oak, Wren
    2026-10-05 Alder, Birch, Elm (until 11:00), Fern (until 11:00), Moss (until 11:00), Oak (until 10:00), Wren (until 12:00)
    2026-11-02 Alder, Birch, Moss (until 9:00), Wren (until 12:00)
    2026-12-07 Alder, Birch, Elm (until 11:00), Fern (until 11:00), Moss (until 11:00), Oak (until 10:00), Wren (until 12:00)
    """
  jotted = """
    2026-09-07 9:00 Alder, Birch / Elm, Fern / Moss, Oak, Wren
    2026-09-07 10:00 Alder, Birch / Elm, Fern / Moss, Oak, Wren
    2026-09-07 11:00 Alder, Birch / Elm / Fern / Moss, Oak, Wren
    2026-09-07 12:00 Alder, Birch / Elm / Fern / Moss, Oak, Wren
    2026-09-07 13:00 Alder, Birch / Elm / Fern / Moss, Oak, Wren
    2026-10-05 9:00 Alder, Birch, Fern / Elm / Moss / Oak / Wren
    2026-10-05 10:00 Alder, Birch, Fern / Elm / Moss / Oak / Wren
    2026-10-05 11:00 Alder, Birch, Fern / Elm / Moss / Wren
    2026-10-05 12:00 Alder, Birch / Wren
    2026-10-05 13:00 Alder, Birch
    2026-11-02 9:00 Alder, Birch / Wren
    2026-11-02 10:00 Alder, Birch / Wren
    2026-11-02 11:00 Alder, Birch / Wren
    2026-11-02 12:00 Alder, Birch / Wren
    2026-11-02 13:00 Alder, Birch
    2026-12-07 9:00 Alder, Birch, Fern, Moss / Elm / Oak / Wren
    2026-12-07 10:00 Alder, Birch, Fern, Moss / Elm / Oak / Wren
    2026-12-07 11:00 Alder, Birch, Fern, Moss / Wren
    2026-12-07 12:00 Alder, Birch / Wren
    2026-12-07 13:00 Alder, Birch
    """
  sections = """
    To watch
      Elm   alone 5 of 5 in 2026-10, 2026-12
      Fern  alone 3 of 5 in 2026-09
      Moss  alone 3 of 6 in 2026-10, 2026-12
      Wren  alone 12 of 12 in 2026-10, 2026-11, 2026-12

    Ties each month (? unknown, - didn't come)
      Name   2026-09  2026-10  2026-11  2026-12
      Alder        1        1        1        1
      Birch        1        1        1        1
      Elm          1        ?        -        ?
      Fern         1        ?        -        ?
      Moss         2        ?        ?        ?
      Oak          2        ?        -        ?
      Wren         2        ?        ?        ?

    Noted alone
      Name   2026-09  2026-10  2026-11  2026-12
      Alder   0 of 5   0 of 5   0 of 5   0 of 5
      Birch   0 of 5   0 of 5   0 of 5   0 of 5
      Elm     3 of 5   3 of 3        -   2 of 2
      Fern    3 of 5   0 of 3        -   0 of 3
      Moss    0 of 5   3 of 3   0 of 0   0 of 3
      Oak     0 of 5   2 of 2        -   2 of 2
      Wren    0 of 5   4 of 4   4 of 4   4 of 4

    """
  expect run_on(here, jotted, "--since 2026-09")
    == overview_of("September 2026 to December 2026", sections)
}
