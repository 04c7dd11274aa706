import ./helpers { looks, year_month }

test "a pair's chances leave out the times when either was away" {
  seen = looks(["ab", "a b", "a ?b", "?ab", "a", "bc", "c"])
  expect tally(seen, "a", "b") == Tally { together: 1, chances: 3 }
  expect tally(seen, "a", "c") == Tally { together: 0, chances: 0 }
}

test "a pair's chances leave out the notes that name neither of them" {
  expect tally(looks(["ab", "?ab c", "?ab cd"]), "a", "b") == Tally { together: 1, chances: 1 }
}

test "being present isn't the same as being noted" {
  seen = looks(["ab", "a b", "?a b", "b"])
  expect times_present(seen, "a") == 3
  expect times_noted(seen, "a") == 2
}

expect Tally { together: 2, chances: 3 }.percent() == 66

test "a child is alone only in a game of one" {
  seen = looks(["a", "a bc ?d", "ab c", "?a b", "?ab", "b"])
  expect ["a", "b", "c", "d"].map(child => times_alone(seen, child)) == [2, 2, 1, 0]
}

test "the month before January is December" {
  all = looks(["a"], "2026-12-31") + looks(["b"], "2027-12-01") + looks(["c"], "2027-01-01")
  expect in_month_before(all, year_month("2027-01")) == all[..1]
}
