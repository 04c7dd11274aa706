import ./helpers { date, looks }

fn november(all: [Observation]) -> Sociogram {
  month = date("2026-11-01").year_month()
  Sociogram(all, ["a", "b", "c", "d"], month, Criteria { threshold: 50, minimum: 2 })
}

test "only the chosen month's observations count" {
  month = november(
    looks(["ab c ?d", "ab c d", "a bc"])
      + looks(["cd", "cd"], "2026-12-01")
      + looks(["cd", "cd"], "2025-11-30")
  )
  expect month.observation_count == 3
  expect month.ties.map(tie => (tie.first, tie.second, tie.tally.together)) == [(0, 1, 2)]
  expect month.children.map(child => child.standing)
    == [:tied(1), :tied(1), :isolated, :unknown(:seldom_noted)]
}

test "a child with no ties still has a closest playmate, if they ever had company" {
  month = november(looks(["ab c d", "ab c d", "a bc d"]))
  expect month.children.map(child => child.closest?.name else "nobody") == ["b", "a", "b", "nobody"]
}
