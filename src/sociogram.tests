import ./helpers { lettered, looks }

fn of_four_children(all: [Observation]) -> Sociogram {
  helpers.november(all, lettered("abcd"), Criteria { threshold: 50, minimum: 2 })
}

test "only the chosen month's observations count" {
  findings = of_four_children(
    looks(["ab c ?d", "ab c d", "a bc"])
      + looks(["cd", "cd"], "2026-12-01")
      + looks(["cd", "cd"], "2025-11-30")
  )
  expect findings.observation_count == 3
  expect findings.ties.map(tie => (tie.first, tie.second, tie.tally.together)) == [(0, 1, 2)]
  expect findings.children.map(child => child.standing)
    == [:tied(1), :tied(1), :isolated, :unknown(:seldom_noted)]
}

test "a child with no ties still has a closest playmate, if they ever had company" {
  findings = of_four_children(looks(["ab c d", "ab c d", "a bc d"]))
  expect findings.children.map(child => child.closest?.name else "nobody")
    == ["b", "a", "b", "nobody"]
}

fn changes(pairs: [Pair]) -> List<(Int, Int, Change)> {
  pairs.map(pair => (pair.first, pair.second, pair.change))
}

test "a tie is new only if the previous month shows that it wasn't one" {
  findings = of_four_children(looks(["ab c", "ab c"], "2026-10-31") + looks(["abcd", "abcd"]))
  expect changes(findings.ties) == [
    (0, 1, :kept),
    (0, 2, :new),
    (0, 3, :perhaps_new),
    (1, 2, :new),
    (1, 3, :perhaps_new),
    (2, 3, :perhaps_new),
  ]
}

test "a tie doesn't fade because one of the pair was away" {
  findings = of_four_children(looks(["ab cd", "ab cd"], "2026-10-01") + looks(["a b c", "a b c"]))
  expect findings.ties.is_empty()
  expect changes(findings.faded) == [(0, 1, :faded)]
}

test "a month after a gap isn't compared with an older one" {
  findings = of_four_children(looks(["a b", "a b"], "2026-09-30") + looks(["ab", "ab"]))
  expect changes(findings.ties) == [(0, 1, :not_compared)]
}
