import ./helpers { looks }

fn standing_of_a(shorthands: [Str]) -> Standing {
  assess(looks(shorthands), "a", ["a", "b", "c"], Criteria { threshold: 50, minimum: 3 })
}

test "a child is isolated once enough notes show them apart" {
  expect standing_of_a(["a bc", "a bc"]) == :unknown(:seldom_noted)
  expect standing_of_a(["a bc", "a bc", "a bc"]) == :isolated
  expect standing_of_a(["a bc", "a bc", "ab c"]) == :isolated
}

test "a child who was always here, but never written down, is unknown" {
  expect standing_of_a(["?a bc", "?a bc", "?a bc", "?a bc"]) == :unknown(:seldom_noted)
}

test "a child who can't be compared with anyone is unknown" {
  expect standing_of_a(["a b", "a b", "a c", "a c", "bc"]) == :unknown(:few_chances)
}

test "a child whose playmate has only just joined is unknown" {
  expect standing_of_a(["a c", "ab c", "ab c"]) == :unknown(:few_chances)
}

expect standing_of_a(["abc", "abc", "a bc"]) == :tied(2)
expect standing_of_a([]) == :unknown(:seldom_noted)

test "a visitor makes a child unknown only with the threshold's share of the child's games" {
  (with_visitor, alone, threshold) = (each(1..5), each(5..17), each(10, 25, 26, 50))
  seen = looks(List.filled(with_visitor, "ab c") + List.filled(alone, "a c"))
  is_enough = 100 * with_visitor >= threshold * (with_visitor + alone)
  expect assess(seen, "a", ["a", "b", "c"], Criteria { threshold, minimum: 5 })
    == if is_enough { :unknown(:few_chances) } else { :isolated }
}

test "that share isn't enough if the pair itself is under the threshold" {
  seen = looks(["ab c", "ab c", "a ?b c", "a ?b c", "?a b c"])
  criteria = Criteria { threshold: 50, minimum: 4 }
  expect assess(seen[..4], "a", ["a", "b", "c"], criteria) == :unknown(:few_chances)
  expect assess(seen, "a", ["a", "b", "c"], criteria) == :isolated
}
