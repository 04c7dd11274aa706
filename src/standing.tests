import ./helpers { looks }

fn standing_of_a(shorthands: [Str]) -> Standing {
  assess(looks(shorthands), "a", ["a", "b", "c"], Criteria { threshold: 50, minimum: 3 })
}

test "a child is isolated once enough notes show them apart" {
  expect standing_of_a(["a bc", "a bc"]) == :unknown(:seldom_noted)
  expect standing_of_a(["a bc", "a bc", "a bc"]) == :isolated
  expect standing_of_a(["a bc", "a bc", "ab c"]) == :isolated
}

test "a child who was always here, but never written down, is unknown" {
  expect standing_of_a(["?a bc", "?a bc", "?a bc", "?a bc"]) == :unknown(:seldom_noted)
}

test "a child who can't be compared with anyone is unknown" {
  expect standing_of_a(["a b", "a b", "a c", "a c", "bc"]) == :unknown(:few_chances)
}

test "a child whose playmate has only just joined is unknown" {
  expect standing_of_a(["a c", "ab c", "ab c"]) == :unknown(:few_chances)
}

expect standing_of_a(["abc", "abc", "a bc"]) == :tied(2)
expect standing_of_a([]) == :unknown(:seldom_noted)
