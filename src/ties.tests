import ./helpers { looks }

test "a share that's exactly at the threshold is a tie" {
  seen = looks(["ab", "a b", "a b", "a b"])
  expect judge(seen, "a", "b", Criteria { threshold: 25, minimum: 4 }) == :tie
  expect judge(seen, "a", "b", Criteria { threshold: 26, minimum: 4 }) == :no_tie
}

test "a share isn't rounded up to the threshold" {
  seen = looks(["ab", "ab", "a b"])
  expect judge(seen, "a", "b", Criteria { threshold: 67, minimum: 1 }) == :no_tie
}

test "one game on the only day that two children shared isn't a tie" {
  seen = looks(["ab", "a", "a", "b", "b"])
  expect judge(seen, "a", "b", Criteria { threshold: 25, minimum: 2 }) == :unknown
}

test "a pair is unknown if one of them was here but seldom noted" {
  seen = looks(["a b", "a ?b", "a ?b"])
  criteria = Criteria { threshold: 25, minimum: 2 }
  expect judge(seen, "a", "b", criteria) == :unknown
  expect judge(seen, "b", "a", criteria) == :unknown
}
