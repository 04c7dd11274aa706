test "two groups can share a child, or a pair" {
  ties: Ties = Set.of([(0, 1), (0, 2), (1, 2), (2, 3), (2, 4), (3, 4), (1, 3)])
  expect find(6, ties) == [[0, 1, 2], [1, 2, 3], [2, 3, 4]]
}

test "friends of friends aren't a group" {
  ties: Ties = Set.of([(0, 1), (1, 2), (2, 3), (0, 3)])
  expect find(4, ties).is_empty()
}

test "when not every group can be drawn, a small one isn't crowded out" {
  groups: List<List<Size>> = [[0, 1, 2, 3], [0, 1, 2, 4], [5, 6, 7]]
  expect choose_to_draw(groups, 2) == [0, 2]
  expect choose_to_draw(groups, 8) == [0, 1, 2]
}

// The slow way: try every subset of the children.
fn by_subsets(child_count: Size, ties: Ties) -> List<List<Size>> {
  var subsets: List<List<Size>> = [[]]
  for child in 0..child_count { subsets += subsets.map(subset => subset + [child]) }

  complete = subsets.filter(subset => subset.all(a => subset.all(b => a >= b or ties.has((a, b)))))
  complete.filter(subset => {
    subset.size >= 3
      and not complete.any(other => other.size > subset.size and subset.all(a => other.has(a)))
  })
}

test "finds exactly the groups that trying every subset does" (coins: [Bool; 28]) {
  var ties: Ties = Set(), next = 0
  for b in 0..8 {
    for a in 0..b {
      if coins[next] { ties.add((a, b)) }
      next += 1
    }
  }

  found = find(8, ties)
  expect found.sorted() == by_subsets(8, ties).sorted()
  expect found.map(members => -members.size).is_sorted()
}
