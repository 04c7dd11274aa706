// Finds the groups in which everyone plays with everyone else. They may overlap.

// Each tie is a pair of children's positions, with the lower one first.
pub type Ties = Set<(Size, Size)>

const smallest_group = 3  // Two children are just a tie.

fn are_tied(ties: Ties, a: Size, b: Size) -> Bool { ties.has((min(a, b), max(a, b))) }

pub spec fn is_group(members: [Size], ties: Ties) -> Bool {
  every a in members {
    every b in members {
      if a < b { ties.has((a, b)) }
    }
  }
}

// Lists every group that no other child could join, largest first, with its members in order.
pub fn find(child_count: Size, ties: Ties) -> List<List<Size>> {
  claim every members in result { is_group(members, ties) }

  var found = List<List<Size>>()
  grow(ties, [], List.filled_by(child_count, child => child), [], edit found)
  found.sort_by(members => (-members.size, members))
  found
}

// This is the Bron-Kerbosch search, with a pivot. `candidates` and `tried` are both tied to all of
// `members`, but the groups that include a child in `tried` have already been found.
fn grow(
  ties: Ties,
  members: [Size],
  take candidates: List<Size>,
  take tried: List<Size>,
  edit found: List<List<Size>>,
) {
  proved require is_group(members, ties)
  proved require every child in candidates {
    every member in members { are_tied(ties, child, member) }
  }

  proved require every group in found { is_group(group, ties) }
  claim every group in found { is_group(group, ties) }

  best_connected =
    (candidates + tried).max_by(child => candidates.count(other => are_tied(ties, child, other)))
  pivot = best_connected else {
    if members.size >= smallest_group { found.push(members.sorted()) }
    return
  }

  // A group made only of the pivot's playmates could take in the pivot too, so it's enough to start
  // from the other candidates.
  starts = candidates.filter(child => not are_tied(ties, pivot, child))
  for child in starts {
    invariant every other in candidates {
      every member in members { are_tied(ties, other, member) }
    }

    grow(
      ties,
      members + [child],
      candidates.filter(other => are_tied(ties, child, other)),
      tried.filter(other => are_tied(ties, child, other)),
      edit found,
    )
    candidates.retain(other => other != child)
    tried.push(child)
  }
}

// Picks up to `limit` groups to draw, by their positions. Each is the one with the most children
// who aren't in any so far, so that variations on one large group can't crowd out a small one.
pub fn choose_to_draw(groups: [List<Size>], limit: Size) -> List<Size> {
  claim result.size == min(limit, groups.size)
  claim every index in result { index < groups.size and result.count_of(index) == 1 }

  var left: List<Size> = List.filled_by(groups.size, index => index)
  var chosen = List<Size>(), covered = Set<Size>()
  while chosen.size < limit {
    invariant every index: Size {
      chosen.count_of(index) + left.count_of(index) == if index < groups.size { 1 } else { 0 }
    }

    best =
      left.find_min_by(index => -groups[index].count(child => not covered.has(child))) else break
    index = left.remove(best)
    covered.extend(groups[index])
    chosen.push(index)
  }

  chosen.sorted()
}
