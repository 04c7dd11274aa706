// Chooses the order of the wedges around the circle, so that friends are neighbors.
import random

// Two children who should sit close together. The stronger the bond, the more that matters.
pub data Bond { first: Size, second: Size, strength: Int }

// The search can settle in a poor order, so it's run from several starts.
const starts = 8

// `children` are numbers below `child_count`, and include everyone who has a bond.
pub fn arrange(child_count: Size, children: [Size], bonds: [Bond]) -> List<Size> {
  claim is_permutation(result, children)

  cluster = find_clusters(child_count, bonds)
  var best = children.sorted_by(child => cluster[child])
  var rng = random.new(1)  // A fixed seed, so that the same notes always give the same picture.
  for _ in 0..starts {
    var order = copy children
    rng.shuffle(edit order)
    order.sort_by(child => cluster[child])
    settle(edit order, cluster, bonds)
    if strain(order, child_count, bonds) < strain(best, child_count, bonds) { best = order }
  }

  start_at_best_gap(best, child_count, bonds)
}

// The picture leaves a gap for its labels before the first seat, so this turns the circle until
// that gap parts as few friends as it can.
fn start_at_best_gap(order: [Size], child_count: Size, bonds: [Bond]) -> List<Size> {
  claim is_permutation(result, order)

  var best = copy order
  for start in 1..order.size {
    turned = order[start..] + order[..start]
    if length(turned, child_count, bonds, apart => apart)
        < length(best, child_count, bonds, apart => apart) {
      best = turned
    }
  }

  best
}

// Gives the same number to children who are linked by any chain of bonds.
fn find_clusters(child_count: Size, bonds: [Bond]) -> List<Size> {
  var cluster: List<Size> = List.filled_by(child_count, child => child)
  for bond in bonds {
    (kept, merged) = (cluster[bond.first], cluster[bond.second])
    for edit number in cluster {
      if number == merged { number = kept }
    }
  }

  cluster
}

// Adds up how far apart friends sit, going the shorter way around.
fn strain(order: [Size], child_count: Size, bonds: [Bond]) -> Int {
  length(order, child_count, bonds, apart => min(apart, order.size - apart))
}

// `distance` is given the difference between two friends' seat numbers.
fn length(order: [Size], child_count: Size, bonds: [Bond], distance: fn(Int) -> Int) -> Int {
  var seat_of = List.filled(child_count, 0)
  for seat, child in order { seat_of[child] = seat }

  bonds.sum(bond => bond.strength * distance((seat_of[bond.first] - seat_of[bond.second]).abs()))
}

// The ways to rearrange a run of seats.
type Move = mirror | first_to_end | last_to_front

fn Move.apply(self, edit order: List<Size>, first: Size, last: Size) {
  require first < last < order.size
  claim is_permutation(order, old order)

  match self {
    :mirror => for step in 0..(last - first + 1) / 2 { order.swap(first + step, last - step) }
    :first_to_end => for seat in first..last { order.swap(seat, seat + 1) }
    :last_to_front => for seat in reverse first..last { order.swap(seat, seat + 1) }
  }
}

// Makes moves until none helps. Each stays inside one cluster, so nobody comes between friends whom
// they have no link to.
fn settle(edit order: List<Size>, cluster: [Size], bonds: [Bond]) {
  claim is_permutation(order, old order)

  var least = strain(order, cluster.size, bonds)
  loop {
    before = least
    for first in 0..order.size {
      for last in first + 1..order.size {
        if cluster[order[first]] != cluster[order[last]] { break }
        for move in Move.all {
          var moved = order
          move.apply(edit moved, first, last)
          cost = strain(moved, cluster.size, bonds)
          if cost < least {
            order = moved
            least = cost
          }
        }
      }
    }

    if least == before { return }
  }
}
