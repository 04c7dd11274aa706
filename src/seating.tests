fn bond(first: Size, second: Size, strength: Int = 50) -> Bond { Bond { first, second, strength } }

fn everyone(count: Size) -> List<Size> { List.filled_by(count, child => child) }

fn are_neighbors(order: [Size], a: Size, b: Size) -> Bool {
  everyone(order.size).any(seat => {
    pair = (order[seat], order[(seat + 1) % order.size])
    pair == (a, b) or pair == (b, a)
  })
}

test "a chain of friends is seated in order, however they're numbered" {
  var chain = everyone(12), rng = random.new(u64(each(0..20)))
  rng.shuffle(edit chain)
  bonds = List.filled_by(11, link => bond(chain[link], chain[link + 1]))
  order = arrange(12, everyone(12), bonds)
  expect order == chain or order == chain.reversed()
}

test "a child with many friends sits between the two closest" {
  bonds = [bond(0, 1, 30), bond(0, 2, 90), bond(0, 3, 30), bond(0, 4, 80), bond(0, 5, 30)]
  order = arrange(6, everyone(6), bonds)
  expect are_neighbors(order, 0, 2) and are_neighbors(order, 0, 4)
}

type Team = red | green | blue

test "friends who keep to themselves get one unbroken run of seats" (teams: [Team; 9]) {
  var bonds = List<Bond>()
  for b in 0..9 {
    for a in 0..b {
      if teams[a] == teams[b] { bonds.push(bond(a, b)) }
    }
  }

  var runs = arrange(9, everyone(9), bonds).map(child => teams[child])
  runs.dedup()
  expect runs.size == Set.of(teams).size
}

expect arrange(3, [], []).is_empty()
expect arrange(3, [2], []) == [2]
