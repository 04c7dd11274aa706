import math { tau }
import ./helpers { Game, class_with }
import ./layout { Seat, polar }
import ./rings { Rings }
import ./svg { encloses }

fn expect_only_members_inside(plan: Layout, members: [Size], padding: F64) {
  loops = around(plan, members, padding)
  for seat in plan.seats {
    expect encloses(loops, seat.center) == members.has(seat.child)
    expect loops.all(points => points.all(point => (point - seat.center).length() > plan.disc))
  }
}

// The members are chosen without regard to the ties, so they're often far apart.
test "an outline takes in its members whole, and no part of anyone else" (
  games: [Game; 14],
  is_member: [Bool; 10],
  is_wide: Bool,
) {
  plan = Layout(class_with(games), [])
  members = plan.seats.map(seat => seat.child).filter(child => is_member[child])
  if members.size >= 3 {
    expect_only_members_inside(plan, members, if is_wide { 14.0 } else { 6.0 })
  }
}

fn placed(centers: [Point]) -> Layout {
  seats = List.filled_by(centers.size, child => Seat {
    child,
    ring: 0,
    start: 0.0,
    end: 0.0,
    center: centers[child],
  })

  Layout { rings: Rings(0), disc: 27.0, inner_orbit: 0.0, seats }
}

test "a child in the middle of a group gets a hole" {
  plan =
    placed([polar(150.0, 0.0), polar(150.0, tau / 3.0), polar(150.0, -tau / 3.0), vec2(0.0, 0.0)])
  expect around(plan, [0, 1, 2], 6.0).size == 2
  expect_only_members_inside(plan, [0, 1, 2], 6.0)
}

test "members in a straight line are outlined" {
  plan = placed([vec2(0.0, 0.0), vec2(80.0, 0.0), vec2(160.0, 0.0), vec2(240.0, 0.0)])
  expect around(plan, [0, 1, 2], 6.0).size == 1
  expect_only_members_inside(plan, [0, 1, 2], 6.0)
}
