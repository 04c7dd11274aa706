// Shapes the outline of a group. It's like a rubber band around the members, except that it goes
// around any other child, who would otherwise seem to belong.
import vectors { vec2 }
import ./contour { Loop }
import ./curves { distance_to_segment }
import ./layout { Layout, Point }

const keep_out = 6.0   // How far an outline stays from the disc of a child outside the group.
const rounding = 16.0  // How gradually it turns aside for one.

// `padding` is the gap between the members' discs and the outline.
pub fn around(plan: Layout, members: [Size], padding: F64) -> List<Loop> {
  hull = convex_hull(members.map(member => plan.center_of(member)))
  reach = plan.disc + padding
  others = plan.centers_except(members)
    .filter(other => distance_to_hull(other, hull) < reach + plan.disc + keep_out + rounding)

  var low = hull[0], high = hull[0]
  for corner in hull {
    low = low.min(corner)
    high = high.max(corner)
  }

  step = plan.disc / 7.0
  slack = vec2(reach + step, reach + step)
  contour.trace_edge(low - slack, high + slack, step, point => {
    outside = distance_to_hull(point, hull) - reach
    var intrusion = -F64.infinity()
    for other in others {
      intrusion = max(intrusion, plan.disc + keep_out - (point - other).length())
    }

    smooth_max(outside, intrusion)
  })
}

// This is never less than the plain maximum, so rounding a corner can only shrink the shape.
fn smooth_max(a: F64, b: F64) -> F64 {
  closeness = max(rounding - (a - b).abs(), 0.0)
  max(a, b) + closeness * closeness / (4.0 * rounding)
}

// Andrew's monotone chain.
fn convex_hull(points: [Point]) -> List<Point> {
  sorted = points.sorted_by(point => (point.x, point.y))
  half_hull(sorted) + half_hull(sorted.reversed())
}

fn half_hull(points: [Point]) -> List<Point> {
  var chain = List<Point>()
  for point in points {
    while chain is [.., a, b] and (b - a).cross(point - a) <= 0.0 { _ = chain.pop() }
    chain.push(point)
  }

  _ = chain.pop()  // The other half begins with this point.
  chain
}

// This is 0 inside the hull.
fn distance_to_hull(point: Point, hull: [Point]) -> F64 {
  var nearest = F64.infinity(), is_inside = true
  for index, from in hull {
    to = hull[(index + 1) % hull.size]
    nearest = min(nearest, distance_to_segment(point, from, to))
    if (to - from).cross(point - from) <= 0.0 { is_inside = false }
  }

  if is_inside { 0.0 } else { nearest }
}
