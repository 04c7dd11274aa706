// Bends a tie around the children in its way. A straight line that passed behind a child would look
// like two ties to that child.
import ./layout { Point }

// A quadratic Bézier curve.
pub data Curve { from: Point, control: Point, to: Point }

const bend_steps = 12  // How many bends are tried to each side.
const pieces = 16      // A curve is measured as this many straight lines.

pub fn distance_to_segment(point: Point, from: Point, to: Point) -> F64 {
  along = to - from
  fraction = ((point - from).dot(along) / along.length_squared()).clamp(0.0, 1.0)
  (point - from.mix(to, fraction)).length()
}

fn Curve.at(self, fraction: F64) -> Point {
  @from.mix(@control, fraction).mix(@control.mix(@to, fraction), fraction)
}

fn Curve.clearance(self, obstacles: [Point]) -> F64 {
  var nearest = F64.infinity()
  for piece in 0..pieces {
    (from, to) = (@at(F64(piece) / F64(pieces)), @at(F64(piece + 1) / F64(pieces)))
    for obstacle in obstacles {
      nearest = min(nearest, distance_to_segment(obstacle, from, to))
    }
  }

  nearest
}

// Returns the straightest curve that stays `room` away from every obstacle, or else the one that
// comes nearest to that. It tries the side toward the center first, where there's more space.
pub fn route(from: Point, to: Point, obstacles: [Point], room: F64) -> Curve {
  middle = from.mix(to, 0.5)
  sideways = (to - from).perpendicular() * (0.8 / F64(bend_steps))
  inward = if sideways.dot(middle) < 0.0 { sideways } else { -sideways }

  var best = Curve { from, control: middle, to }
  var best_clearance = best.clearance(obstacles)
  for step in 1..=bend_steps {
    for bend in [F64(step), -F64(step)] {
      if best_clearance >= room { return best }
      curve = Curve { from, control: middle + inward * bend, to }
      clearance = curve.clearance(obstacles)
      if clearance > best_clearance {
        best = curve
        best_clearance = clearance
      }
    }
  }

  best
}
