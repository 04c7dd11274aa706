// Traces the edge of a shape, by marching squares.
import vectors { vec2 }
import ./layout { Point }

// A closed line. A shape has one around each of its parts, and one around each hole.
pub type Loop = List<Point>

// A side of a grid square, named by the sum of its two corners' columns and rows, so that the
// squares on both sides of it give it the same name.
type Side = (Int, Int)

// The edge crosses a side at `point`, and goes on to the side `next`.
data Crossing { point: Point, next: Side }

// `field` is negative inside the shape, which has to lie strictly between `low` and `high`.
pub fn trace_edge(low: Point, high: Point, step: F64, field: fn(Point) -> F64) -> List<Loop> {
  columns = ((high.x - low.x) / step).ceil().to_int() else panic("a shape is finite")
  rows = ((high.y - low.y) / step).ceil().to_int() else panic("a shape is finite")
  values = List.filled_by(
    columns + 1,
    x => List.filled_by(rows + 1, y => field(low + vec2(F64(x), F64(y)) * step)),
  )

  var crossings = Map<Side, Crossing>()
  for x in 0..columns {
    for y in 0..rows { cross_square(values, x, y, edit crossings) }
  }

  join_up(crossings).map(points => points.map(point => low + point * step))
}

// Walks around one square, and links each side on which the walk enters the shape to the next side
// on which it leaves. The neighboring square walks that side the other way, and so carries on.
fn cross_square(values: [List<F64>], x: Int, y: Int, edit crossings: Map<Side, Crossing>) {
  corners = [(x, y), (x + 1, y), (x + 1, y + 1), (x, y + 1)]
  for start in 0..4 {
    (outer, inner) = (corners[start], corners[(start + 1) % 4])
    (above, below) = (values[outer.0][outer.1], values[inner.0][inner.1])
    if above < 0.0 or below >= 0.0 { continue }

    var end = start + 2
    while values[corners[end % 4].0][corners[end % 4].1] < 0.0 { end += 1 }
    point = vec2(F64(outer.0), F64(outer.1))
      .mix(vec2(F64(inner.0), F64(inner.1)), above / (above - below))
    crossings[side(outer, inner)] = Crossing {
      point,
      next: side(corners[(end - 1) % 4], corners[end % 4]),
    }
  }
}

fn side(a: (Int, Int), b: (Int, Int)) -> Side { (a.0 + b.0, a.1 + b.1) }

fn join_up(take crossings: Map<Side, Crossing>) -> List<Loop> {
  var loops = List<Loop>()
  for start in crossings.keys() {
    var points = List<Point>(), at = start
    while crossings.swap_remove(at) is some(crossing) {
      points.push(crossing.point)
      at = crossing.next
    }

    if not points.is_empty() { loops.push(points) }
  }

  loops
}

test "a ring has an outer edge and an inner one" {
  loops = trace_edge(
    vec2(-40.0, -40.0),
    vec2(40.0, 40.0),
    2.0,
    point => (point.length() - 20.0).abs() - 10.0,
  )
  expect loops.size == 2
  for radius in [10.0, 30.0] {
    expect loops.any(points => points.all(point => (point.length() - radius).abs() < 0.1))
  }
}
