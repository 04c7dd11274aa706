// Places the children on the rings, each in a wedge of their own. Lengths are in pixels from the
// center, and angles are in radians, clockwise from the top.
import math { tau }
import vectors { Vec2, vec2 }
import unicode/wrapping
import ./lettering { line_height, text_width }
import ./rings { Rings }
import ./seating { Bond }
import ./sociogram { Sociogram }

pub type Point = Vec2<F64>

pub const margin = 15.0  // The room that is kept around each disc, for outlines and ties.
pub const badge_radius = 8.5

const badge_spacing = 18.0
const smallest_disc = 27.0

pub data Seat { child: Size, ring: Int, start: F64, end: F64, center: Point }

pub data Layout {
  rings: Rings,
  disc: F64,  // The radius of every child's disc. They're alike, so that size implies nothing.
  inner_orbit: F64,  // How far from the center the children on ring 0 are.
  seats: List<Seat>,  // An unknown child has no seat, since every ring says something.
}

pub fn polar(radius: F64, angle: F64) -> Point { vec2(radius * angle.sin(), -radius * angle.cos()) }

pub fn name_lines(name: Str) -> List<Text> {
  wrapping.at_spaces(name, 2.0 * smallest_disc, word => text_width(word))
}

// Where a child's badges go, from the middle of their disc. They spread along its rim from the top.
pub fn badge_offsets(disc: F64, count: Size) -> List<Point> {
  rim = disc - 3.0
  List.filled_by(count, at => polar(rim, (F64(at) - F64(count - 1) / 2.0) * badge_spacing / rim))
}

// Whether a name is inside a disc of this radius, and clear of the badges on it.
fn fits(disc: F64, name: Str, badge_count: Size) -> Bool {
  lines = name_lines(name)
  lines.all(line => {
    corner = vec2(text_width(line), F64(lines.size) * line_height) * 0.5
    corner.length() + 2.0 <= disc and badge_offsets(disc, badge_count).all(badge => {
      (badge.abs() - corner).max(Vec2.zero()).length() >= badge_radius + 1.0
    })
  })
}

// The smallest radius that suits all of these children.
fn disc_to_fit(findings: Sociogram, children: [Size], outlined: [Size]) -> F64 {
  var disc = smallest_disc
  while not children.all(child => {
    badge_count = outlined.count(group => findings.groups[group].has(child))
    fits(disc, findings.children[child].name, badge_count)
  }) {
    disc += 1.0
  }

  disc
}

pub fn Layout.ring_width(self) -> F64 { 2.0 * @disc + margin }
pub fn Layout.orbit(self, ring: Int) -> F64 { @inner_orbit + F64(ring) * @ring_width() }
pub fn Layout.outer_edge(self, ring: Int) -> F64 { @orbit(ring) + @ring_width() / 2.0 }

pub fn Layout.center_of(self, child: Size) -> Point {
  seat = @seats.first_where(each => each.child == child) else panic("a child with a tie has a seat")
  seat.center
}

pub fn Layout.centers_except(self, children: [Size]) -> List<Point> {
  @seats.filter(seat => not children.has(seat.child)).map(seat => seat.center)
}

// The narrowest wedge that holds a disc and its margin on this ring.
fn Layout.wedge_needed(self, ring: Int) -> F64 { 2.0 * ((@disc + margin) / @orbit(ring)).asin() }

// The rings' labels get a wedge at the top, like a child on ring 0.
fn Layout.spare_angle(self, occupied: [Int]) -> F64 {
  tau - @wedge_needed(0) - occupied.sum(ring => @wedge_needed(ring))
}

fn seating_order(findings: Sociogram) -> List<Size> {
  claim every index, child in findings.children {
    result.count_of(index) == if child.standing is :unknown(_) { 0 } else { 1 }
  }

  everyone: List<Size> = List.filled_by(findings.children.size, child => child)
  known = everyone.filter(child => findings.children[child].standing is not :unknown(_))
  bonds = findings.ties.map(tie => Bond {
    first: tie.first,
    second: tie.second,
    strength: tie.tally.percent(),
  })

  seating.arrange(findings.children.size, known, bonds)
}

// `outlined` has the positions of the groups whose members get a badge.
pub fn Layout.new(findings: Sociogram, outlined: [Size]) -> Layout {
  claim result.seats.map(seat => seat.child) == seating_order(findings)
  claim every seat in result.seats {
    match findings.children[seat.child].standing {
      :tied(count) => seat.ring == result.rings.ring_for(count)
      else => seat.ring == result.rings.last
    }
  }

  // Whatever `ring_for` does, every seat is on a ring that's drawn, a child with more ties is no
  // farther out, and the ring that says "no ties" has only the isolated children.
  claim every seat in result.seats {
    0 <= seat.ring <= result.rings.last
      and (seat.ring == result.rings.last) == (findings.children[seat.child].standing == :isolated)
  }

  claim every a in result.seats {
    every b in result.seats {
      if findings.children[a.child].standing is :tied(more)
          and findings.children[b.child].standing is :tied(fewer)
          and more >= fewer {
        a.ring <= b.ring
      }
    }
  }

  order = seating_order(findings)
  tie_counts = order.map(child => findings.children[child].standing.tie_count())
  rings = Rings(tie_counts.max() else 0)
  occupied = tie_counts.map(count => rings.ring_for(count))
  disc = disc_to_fit(findings, order, outlined)

  // The rings widen until there's room for everyone, so that no two discs can overlap.
  var layout = Layout { rings, disc, inner_orbit: 2.5 * disc, seats: [] }
  while layout.spare_angle(occupied) < 0.0 { layout.inner_orbit += 2.0 }

  extra = layout.spare_angle(occupied) / F64(order.size + 1)
  var start = (layout.wedge_needed(0) + extra) / 2.0
  for position, child in order {
    ring = occupied[position]
    end = start + layout.wedge_needed(ring) + extra
    center = polar(layout.orbit(ring), (start + end) / 2.0)
    layout.seats.push(Seat { child, ring, start, end, center })
    start = end
  }

  layout
}
