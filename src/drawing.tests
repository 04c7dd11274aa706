// What the staff see in the picture. Things belong together here because of where they're drawn: a
// child is the name inside a disc, and a ring means what is written on it.
import math { tau }
import ./svg { Circle, Label, Line, Page, Point, encloses }

pub data Disc { name: Text, circle: Circle }

// A band between two circles around the center.
pub data Ring { label: Text, inner: F64, outer: F64 }

// An entry in the column beside the rings, with its dark text and the faint text below that.
pub data Entry { text: Text, detail: Text }

pub data Drawing { page: Page, center: Point, rings: List<Ring>, discs: List<Disc> }

const faint = "#626b63"

pub fn Drawing.new(source: Str) -> Drawing {
  page = svg.read(source)
  edges = page.circles.filter(circle => circle.style.get("stroke") == "#c3cbb8")
  center = edges.first()?.center else page.size * 0.5
  expect edges.all(edge => edge.center == center)

  // They're filled, so one that came after a smaller one would hide it.
  expect edges.map(edge => -edge.radius).is_sorted()

  discs = page.circles
    .filter(
      circle => circle.style.get("class") == "child" and circle.style.get("fill") == "#ffffff"
    )
    .map(circle => Disc { name: name_in(page, circle), circle })
  rings = List.filled_by(max(edges.size - 1, 0), at => {
    (outer, inner) = (edges[at], edges[at + 1])
    labels = page.labels.filter(label => {
      label.style.get("class") != "child"
        and label.layer > outer.layer
        and outer.holds(label.at)
        and not inner.holds(label.at)
    })

    Ring { label: text_of(labels), inner: inner.radius, outer: outer.radius }
  })

  Drawing { page, center, rings, discs }
}

fn text_of(labels: [Label]) -> Text {
  labels.sorted_by(label => label.at.y).map(label => label.text).join(" ")
}

// The white text on a disc is its badges.
fn name_in(page: Page, disc: Circle) -> Text {
  text_of(
    page.labels.filter(
      label => disc.holds(label.at)
        and label.layer > disc.layer
        and label.style.get("fill") != "#ffffff"
    )
  )
}

// All that can be read on the page or in a shape's tooltip, with a line for each piece of text.
pub fn Drawing.words(self) -> Text {
  styles = @page.circles.map(circle => circle.style) + @page.lines.map(line => line.style)
  (@page.labels.map(label => label.text) + styles.map(style => style.get("title"))).join("\n")
}

pub fn Drawing.distance(self, disc: Disc) -> F64 { (disc.circle.center - @center).length() }

// Returns none unless the whole disc is on one ring.
pub fn Drawing.ring_under(self, disc: Disc) -> Ring? {
  (distance, radius) = (@distance(disc), disc.circle.radius)
  @rings.first_where(ring => ring.inner < distance - radius and distance + radius < ring.outer)
}

// The text to the right of a symbol in the column, down to the next symbol or heading.
pub fn Drawing.entry_beside(self, symbol: Point) -> Entry {
  starts = @page.circles.map(circle => circle.center)
    + @page.lines.map(line => line.strokes[0][0])
    + @page.labels.map(label => label.at)
  end = starts
      .filter(start => (start.x - symbol.x).abs() < 20.0 and start.y > symbol.y + 10.0)
      .map(start => start.y)
      .min_by(y => y)
    else @page.size.y
  labels =
    @page.labels.filter(label => label.at.x > symbol.x + 20.0 and symbol.y < label.at.y < end)
  Entry {
    text: text_of(labels.filter(label => label.style.get("fill") != faint)),
    detail: text_of(labels.filter(label => label.style.get("fill") == faint)),
  }
}

// The nearest heading above a symbol in the column.
pub fn Drawing.heading_over(self, symbol: Point) -> Text {
  headings = @page.labels.filter(label => {
    label.style.get("font-size") == "15"
      and (label.at.x - symbol.x).abs() < 20.0
      and label.at.y < symbol.y
  })

  headings.max_by(label => label.at.y)?.text else ""
}

pub fn Drawing.name_at(self, point: Point) -> Text {
  @discs.first_where(disc => disc.circle.holds(point))?.name else "nobody"
}

// The lines between children have counts in their tooltips, and the samples in the key don't.
fn is_sample(line: Line) -> Bool { not line.style.get("title").contains(":") }
fn is_tie(line: Line) -> Bool { line.style.get("class").starts_with("tie") }

pub fn Drawing.ties(self) -> List<Line> {
  @page.lines.filter(line => is_tie(line) and not is_sample(line))
}

pub fn Drawing.key(self) -> List<Line> {
  @page.lines.filter(line => is_tie(line) and is_sample(line))
}

pub fn Drawing.children_joined_by(self, line: Line) -> List<Text> {
  [points] = line.strokes else panic("a tie is one unbroken line")
  [@name_at(points[0]), @name_at(points[points.size - 1])].sorted()
}

// What the key says of each of its samples that looks like this line.
pub fn Drawing.meanings_of(self, line: Line) -> List<Text> {
  @key()
    .filter(sample => {
      ["stroke", "stroke-dasharray"].all(name => sample.style.get(name) == line.style.get(name))
    })
    .map(sample => @entry_beside(sample.strokes[0][0].mix(sample.strokes[0][1], 0.5)).text)
}

pub fn Drawing.outlines(self) -> List<Line> {
  @page.lines.filter(line => line.style.get("class") == "group")
}

// An outline mustn't cut through a disc, so each child is either inside it or outside.
pub fn Drawing.children_inside(self, outline: Line) -> List<Text> {
  expect outline.style.get("fill-rule") == "evenodd"
  expect outline.strokes.all(points => points[0] == points[points.size - 1])
  for disc in @discs {
    expect not outline.strokes.any(points => points.any(point => disc.circle.holds(point)))
  }

  @discs
    .filter(disc => encloses(outline.strokes, disc.circle.center))
    .map(disc => disc.name)
    .sorted()
}

// A group's number on a dot of its color.
pub data Badge { number: Int, color: Text, center: Point }

pub fn Drawing.badges(self) -> List<Badge> {
  @page.circles.filter(circle => circle.style.get("stroke") == "#ffffff").map(dot => {
    written = text_of(@page.labels.filter(label => {
      label.style.get("fill") == "#ffffff" and dot.holds(label.at) and label.layer > dot.layer
    }))

    number = written.to_int() else panic("a badge says {written}")
    Badge { number, color: dot.style.get("fill"), center: dot.center }
  })
}

// Clockwise from the top, in radians.
pub fn Drawing.angle(self, point: Point) -> F64 {
  (point.x - @center.x).atan2(@center.y - point.y).floor_mod(tau)
}

// Who is in each wedge, going clockwise. A wedge is drawn as its two sides.
pub fn Drawing.wedges(self) -> List<Text> {
  sides = @page.lines
    .filter(line => line.style.get("class") == "")
    .map(line => line.strokes.map(points => @angle(points[1])))
  sides.sorted_by(angles => angles[0]).map(angles => {
    inside = @discs.filter(disc => angles[0] < @angle(disc.circle.center) < angles[1])
    inside.map(disc => disc.name).join(" and ")
  })
}
