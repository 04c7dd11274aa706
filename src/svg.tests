// Reads an SVG into the shapes that a browser would paint, with their positions on the page. It
// shares no code with the picture, and panics at anything that it doesn't understand, so that
// nothing can be moved or hidden without the tests seeing it.
import scan { Scanner }
import vectors { Vec2, vec2 }

pub type Point = Vec2<F64>

// An element's attributes, with those of the groups around it. Its tooltip is under "title".
pub data Style { values: Map<Text, Text> }

// `layer` is the order of painting, so a higher one covers a lower one.
pub data Circle { center: Point, radius: F64, style: Style, layer: Int }
pub data Label { at: Point, text: Text, style: Style, layer: Int }
pub data Line { strokes: List<List<Point>>, style: Style, layer: Int }
pub data Rect { bounds: Bounds, style: Style, layer: Int }

pub data Page {
  size: Point = vec2(0.0, 0.0),
  circles: List<Circle> = [],
  labels: List<Label> = [],
  lines: List<Line> = [],
  rects: List<Rect> = [],  // These don't include the background.
}

pub fn Style.get(self, name: Str) -> Text { @values.get(name) else "" }
pub fn Style.number(self, name: Str) -> F64 { to_number(@values.get(name) else "0") }
pub fn Circle.holds(self, point: Point) -> Bool { (point - @center).length() < @radius }

// The characters that tests may draw, by their widths in thousandths of the font's size. These were
// measured in a browser, in a font that has Helvetica's widths.
pub const glyphs: List<(Int, Text)> = [
  (191, "'"),
  (222, "ijlł’"),
  (278, " !,./:;Ift"),
  (333, "()-r"),
  (500, "Jcksvxyz"),
  (556, "0123456789?Labdeghnopqué–"),
  (584, "<>"),
  (611, "FTZß"),
  (667, "&ABEKPSVXYÉ"),
  (722, "CDHNRUw"),
  (778, "GOQØ"),
  (833, "Mmщ"),
  (889, "%æ"),
  (944, "Wœ"),
  (1000, "Æ小松"),
  (1010, "Ю"),
  (1015, "@"),
]

fn glyph_width(c: Char) -> Int {
  glyphs.first_where(glyph => glyph.1.contains("{c}"))?.0 else panic("{c} wasn't measured")
}

pub data Bounds { low: Point, high: Point }

// From the tops of the capitals to the tails of the small letters. Bold is about a tenth wider.
pub fn Label.bounds(self) -> Bounds {
  size = @style.number("font-size")
  weight = if @style.get("font-weight") == "bold" { 1.1 } else { 1.0 }
  width = F64(@text.char_list().sum(c => glyph_width(c))) / 1000.0 * size * weight
  left = if @style.get("text-anchor") == "middle" { @at.x - width / 2.0 } else { @at.x }
  Bounds { low: vec2(left, @at.y - 0.75 * size), high: vec2(left + width, @at.y + 0.2 * size) }
}

pub fn Bounds.corners(self) -> List<Point> {
  [@low, vec2(@high.x, @low.y), @high, vec2(@low.x, @high.y)]
}

pub fn Circle.overlaps(self, bounds: Bounds) -> Bool {
  @holds(@center.max(bounds.low).min(bounds.high))
}

pub fn Bounds.holds(self, point: Point) -> Bool {
  @low.x <= point.x <= @high.x and @low.y <= point.y <= @high.y
}

pub fn Bounds.grown(self, by: F64) -> Bounds {
  Bounds { low: @low - vec2(by, by), high: @high + vec2(by, by) }
}

// A piece meets a box unless it's wholly beyond one side, or has all the corners to one side of it.
fn Bounds.meets(self, from: Point, to: Point) -> Bool {
  (low, high) = (from.min(to), from.max(to))
  if high.x < @low.x or low.x > @high.x or high.y < @low.y or low.y > @high.y { return false }
  sides = @corners().map(corner => (to - from).cross(corner - from))
  sides.any(side => side <= 0.0) and sides.any(side => side >= 0.0)
}

fn Line.crosses(self, bounds: Bounds) -> Bool {
  reach = bounds.grown(@style.number("stroke-width") / 2.0)
  for points in @strokes {
    for at in 1..points.size {
      if reach.meets(points[at - 1], points[at]) { return true }
    }
  }

  false
}

// This allows for its rounded corners.
fn Rect.holds(self, point: Point) -> Bool {
  radius = @style.number("rx")
  core = @bounds.grown(-radius)
  (point - point.max(core.low).min(core.high)).length() <= radius
}

fn Style.is_opaque(self) -> Bool { @get("fill").starts_with("#") and @get("fill-opacity") == "" }

// The lines that are painted over a label, or that show between its letters.
pub fn Page.lines_through(self, label: Label) -> List<Line> {
  bounds = label.bounds()
  corners = bounds.corners()
  circles = @circles.filter(each => each.style.is_opaque() and corners.all(at => each.holds(at)))
  rects = @rects.filter(each => each.style.is_opaque() and corners.all(at => each.holds(at)))
  covers = circles.map(circle => circle.layer) + rects.map(rect => rect.layer)
  @lines.filter(line => covers.all(cover => cover < line.layer) and line.crosses(bounds))
}

// The even-odd rule, by which the SVG fills an outline.
pub fn encloses(loops: [List<Point>], point: Point) -> Bool {
  var is_inside = false
  for points in loops {
    for index, a in points {
      b = points[(index + 1) % points.size]
      if (a.y > point.y) != (b.y > point.y)
          and point.x < a.x + (point.y - a.y) / (b.y - a.y) * (b.x - a.x) {
        is_inside = not is_inside
      }
    }
  }

  is_inside
}

pub fn read(source: Str) -> Page {
  var page = Page {}, input = scan.new(source)
  read_element(edit input, vec2(0.0, 0.0), Style { values: Map() }, edit page)
  if input.skip_to_token() is not none { panic("something follows the picture") }
  page
}

const letters = ascii_set_where(c => c is 'a'..='z')
const known_attributes = """
  xmlns width height viewBox class transform x y cx cy r rx d fill fill-opacity fill-rule stroke
  stroke-width stroke-dasharray stroke-linejoin font-family font-size font-weight text-anchor
  """

fn read_element(edit input: Scanner, outer_origin: Point, outer: Style, edit page: Page) {
  skip(edit input, "<")
  tag = input.eat_while(letters)
  own = read_attributes(edit input)
  origin =
    outer_origin + (own.values.get("transform").map(text => to_offset(text)) else vec2(0.0, 0.0))
  var style = outer, text = ""
  for name, value in own.values { style.values[name] = value }

  if not input.eat_token("/>") {
    skip(edit input, ">")
    text = unescape(input.eat_until('<'))
    if input.eat_token("<title>") {
      style.values["title"] = unescape(input.eat_until('<'))
      skip(edit input, "</title>")
    }

    while not input.eat_token("</{tag}>") { read_element(edit input, origin, style, edit page) }
  }

  layer = page.circles.size + page.labels.size + page.lines.size + page.rects.size
  match tag {
    "svg" => {
      page.size = vec2(own.number("width"), own.number("height"))
      expect own.get("viewBox") == "0 0 {own.get("width")} {own.get("height")}"
    }
    "rect" if own.get("width") == "100%" => if layer > 0 {
      panic("the background covers something")
    }
    "rect" => {
      low = origin + vec2(own.number("x"), own.number("y"))
      high = low + vec2(own.number("width"), own.number("height"))
      page.rects.push(Rect { bounds: Bounds { low, high }, style, layer })
    }
    "g" => {}
    "circle" => page.circles.push(Circle {
      center: origin + vec2(own.number("cx"), own.number("cy")),
      radius: own.number("r"),
      style,
      layer,
    })
    "text" => page.labels.push(Label {
      at: origin + vec2(own.number("x"), own.number("y")),
      text,
      style,
      layer,
    })
    "path" => page.lines.push(Line { strokes: to_strokes(own.get("d"), origin), style, layer })
    else => panic("unknown element {tag}")
  }
}

fn read_attributes(edit input: Scanner) -> Style {
  var values = Map<Text, Text>()
  while input.skip_to_token() is some(next) and next is not '>' | '/' {
    name = input.eat_until('=')
    if not known_attributes.words().has(name) or values.has(name) { panic("bad attribute {name}") }
    skip(edit input, "=\"")
    values[name] = unescape(input.eat_until('"'))
    skip(edit input, "\"")
  }

  Style { values }
}

fn skip(edit input: Scanner, token: Str) {
  if not input.eat_token(token) { panic("expected {token} at byte {input.offset()}") }
}

fn unescape(source: Str) -> Text {
  var text = copy source
  for (entity, plain) in [("&lt;", "<"), ("&gt;", ">"), ("&quot;", "\""), ("&#39;", "'")] {
    text = text.replace(entity, plain)
  }

  if text.count("&") != text.count("&amp;") { panic("a bare & in {source}") }
  text.replace("&amp;", "&")
}

fn to_number(text: Str) -> F64 {
  if text.to_float() is some(value) and vectors.is_finite(value) { return value }
  panic("{text} isn't a number")
}

fn to_point(text: Str) -> Point {
  [x, y] =
    text.replace(",", " ").words().map(word => to_number(word)) else panic("{text} isn't a point")
  vec2(x, y)
}

fn to_offset(transform: Str) -> Point {
  to_point(transform.trim_prefix("translate(").trim_suffix(")"))
}

// Follows a path, and turns each curve into short straight pieces.
fn to_strokes(path: Str, origin: Point) -> List<List<Point>> {
  var strokes = List<List<Point>>(), control: Point? = none
  for word in path.words() {
    if word.starts_with("M") {
      strokes.push([origin + to_point(word[1..])])
      continue
    }

    edit points = strokes[strokes.size - 1]
    from = points[points.size - 1]
    if word.starts_with("H") {
      points.push(vec2(origin.x + to_number(word[1..]), from.y))
    } else if word.starts_with("Q") {
      control = origin + to_point(word[1..])
    } else if control.take() is some(bend) {
      to = origin + to_point(word)
      for step in 1..=32 {
        t = F64(step) / 32.0
        points.push(from * ((1.0 - t) * (1.0 - t)) + bend * (2.0 * t * (1.0 - t)) + to * (t * t))
      }
    } else {
      points.push(origin + to_point(word.trim_prefix("L").trim_suffix("Z")))
      if word.ends_with("Z") { points.push(points[0]) }
    }
  }

  strokes
}

test "shapes take their place, style and tooltip from the groups around them" {
  page = read("""
    <svg width="90" height="80" viewBox="0 0 90 80"><g transform="translate(10 20)" fill="red">
    <title>A &amp; B</title><circle cx="1" r="3"/><text y="2" fill="blue">&lt;</text>
    <path d="M0,0 Q8,0 8,8 M1,1 H5 2,2Z"/></g></svg>
    """)
  ([circle], [label], [line]) = (page.circles, page.labels, page.lines) else panic("one of each")
  expect circle.center == vec2(11.0, 20.0) and circle.style.get("title") == "A & B"
  expect circle.style.get("fill") == "red" and label.style.get("fill") == "blue"
  expect label.at == vec2(10.0, 22.0) and label.text == "<"
  expect line.strokes[0][16] == vec2(16.0, 22.0)
  expect line.strokes[1] == [vec2(11.0, 21.0), vec2(15.0, 21.0), vec2(12.0, 22.0), vec2(11.0, 21.0)]
}

test "a line shows through a label unless something opaque hides it there" {
  (cover, is_hidden) = each(
    ("", false),
    (`<rect x="8" y="8" width="20" height="16" rx="3" fill="#fff"/>`, true),
    (`<rect x="8" y="8" width="20" height="16" fill="#fff" fill-opacity="0.9"/>`, false),
    (`<rect x="12" y="8" width="20" height="16" fill="#fff"/>`, false),
    (`<circle cx="15" cy="15" r="15" fill="#fff"/>`, true),
  )
  page = read(
    `<svg width="90" height="80" viewBox="0 0 90 80" font-size="10"><path d="M0,0 L40,40"/>`
      + cover
      + `<text x="10" y="20">78</text><path d="M0,40 L40,20"/></svg>`
  )
  expect page.lines_through(page.labels[0]).size == if is_hidden { 0 } else { 1 }
}
