// Draws an overview as an SVG: a grid with a row for each child and a column for each month.
import markup
import vectors { vec2 }
import unicode/wrapping
import ./frame { border }
import ./lettering { text_width }
import ./overview { History, Overview }
import ./pens { faint_ink, ink, number, paper }
import ./standing { Standing, TieCount }
import ./wording

const header_height = 108.0
const gap = 14.0  // Between the grid and the text on either side of it.
const cell_width = 52.0
const cell_height = 22.0
const column_width = 58.0
const row_height = 28.0
const baseline = 15.5  // From the top of a row.
const remark_width = 460.0
const remark_spacing = 17.0

// Each row is added below the last, and the page grows to hold whatever is put on it.
type Chart {
  most_ties: TieCount,  // The count that has the darkest shade.
  grid_left: F64,
  remarks_left: F64,
  parts: List<Html> = [],
  right: F64,
  bottom: F64,
}

pub fn draw(span: Overview) -> Text {
  counts =
    span.children.flat_map(child => child.records.map(each => each.standing?.tie_count() else 0))
  widest_name = span.children.map(child => text_width(child.name)).max_by(width => width) else 0.0
  grid_left = border + widest_name + gap
  opening = wording.overview_opening(span)
  var chart = Chart {
    most_ties: max(counts.max() else 0, 2),  // The key always has two shades to compare.
    grid_left,
    remarks_left: grid_left + F64(span.months.size - 1) * column_width + cell_width + gap,
    right: frame.heading_right(opening),
    bottom: header_height,
  }

  chart.add_key()
  chart.add_column_headings(span)
  for child in span.watched_first() { chart.add_row(child) }

  frame.around(Html.join(chart.parts), opening, chart.right, chart.bottom)
}

fn Chart.add_key(edit self) {
  samples: List<(Standing?, Text)> = [
    (some(:isolated), "No ties"),
    (some(:tied(1)), "One tie"),
    (some(:tied(@most_ties)), "Darker for more ties"),
    (some(:unknown(:seldom_noted)), "Unknown: too few observations"),
    (none, "Didn't come"),
  ]
  var left = border
  for (standing, meaning) in samples {
    @add_cell(standing, left)
    @add_text(meaning, left + column_width, @bottom + baseline, ink)
    left += column_width + text_width(meaning) + gap
  }

  @bottom += row_height + gap
}

fn Chart.add_column_headings(edit self, span: Overview) {
  for column, month in span.months {
    center = vec2(@column_left(column) + cell_width / 2.0, @bottom + cell_height / 2.0)
    @parts.push(pens.centered(["{month}"], center, faint_ink))
  }

  if not span.to_watch().is_empty() {
    @add_text("To watch", @remarks_left, @bottom + baseline, faint_ink)
  }

  @bottom += cell_height
}

fn Chart.column_left(self, column: Size) -> F64 { @grid_left + F64(column) * column_width }

fn Chart.add_row(edit self, child: History) {
  @add_text(child.name, border, @bottom + baseline, ink)
  for column, record in child.records { @add_cell(record.standing, @column_left(column)) }

  if not child.concerns.is_empty() {
    lines = wrapping.at_spaces(wording.remarks(child), remark_width, word => text_width(word))
    for index, line in lines {
      if index > 0 { @bottom += remark_spacing }
      @add_text(line, @remarks_left, @bottom + baseline, ink)
    }
  }

  @bottom += row_height
}

fn Chart.add_text(edit self, text: Str, x: F64, y: F64, color: Str) {
  @parts.push("""
    <text x="{number(x)}" y="{number(y)}" fill="{color}">{text}</text>

    """)
  @right = max(@right, x + text_width(text))
}

fn Chart.add_cell(edit self, standing: Standing?, left: F64) {
  style = style_of(standing, @most_ties)
  @parts.push("""
    <rect x="{number(left)}" y="{number(@bottom)}" width="{number(cell_width)}" height="{number(cell_height)}" rx="3" fill="{style.fill}" stroke="{style.edge}" stroke-width="{number(style.edge_width)}" stroke-dasharray="{style.dashes}"/><text x="{number(left + cell_width / 2.0)}" y="{number(@bottom + baseline)}" text-anchor="middle" font-weight="{style.weight}" fill="{style.color}">{wording.ties_entry(standing)}</text>

    """)
  @right = max(@right, left + cell_width)
}

data CellStyle {
  fill: Text,
  edge: Text = "none",
  edge_width: F64 = 1.0,
  dashes: Text = "none",
  color: Text = ink,
  weight: Text = "normal",
}

// The edges and the bold type still tell these apart in a gray printout.
fn style_of(standing: Standing?, most_ties: TieCount) -> CellStyle {
  match standing {
    none => CellStyle { fill: paper, edge: "#e4e1d6", color: faint_ink }
    some(:unknown(_)) => CellStyle {
      fill: "#ffffff",
      edge: faint_ink,
      dashes: "3 3",
      color: faint_ink,
    }
    some(:isolated) => CellStyle {
      fill: "#c62828",
      edge: "#5c0f0f",
      edge_width: 2.0,
      color: "#ffffff",
      weight: "bold",
    }
    some(:tied(count)) => CellStyle { fill: shade(count, most_ties) }
  }
}

// Even the darkest green is soft enough for dark text, and doesn't compete with "no ties".
fn shade(count: TieCount, most_ties: TieCount) -> Text {
  channels = [(0xe8, 0x6c), (0xf2, 0xb4), (0xdc, 0x74)].map(
    ((light, dark)) => (light - (light - dark) * count / most_ties).hex(2)
  )
  "#{channels.join("")}"
}
