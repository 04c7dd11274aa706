// The picture's colors and line styles, which the rings and the key beside them share.
import markup
import ./layout { Point }
import ./ties { Change }

pub const paper = "#fcfaf4"
pub const ink = "#2c3530"
pub const faint_ink = "#626b63"

pub fn number(value: F64) -> Text { value.to_fixed(1) }
pub fn coordinates(point: Point) -> Text { "{number(point.x)},{number(point.y)}" }

pub fn tie_line(path: Str, change: Change, width: F64, tooltip: Str) -> Html {
  (color, dashes) = match change {
    :kept | :not_compared => ("#6b7770", "none")
    :new => ("#e2560d", "none")
    :perhaps_new => ("#e2560d", "7 5")
    :faded => panic("a faded tie isn't drawn")
  }

  """
    <path class="tie {change.name}" d="{path}" fill="none" stroke="{color}" stroke-width="{number(width)}" stroke-dasharray="{dashes}"><title>{tooltip}</title></path>

    """
}

// Writes lines of text that are centered on a point.
pub fn centered(lines: [Text], center: Point, color: Str = ink) -> Html {
  top = center.y - F64(lines.size - 1) * layout.line_height / 2.0
  Html.join(List.filled_by(lines.size, row => {
    baseline = top + F64(row) * layout.line_height + 4.5
    line: Html = """
      <text x="{number(center.x)}" y="{number(baseline)}" text-anchor="middle" fill="{color}">{lines[row]}</text>
      """
    line
  }))
}
