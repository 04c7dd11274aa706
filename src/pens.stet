// The colors and centered text that a month's picture and the chart share, and the lines and badges
// that the picture's rings share with the key beside them.
import markup
import ./layout { Point }
import ./lettering
import ./ties { Change }

pub const paper = "#fcfaf4"
pub const ink = "#2c3530"
pub const faint_ink = "#626b63"

// More outlines than this can't be told apart. Orange is left for new ties.
pub const group_colors: [Str; 8] = [
  "#1f6fb5", "#a23b9c", "#0b8573", "#c2334d", "#5b4bc4", "#8f6d00", "#3f7d1c", "#7a4a32",
]

// A group that's drawn, by its position in the sociogram's `groups`.
pub data Outlined { group: Size, color: Text }

pub fn number(value: F64) -> Text { value.to_fixed(1) }
pub fn coordinates(point: Point) -> Text { "{number(point.x)},{number(point.y)}" }

pub fn tie_line(path: Str, change: Change, width: F64, tooltip: Str) -> Html {
  (color, dashes) = match change {
    :kept | :not_compared => ("#6b7770", "none")
    :new => ("#e2560d", "none")
    :perhaps_new => ("#e2560d", "7 5")
    :faded => panic("a faded tie isn't drawn")
  }

  """
    <path class="tie {change.name}" d="{path}" fill="none" stroke="{color}" stroke-width="{number(width)}" stroke-dasharray="{dashes}"><title>{tooltip}</title></path>

    """
}

// Shows the group's number in the report, which still tells groups apart in a gray printout.
pub fn badge(outlined: Outlined, center: Point) -> Html {
  label = "{outlined.group + 1}"
  font_size = if label.size <= 2 { 10.0 } else { 24.0 / F64(label.size) }
  """
    <g transform="translate({coordinates(center)})"><circle r="{layout.badge_radius}" fill="{outlined.color}" stroke="#ffffff"/><text y="{number(0.35 * font_size)}" font-size="{number(font_size)}" font-weight="bold" text-anchor="middle" fill="#ffffff">{label}</text></g>
    """
}

// Writes lines of text that are centered on a point.
pub fn centered(lines: [Text], center: Point, color: Str = ink) -> Html {
  top = center.y - F64(lines.size - 1) * lettering.line_height / 2.0
  Html.join(List.filled_by(lines.size, row => {
    baseline = top + F64(row) * lettering.line_height + 4.5
    line: Html = """
      <text x="{number(center.x)}" y="{number(baseline)}" text-anchor="middle" fill="{color}">{lines[row]}</text>
      """
    line
  }))
}
