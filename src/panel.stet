// Draws the column beside the rings, which has the unknown children, the groups and the key.
import markup
import vectors { vec2 }
import unicode/wrapping
import ./lettering
import ./pens { Outlined, faint_ink, ink, number }
import ./sociogram { Sociogram }
import ./ties { Change }
import ./wording

// Each entry is added below the last. The origin is the top left corner.
pub type Panel {
  pub readonly parts: List<Html> = [],
  pub readonly width: F64 = 0.0,
  pub readonly height: F64 = 0.0,
}

const symbol_width = 42.0
const wrap_width = 270.0
const row_height = 17.0

pub fn Panel.new(findings: Sociogram, outlined: [Outlined]) -> Panel {
  var panel = Panel {}
  panel.add_unknown_children(findings)
  panel.add_groups(findings, outlined)
  panel.add_key(findings)
  panel
}

fn Panel.add_heading(edit self, heading: Str) {
  @height += if @parts.is_empty() { 14.0 } else { 34.0 }
  @parts.push("""
    <text y="{number(@height)}" font-size="15" font-weight="bold" fill="{ink}">{heading}</text>

    """)
  @width = max(@width, symbol_width + wrap_width)
  @height += 10.0
}

// `symbol` is drawn around the origin.
fn Panel.add_entry(edit self, symbol: Html, text: Str, detail: Str = "") {
  @parts.push("""
    <g transform="translate(16 {number(@height + 12.0)})">{symbol}</g>
    """)
  @add_text(text, ink)
  @add_text(detail, faint_ink)
  @height += 10.0
}

fn Panel.add_text(edit self, text: Str, color: Str) {
  if text.is_empty() { return }
  for line in wrapping.at_spaces(text, wrap_width, word => lettering.text_width(word)) {
    @height += row_height
    @width = max(@width, symbol_width + lettering.text_width(line))
    @parts.push("""
      <text x="{number(symbol_width)}" y="{number(@height)}" fill="{color}">{line}</text>

      """)
  }
}

fn Panel.add_unknown_children(edit self, findings: Sociogram) {
  if not findings.children.any(child => child.standing is :unknown(_)) { return }

  symbol: Html = """
    <circle class="unknown" r="12" fill="#ffffff" stroke="{faint_ink}" stroke-dasharray="3 3"/><text y="4.5" text-anchor="middle" fill="{faint_ink}">?</text>
    """
  @add_heading("Unknown: too few observations")
  for child in findings.children {
    if child.standing is :unknown(doubt) {
      @add_entry(symbol, child.name, wording.why_unknown(child, doubt))
    }
  }
}

fn Panel.add_groups(edit self, findings: Sociogram, outlined: [Outlined]) {
  if outlined.is_empty() { return }

  @add_heading("Groups in which every pair is a tie")
  for each in outlined {
    @add_entry(pens.badge(each, vec2(0.0, 0.0)), wording.members(findings, each.group))
  }

  left_out = findings.groups.size - outlined.size
  if left_out > 0 {
    @add_entry("", "", "The report has {left_out.with_noun("more group", "more groups")}.")
  }
}

fn Panel.add_key(edit self, findings: Sociogram) {
  previous = wording.previous_month_name(findings)
  @add_heading("Ties")
  if findings.previous_observation_count == 0 {
    @add_line(:not_compared, "Plays together")
  } else {
    @add_line(:kept, "Also a tie in {previous}")
    @add_line(:new, "New since {previous}")
    @add_line(:perhaps_new, "Perhaps new", "too few observations in {previous}")
  }

  @add_entry(
    "",
    "",
    "A thicker line is a larger share of the pair's chances. Children nearer the center have more ties.",
  )
}

fn Panel.add_line(edit self, change: Change, text: Str, detail: Str = "") {
  @add_entry(pens.tie_line("M-15,0 H16", change, 3.0, text), text, detail)
}
