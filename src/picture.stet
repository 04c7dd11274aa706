// Draws a month's findings as an SVG.
import markup
import vectors { vec2 }
import ./curves
import ./frame { border }
import ./groups
import ./layout { Layout, Seat, polar }
import ./lettering
import ./outline
import ./panel { Panel }
import ./pens { Outlined, coordinates, group_colors, faint_ink, ink, number, paper }
import ./sociogram { Pair, Sociogram }
import ./wording

const header_height = 112.0
const smallest_radius = 170.0  // With the panel, this leaves room for the header's text.

pub fn draw(findings: Sociogram) -> Text {
  chosen = groups.choose_to_draw(findings.groups, group_colors.size)
  plan = Layout(findings, chosen)
  outlined =
    List.filled_by(chosen.size, at => Outlined { group: chosen[at], color: group_colors[at] })
  side = Panel(findings, outlined)
  radius = max(plan.outer_edge(plan.rings.last), smallest_radius)
  side_left = 2.0 * (border + radius)
  contents: Html = """
    <g transform="translate({number(border + radius)} {number(header_height + radius)})">
    {draw_rings(plan)}{plan.seats.map(seat => draw_wedge(plan, seat))}
    {draw_outlines(findings, plan, outlined)}
    {findings.ties.map(tie => draw_tie(findings, plan, tie))}
    {draw_ring_labels(plan)}
    {plan.seats.map(seat => draw_child(findings, plan, seat, outlined))}</g>
    <g transform="translate({number(side_left)} {number(header_height)})">
    {side.parts}</g>

    """

  (right, bottom) = (side_left + side.width, header_height + max(2.0 * radius, side.height))
  frame.around(contents, wording.month_opening(findings), right, bottom)
}

// From the outermost ring inward.
const ring_colors: [Str; 5] = ["#f3f1e6", "#e9eedc", "#dfe9d1", "#d4e3c6", "#c9ddbb"]

fn ring_color(plan: Layout, ring: Int) -> Str { ring_colors[plan.rings.last - ring] }

fn draw_rings(plan: Layout) -> List<Html> {
  // A lone ring labeled "no ties" would say that of a class about which nothing is known.
  if plan.seats.is_empty() {
    return [pens.centered(["Too few observations to place anyone yet"], vec2(0.0, 0.0), faint_ink)]
  }

  var parts = List<Html>()
  for ring in reverse 0..=plan.rings.last {
    parts.push("""
      <circle r="{number(plan.outer_edge(ring))}" fill="{ring_color(plan, ring)}" stroke="#c3cbb8"/>

      """)
  }

  parts.push("""
    <circle r="{number(plan.outer_edge(-1))}" fill="{paper}" stroke="#c3cbb8"/>

    """)
  parts
}

// Each label is on a patch of its ring's color, which hides the lines and outlines behind it. The
// patch is kept small, so that they can still be followed.
fn draw_ring_labels(plan: Layout) -> List<Html> {
  if plan.seats.is_empty() { return [] }

  List.filled_by(plan.rings.last + 1, ring => {
    (label, center) = (plan.rings.label(ring), vec2(0.0, -plan.orbit(ring)))
    size = vec2(lettering.text_width(label) + 6.0, lettering.line_height + 4.0)
    corner = center - size * 0.5
    part: Html = """
      <rect x="{number(corner.x)}" y="{number(corner.y)}" width="{number(size.x)}" height="{number(size.y)}" rx="4" fill="{ring_color(plan, ring)}"/>{pens.centered([label], center, faint_ink)}

      """
    part
  })
}

fn draw_wedge(plan: Layout, seat: Seat) -> Html {
  (inner, outer) = (plan.outer_edge(-1), plan.outer_edge(plan.rings.last))
  sides = [seat.start, seat.end].map(
    angle => "M{coordinates(polar(inner, angle))} L{coordinates(polar(outer, angle))}"
  )
  """
    <path d="{sides.join(" ")}" stroke="{paper}" stroke-width="1.5"/>

    """
}

fn draw_outlines(findings: Sociogram, plan: Layout, outlined: [Outlined]) -> List<Html> {
  var parts = List<Html>()
  for at, each in outlined {
    // The padding varies, so that outlines around the same child seldom hide each other.
    loops = outline.around(plan, findings.groups[each.group], 6.0 + 4.0 * F64(at % 3))
    path = loops.map(points => "M{points.map(point => coordinates(point)).join(" ")}Z").join(" ")
    parts.push("""
      <path class="group" d="{path}" fill="{each.color}" fill-opacity="0.11" fill-rule="evenodd" stroke="{each.color}" stroke-width="1.8" stroke-linejoin="round"><title>{wording.members(findings, each.group)}</title></path>

      """)
  }

  parts
}

fn draw_tie(findings: Sociogram, plan: Layout, tie: Pair) -> Html {
  others = plan.centers_except([tie.first, tie.second])
  curve =
    curves.route(plan.center_of(tie.first), plan.center_of(tie.second), others, plan.disc + 7.0)
  path = "M{coordinates(curve.from)} Q{coordinates(curve.control)} {coordinates(curve.to)}"
  tooltip =
    "{wording.names(findings, tie)}: {wording.share(tie.tally)} {wording.change(findings, tie)}"
  pens.tie_line(path, tie.change, 1.0 + F64(tie.tally.percent()) / 18.0, tooltip.trim())
}

fn draw_child(findings: Sociogram, plan: Layout, seat: Seat, outlined: [Outlined]) -> Html {
  child = findings.children[seat.child]
  joined = outlined.filter(each => findings.groups[each.group].has(seat.child))
  offsets = layout.badge_offsets(plan.disc, joined.size)
  badges = List.filled_by(joined.size, at => pens.badge(joined[at], seat.center + offsets[at]))

  """
    <g class="child"><title>{child.name}: {wording.sightings(child)}</title><circle cx="{number(seat.center.x)}" cy="{number(seat.center.y)}" r="{number(plan.disc)}" fill="#ffffff" stroke="{ink}" stroke-width="1.2"/>{pens.centered(layout.name_lines(child.name), seat.center)}{badges}</g>

    """
}
