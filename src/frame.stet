// The page that a month's picture and the chart are both drawn on, with its heading.
import markup
import ./lettering { font_size, text_width }
import ./pens { faint_ink, ink, number, paper }
import ./wording { Opening }

pub const border = 32.0

const title_size = 2.0 * font_size
const title_baseline = 48.0
const detail_baselines = [72.0, 90.0]

// Returns the whole SVG. `right` and `bottom` are how far the contents reach, without the border.
pub fn around(contents: Html, opening: Opening, right: F64, bottom: F64) -> Text {
  (width, height) = (number(right + border), number(bottom + border))
  svg: Html = """
    <svg xmlns="http://www.w3.org/2000/svg" width="{width}" height="{height}" viewBox="0 0 {width} {height}" font-family="Helvetica, Arial, sans-serif" font-size="{font_size}">
    <title>{opening.title}</title>
    <rect width="100%" height="100%" fill="{paper}"/>
    <text x="{number(border)}" y="{title_baseline}" font-size="{title_size}" font-weight="bold" fill="{ink}">{opening.title}</text>
    <text x="{number(border)}" y="{number(detail_baselines[0])}" fill="{faint_ink}">{opening.details[0]}</text>
    <text x="{number(border)}" y="{number(detail_baselines[1])}" fill="{faint_ink}">{opening.details[1]}</text>
    {contents}</svg>

    """
  svg.xml()
}

// How far the heading reaches from the left edge of the page.
pub fn heading_right(opening: Opening) -> F64 {
  title_width = 2.2 * text_width(opening.title)  // It's twice the size, and bold is a tenth wider.
  border + max(title_width, max(text_width(opening.details[0]), text_width(opening.details[1])))
}
