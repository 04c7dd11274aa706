// How much room text takes, in pixels, in the picture and the chart.
import unicode

pub const font_size = 13.0
pub const line_height = 14.0

// SVG can't measure text, so this is the most that it should take in Helvetica or Arial.
pub fn text_width(text: Str) -> F64 {
  unicode.nfd(text).char_list().sum(c => letter_width(c)) * font_size
}

// As a share of the font's size. An accent has no columns, and an emoji or a Chinese character two.
fn letter_width(c: Char) -> F64 {
  match c {
    ' ' | ',' | '.' | '\'' | 'f' | 'i' | 'j' | 'l' | 't' | 'I' => 0.28
    '-' | 'r' => 0.34
    'm' | 'M' => 0.84
    'W' => 0.95
    'w' | 'A'..='Z' => 0.78
    'a'..='z' | '0'..='9' => 0.56
    else => match unicode.char_width(c) {
      0 => 0.0
      1 => 1.02
      else => 1.3
    }
  }
}
