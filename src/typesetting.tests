// How a viewer lays out a line of text, for tests of what's drawn.

// Widths in thousandths of the font's size. They were measured in Chromium, in bold Liberation
// Sans, which has Arial's widths. The last row has Japanese characters, which are square.
const widths: List<(Int, Text)> = [
  (278, " ',./I\\ijl|"),
  (389, "!()-:;[]`ft*r\{}"),
  (556, "\"z#$0123456789J_aceksvxy–éа"),
  (611, "+<=>^~?FLTZbdghnopquо"),
  (667, "EPSVXYÉم"),
  (722, "&ABCDHKNRUжאש"),
  (802, "GOQwмΩ"),
  (889, "M%mшщωюæ"),
  (975, "W@Ж"),
  (1031, "Œ—…ШЮ\u{fffd}"),
  (1248, "🚚"),
  (1000, "山田農場"),
]

pub fn measured_characters() -> List<Char> { widths.flat_map(row => row.1.char_list()) }

// In pixels, rounded up a little.
pub fn width(text: Str, font_size: F64) -> F64 {
  var total = 0
  for character in text.chars {
    total += widths.first_where(row => row.1.contains("{character}"))?.0
      else panic("this character hasn't been measured")
  }

  F64(total) / 1000 * font_size
}

// Chromium makes these 224.6 and 53.5 pixels wide.
expect 224 < width("WOODHAM COMMON WAREHOUSE", 13) < 240
expect 53 < width("Mill Yard", 13) < 60
