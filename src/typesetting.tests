// How a viewer lays out a line of text, for tests of what's drawn.

// Widths in thousandths of the font's size. They were measured in Chromium, in bold Liberation
// Sans, which has Arial's widths. The last row has Japanese characters, which are square.
const widths: List<(Int, Text)> = [
  (278, " ',./I\\ijl|"),
  (389, "!()-:;[]`ft*r\{}"),
  (556, "\"z#$0123456789J_aceksvxy–éа"),
  (611, "+<=>^~?FLTZbdghnopquо"),
  (667, "EPSVXYÉم"),
  (722, "&ABCDHKNRUжאש"),
  (802, "GOQwмΩ"),
  (889, "M%mшщωюæ"),
  (975, "W@Ж"),
  (1031, "Œ—…ШЮ\u{fffd}"),
  (1248, "🚚"),
  (1000, "山田農場"),
]

pub fn measured_characters() -> List<Char> { widths.flat_map(row => row.1.char_list()) }

// In pixels, rounded up a little.
pub fn width(text: Str, font_size: F64) -> F64 {
  var total = 0
  for character in text.chars {
    total += widths.first_where(row => row.1.contains("{character}"))?.0
      else panic("this character hasn't been measured")
  }

  F64(total) / 1000 * font_size
}

// Chromium makes these 224.6 and 53.5 pixels wide.
expect 224 < width("WOODHAM COMMON WAREHOUSE", 13) < 240
expect 53 < width("Mill Yard", 13) < 60

// Whether what follows this text is shown in order and to the right of it. By Unicode's rules, it
// isn't if the last letter runs from right to left, or if a code has forced a direction.
pub fn ends_left_to_right(text: Str) -> Bool {
  var is_left_to_right = true
  for character in text.chars {
    match Int(character) {
      0x202a..=0x202e | 0x2066..=0x2069 => return false
      0x590..=0x8ff | 0x200f | 0xfb1d..=0xfdff | 0xfe70..=0xfefc => is_left_to_right = false
      0x41..=0x5a | 0x61..=0x7a | 0x200e => is_left_to_right = true
      else => {}
    }
  }

  is_left_to_right
}

expect ends_left_to_right(each("", "Farm 7", "אש Farm", "אש\u{200e} 7"))
expect not ends_left_to_right(each("אש", "Farm אש 7", "\u{202e}Farm"))
