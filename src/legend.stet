// The key to the picture's colors.
import markup
import ./bands { Bands, Shade }
import ./palette

// Lengths are in pixels. The viewer chooses the font, so a character's width is a generous guess.
const row_height = 26
const swatch_size = 18
const label_indent = 24
const character_width = 8
const gap = 18

pub data Legend { markup: Html, height: Int }

// Lists the shades in order, in as many rows of this width as they need. The unreachable ones
// begin a new row.
pub fn draw(shades: [Shade], bands: Bands, width: Int) -> Legend {
  fills = palette.fills(shades, bands)
  var entries = List<Html>(), x = 0, y = 0
  for at, shade in shades {
    words = label(shade, bands)
    entry_width = label_indent + words.char_count() * character_width
    ends_bands = at > 0 and shades[at - 1] is :band(_) and shade is not :band(_)
    if ends_bands or (x > 0 and x + entry_width > width) {
      x = 0
      y += row_height
    }

    fill = palette.hex(fills[shade])
    line = palette.hex(palette.line(shade))
    entries.push("""
      <rect x="{x}" y="{y}" width="{swatch_size}" height="{swatch_size}" rx="3" fill="{fill}" stroke="{line}"/>
      <text x="{x + label_indent}" y="{y + swatch_size - 4}">{words}</text>

      """)
    x += entry_width + gap
  }

  Legend { markup: "{entries}", height: y + row_height }
}

fn label(shade: Shade, bands: Bands) -> Text {
  match shade {
    :band(index) => bands.label(index)
    :cut_off => "Unreachable: cut off"
    :water => "Unreachable: water"
    :cliff => "Unreachable: cliff"
    :closed => "Unreachable: closed"
  }
}
