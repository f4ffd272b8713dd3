// The colors of the shades.
import shading { Rgb, srgb }
import ./bands { Bands, Shade }

// Bands go from pale to dark, so their order survives a gray printer and color blindness. They
// avoid blue, teal and gray, which mean unreachable.
const ramp: List<Rgb> = [srgb(0xfff3b8), srgb(0xfdbb63), srgb(0xec7263), srgb(0xa04a86)]

// With up to this many bands asked for, a band has the same color on every map, so that two maps
// can be compared.
const max_fixed_bands = 10

// The color of each of a map's shades. They're given once each, with the bands in order.
pub fn fills(shades: [Shade], bands: Bands) -> Map<Shade, Rgb> {
  on_map = shades.count(shade => shade is :band(_))
  var colors = Map<Shade, Rgb>(), position = 0
  for shade in shades {
    colors[shade] = match shade {
      :band(index) if bands.count <= max_fixed_bands => band_color(index, bands.count)
      :band(_) => band_color(position, on_map)
      :cut_off => srgb(0xdcdfe2)
      :water => srgb(0xa5d2ea)
      :cliff => srgb(0x666c74)
      :closed => srgb(0x16998a)
    }

    if shade is :band(_) { position += 1 }
  }

  colors
}

// One of `count` colors that are spread evenly along the ramp.
pub fn band_color(position: Int, count: Int) -> Rgb {
  require 0 <= position < count

  along_ramp(if position == 0 { 0 } else { F32(position) / F32(count - 1) })
}

// The line around a shade. All bands share one, which is the contour line.
pub fn line(shade: Shade) -> Rgb {
  match shade {
    :band(_) => srgb(0x4a1c38)
    :water => srgb(0x35749a)
    :cut_off | :cliff | :closed => srgb(0x3a3f46)
  }
}

// As CSS writes it, such as #ff8000.
pub fn hex(color: Rgb) -> Text {
  [red, green, blue, _] = color.opaque().to_packed().le_bytes()
  "#{Int(red).hex(2)}{Int(green).hex(2)}{Int(blue).hex(2)}"
}

// `fraction` goes from 0 for the first band to 1 for the last.
fn along_ramp(fraction: F32) -> Rgb {
  position = fraction * F32(ramp.size - 1)
  stop = position.floor().to_int_clamped(0, ramp.size - 2)
  ramp[stop].mix(ramp[stop + 1], position - F32(stop))
}
