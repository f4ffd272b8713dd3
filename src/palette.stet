// The colors of the shades.
import shading { Rgb, srgb }
import ./bands { Bands, Shade }

// Bands go from pale to dark, so their order survives a gray printer and color blindness. They
// avoid blue and gray, which mean unreachable.
const ramp: List<Rgb> = [srgb(0xfff3b8), srgb(0xfdbb63), srgb(0xec7263), srgb(0xa04a86)]

pub fn fill(shade: Shade, bands: Bands) -> Rgb {
  match shade {
    :band(index) => along_ramp(if index == 0 { 0 } else { F32(index) / F32(bands.count - 1) })
    :cut_off => srgb(0xdcdfe2)
    :water => srgb(0xa5d2ea)
    :cliff => srgb(0x666c74)
  }
}

// The line around a shade. All bands share one, which is the contour line.
pub fn line(shade: Shade) -> Rgb {
  match shade {
    :band(_) => srgb(0x4a1c38)
    :water => srgb(0x35749a)
    :cut_off | :cliff => srgb(0x3a3f46)
  }
}

// As CSS writes it, such as #ff8000.
pub fn hex(color: Rgb) -> Text {
  [red, green, blue, _] = color.opaque().to_packed().le_bytes()
  "#{Int(red).hex(2)}{Int(green).hex(2)}{Int(blue).hex(2)}"
}

// `fraction` goes from 0 for the first band to 1 for the last.
fn along_ramp(fraction: F32) -> Rgb {
  position = fraction * F32(ramp.size - 1)
  stop = position.floor().to_int_clamped(0, ramp.size - 2)
  ramp[stop].mix(ramp[stop + 1], position - F32(stop))
}
