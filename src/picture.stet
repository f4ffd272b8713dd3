// Draws the map as an SVG file.
import markup
import shading { Rgb }
import ./bands { Bands, Shade }
import ./closures { Closures }
import ./contour
import ./layout { Layout }
import ./legend
import ./outline
import ./overlay
import ./palette
import ./places { Places }
import ./terrain { Terrain }
import ./travel { Arrival }

// Lengths are in pixels.
const margin = 24
const title_height = 36
const min_content_width = 640
const usual_map_size = 1000
const contour_width = 1.25

// With closures, `terrain` and `arrivals` are today's, and `places` still has the shut depots.
pub fn svg(
  terrain: Terrain,
  places: Places,
  arrivals: [Arrival?],
  bands: Bands,
  closures: Closures = Closures {},
) -> Text {
  cell_size = cell_size_for(terrain)
  rings = outline.trace(bands.shades(terrain, arrivals), terrain.width)
  shades = rings.keys().sorted_by(drawing_order)
  fills = palette.fills(shades, bands)
  regions = shades.map(shade => region(shade, contour.path(rings[shade]), fills[shade]))

  // The legend is above the map, so that it's in view however tall the map is.
  content_width = max(terrain.width * cell_size, min_content_width)
  key = legend.draw(shades, bands, content_width)
  map_top = margin + title_height + key.height + margin / 2
  layout = Layout { cell_size, width: content_width, margin }
  marks = overlay.draw(terrain, places, arrivals, layout, closures)

  width = content_width + 2 * margin
  height = map_top + terrain.height * cell_size + margin
  scale = F64(cell_size) / F64(contour.units_per_cell)
  page: Html = """
    <svg xmlns="http://www.w3.org/2000/svg" width="{width}" height="{height}" viewBox="0 0 {width} {height}" font-family="sans-serif" font-size="14">
    <rect width="100%" height="100%" fill="white"/>
    <text x="{margin}" y="{margin + 18}" font-size="22" font-weight="bold">Travel time from the nearest depot</text>
    <g transform="translate({margin} {margin + title_height})">
    {key.markup}</g>
    <g transform="translate({margin} {map_top})">
    <g transform="scale({scale.to_fixed(6)})" stroke-width="{(contour_width / scale).to_fixed(2)}" stroke-linejoin="round">
    {regions}</g>
    {marks}</g>
    </svg>

    """

  page.xml()
}

// A large map outgrows the usual size, since contour lines would hide cells under 4 pixels wide.
fn cell_size_for(terrain: Terrain) -> Int {
  (usual_map_size / max(terrain.width, terrain.height)).clamp(4, 64)
}

// The unreachable shades come last, so that a shore isn't drawn as a contour line.
fn drawing_order(shade: Shade) -> (Int, Int) {
  match shade {
    :band(index) => (0, index)
    :cut_off => (1, 0)
    :water => (2, 0)
    :cliff => (3, 0)
    :closed => (4, 0)
  }
}

fn region(shade: Shade, path: Str, color: Rgb) -> Html {
  fill = palette.hex(color)
  "<path fill=\"{fill}\" stroke=\"{palette.hex(palette.line(shade))}\" d=\"{path}\"/>\n"
}
