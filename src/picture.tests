import ./jobs { Few }
import ./path_reader
import ./samples { Sample }
import ./terrain as terrains
import ./travel

const unmarked = Places { depots: [], addresses: [] }

fn attribute(element: Str, name: Str) -> Str {
  (_, some(rest)) = element.cut_text(" {name}=\"") else panic("no such attribute")
  rest.cut('"').0
}

// The colors of all the regions that cover a cell's center.
fn fills_at(picture: Str, column: Int, row: Int) -> List<Text> {
  var fills = List<Text>()
  for element in picture.lines() {
    if not element.starts_with("<path fill") { continue }
    segments = path_reader.segments(attribute(element, "d"))
    if path_reader.covers(segments, F64(column * 64 + 32), F64(row * 64 + 32)) {
      fills.push(attribute(element, "fill"))
    }
  }

  fills
}

test "each cell is drawn in the band of the model's time, or as unreachable" (
  sample: Sample,
  width: Few,
  count: Few,
) {
  terrain = terrains.parse(sample.terrain_text())
  bands = Bands { width, count }
  picture = svg(terrain, unmarked, travel.arrivals(terrain, sample.depots()), bands)
  for cell, nearest in sample.nearest() {
    expected: Shade = match (nearest, sample.tile(cell)) {
      (some((minutes, _)), _) => :band(min(minutes / width, count - 1))
      (none, :water) => :water
      (none, :cliff) => :cliff
      (none, _) => :cut_off
    }

    expect fills_at(picture, cell % sample.width, cell / sample.width)
      == [palette.hex(palette.fill(expected, bands))]
  }
}

test "bands are outlined by a contour line, and water by a shore on top of it" {
  terrain = terrains.parse("~ 1 20")
  picture = svg(terrain, unmarked, travel.arrivals(terrain, [1]), Bands { width: 20, count: 4 })
  regions = picture.lines().filter(element => element.starts_with("<path fill"))
  expect regions.map(element => "{attribute(element, "fill")} {attribute(element, "stroke")}")
    == ["#fff3b8 #4a1c38", "#fdbb63 #4a1c38", "#a5d2ea #35749a"]
}

test "the legend lists just the shades that are on the map" {
  terrain = terrains.parse("1 ^ 1 45")
  picture = svg(terrain, unmarked, travel.arrivals(terrain, [2]), Bands { width: 20, count: 4 })
  texts = picture.lines().filter(element => element.starts_with("<text"))
  expect texts[1..].map(element => "{(element.cut('>').1 else "").trim_suffix("</text>")}")
    == ["0–19 min", "40–59 min", "Unreachable: cut off", "Unreachable: cliff"]
}
