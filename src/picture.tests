import ./bands { Positive }
import ./jobs { Few }
import ./path_reader
import ./samples { Sample }
import ./terrain as terrains
import ./travel

const unmarked = Places { depots: [], addresses: [] }

fn attribute(element: Str, name: Str) -> Str {
  (_, some(rest)) = element.cut_text(" {name}=\"") else panic("no such attribute")
  rest.cut('"').0
}

// The colors of all the regions that cover a cell's center.
fn fills_at(picture: Str, column: Int, row: Int) -> List<Text> {
  var fills = List<Text>()
  for element in picture.lines() {
    if not element.starts_with("<path fill") { continue }
    segments = path_reader.segments(attribute(element, "d"))
    if path_reader.covers(segments, F64(column * 64 + 32), F64(row * 64 + 32)) {
      fills.push(attribute(element, "fill"))
    }
  }

  fills
}

test "each cell is drawn in the band of the model's time, or as unreachable" (
  sample: Sample,
  width: Few,
  count: Few,
) {
  terrain = terrains.parse(sample.terrain_text())
  bands = Bands { width, count }
  picture = svg(terrain, unmarked, travel.arrivals(terrain, sample.depots()), bands)
  for cell, nearest in sample.nearest() {
    expected: Shade = match (nearest, sample.tile(cell)) {
      (some((minutes, _)), _) => :band(min(minutes / width, count - 1))
      (none, :water) => :water
      (none, :cliff) => :cliff
      (none, _) => :cut_off
    }

    expect fills_at(picture, cell % sample.width, cell / sample.width)
      == [palette.hex(palette.fills([expected], bands)[expected])]
  }
}

test "bands are outlined by a contour line, and water by a shore on top of it" {
  terrain = terrains.parse("~ 1 20")
  picture = svg(terrain, unmarked, travel.arrivals(terrain, [1]), Bands { width: 20, count: 4 })
  regions = picture.lines().filter(element => element.starts_with("<path fill"))
  expect regions.map(element => "{attribute(element, "fill")} {attribute(element, "stroke")}")
    == ["#fff3b8 #4a1c38", "#fdbb63 #4a1c38", "#a5d2ea #35749a"]
}

test "the legend lists just the shades that are on the map" {
  terrain = terrains.parse("1 ^ 1 45")
  picture = svg(terrain, unmarked, travel.arrivals(terrain, [2]), Bands { width: 20, count: 4 })
  texts = picture.lines().filter(element => element.starts_with("<text"))
  expect texts[1..].map(element => "{(element.cut('>').1 else "").trim_suffix("</text>")}")
    == ["0–19 min", "40–59 min", "Unreachable: cut off", "Unreachable: cliff"]
}

test "the legend lists closed land last" {
  terrain = terrains.parse("1 1 1 1 1").with_cells([:land(1), :closed, :land(1), :cliff, :water])
    else panic("it costs little")
  picture = svg(terrain, unmarked, travel.arrivals(terrain, [0]), Bands { width: 20, count: 4 })
  texts = picture.lines().filter(element => element.starts_with("<text"))
  expect texts[2..].map(element => "{(element.cut('>').1 else "").trim_suffix("</text>")}")
    == ["Unreachable: cut off", "Unreachable: water", "Unreachable: cliff", "Unreachable: closed"]
  expect fills_at(picture, 1, 0) == ["#16998a"] and fills_at(picture, 2, 0) == ["#dcdfe2"]
}

// The luminance of a color as it's saved, such as #ff8000.
fn luminance(color: Str) -> F64 {
  [red, green, blue] = [1, 3, 5].map(at => {
    level = F64(color[at..at + 2].parse_digits(16) else panic("not a color")) / 255
    ((level + 0.055) / 1.055).pow(2.4)
  }) else panic("there are three channels")

  0.2126 * red + 0.7152 * green + 0.0722 * blue
}

// Draws a road whose cells have these costs, in bands of a minute.
fn check_bands_are_apart(costs: [Int], count: Positive) {
  terrain = terrains.parse(costs.map(cost => "{cost}").join(" "))
  picture = svg(terrain, unmarked, travel.arrivals(terrain, [0]), Bands { width: 1, count })
  regions = picture.lines().filter(element => element.starts_with("<path fill"))
  swatches = picture.lines().filter(element => element.starts_with("<rect x"))
  colors = swatches.map(swatch => attribute(swatch, "fill"))
  expect regions.map(region => attribute(region, "fill")) == colors
  for at in 1..colors.size { expect luminance(colors[at]) < luminance(colors[at - 1]) }
}

test "each number of bands up to 100 in the legend gets darker with every band" {
  for size in 1..=100 { check_bands_are_apart(List.filled(size, 1), 1000) }
}

test "later bands are darker, however many are asked for or skipped" (
  costs: List<u16>,
  count: Positive,
) {
  check_bands_are_apart([1] + costs.first_items(99).map(cost => Int(cost)), count)
}
