import ./bands { Shade }
import ./outline
import ./path_reader { Segment }

const cell_size = F64(units_per_cell)

table Paint | shade: Shade {
  near      | :band(0)
  far       | :band(1)
  water     | :water
}

// Most cells repeat the one above or to the left, so that there are long borders as well as specks.
type Stroke = fresh(Paint) | as_above | as_left

fn painted(strokes: [Stroke; 49]) -> List<Shade> {
  var shades = List<Shade>()
  for cell, stroke in strokes {
    shades.push(match stroke {
      :fresh(paint) => paint.shade
      :as_above if cell >= 7 => shades[cell - 7]
      :as_left if cell >= 1 => shades[cell - 1]
      else => :band(0)
    })
  }

  shades
}

test "a lone cell is rounded, and keeps its width" {
  var shades = List.filled(9, Shade.band(0))
  shades[4] = :water
  expect path(outline.trace(shades, 3)[Shade.water])
    == "M64 96Q64 64 96 64Q128 64 128 96Q128 128 96 128Q64 128 64 96Z"
}

test "a staircase becomes a straight diagonal" {
  shades = List.filled_by(400, cell => Shade.band(if cell % 20 + cell / 20 < 20 { 0 } else { 1 }))
  traced = outline.trace(shades, 20)
  middle = smoothed(traced[Shade.band(0)][0]).filter(point => 400 < point.x < 900 and point.y > 0)
  expect middle.size > 10 and middle.all(point => point.x + point.y == 1312)
}

test "the middle of each cell is covered by its own shade and no other" (strokes: [Stroke; 49]) {
  shades = painted(strokes)
  for drawn, rings in outline.trace(shades, 7) {
    segments = path_reader.segments(path(rings))
    for cell, shade in shades {
      for (dx, dy) in [(0.5, 0.5), (0.4, 0.4), (0.6, 0.4), (0.4, 0.6), (0.6, 0.6)] {
        x = (F64(cell % 7) + dx) * cell_size
        y = (F64(cell / 7) + dy) * cell_size
        expect path_reader.covers(segments, x, y) == (shade == drawn)
      }
    }
  }
}

fn is_on_map_edge(segment: Segment) -> Bool {
  [0, 7 * cell_size].any(edge => {
    segment.from.0 == edge == segment.to.0 or segment.from.1 == edge == segment.to.1
  })
}

test "shades meet exactly, with no gap or overlap" (strokes: [Stroke; 49]) {
  var inner = List<Segment>()
  for _, rings in outline.trace(painted(strokes), 7) {
    inner.append(path_reader.segments(path(rings)).filter(segment => not is_on_map_edge(segment)))
  }

  expect inner.map(segment => "{segment.from} {segment.to}").sorted()
    == inner.map(segment => "{segment.to} {segment.from}").sorted()
}
