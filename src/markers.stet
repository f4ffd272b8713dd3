// Draws the depots, the addresses and the routes between them, on top of the map.
import markup
import ./places { Place, Places }
import ./terrain { Terrain }
import ./travel { Arrival }

// The pixels that a cell takes up, and the width that labels have to stay in.
pub data Layout { cell_size: Int, width: Int }

pub fn draw(terrain: Terrain, places: Places, arrivals: [Arrival?], layout: Layout) -> Html {
  var symbols = List<Html>(), labels = List<Html>()
  for address in places.addresses {
    (x, y) = layout.center(terrain, address.cell)
    time = if arrivals[address.cell] is some(arrival) {
      "{arrival.minutes} min"
    } else {
      "unreachable"
    }

    symbols.push("<circle cx=\"{x}\" cy=\"{y}\" r=\"4\" fill=\"white\" stroke=\"black\"/>\n")
    labels.push(layout.label("{address.name}, {time}", x, y, "normal"))
  }

  for depot in places.depots {
    (x, y) = layout.center(terrain, depot.cell)
    symbols.push(
      "<rect x=\"{x - 6}\" y=\"{y - 6}\" width=\"12\" height=\"12\" stroke=\"white\"/>\n"
    )
    labels.push(layout.label(depot.name, x, y, "bold"))
  }

  """
    <path d="{routes(terrain, places.addresses, arrivals, layout)}" fill="none" stroke="black" stroke-opacity="0.6" stroke-width="2" stroke-dasharray="0.1 4" stroke-linecap="round"/>
    <g stroke-width="1.5">
    {symbols}</g>
    <g font-size="13" stroke="white" stroke-opacity="0.85" stroke-width="3" stroke-linejoin="round" paint-order="stroke">
    {labels}</g>

    """
}

// Path data that leads from each address back to its depot. A route stops where it joins an earlier
// one, so no step is drawn twice, however many addresses there are.
fn routes(terrain: Terrain, addresses: [Place], arrivals: [Arrival?], layout: Layout) -> Text {
  var path = "", is_drawn = List.filled(arrivals.size, false)
  for address in addresses {
    var cell = address.cell
    while not is_drawn[cell] and arrivals[cell]?.previous is some(previous) {
      if cell == address.cell {
        (x, y) = layout.center(terrain, cell)
        path.add("M{x} {y}")
      }

      (x, y) = layout.center(terrain, previous)
      path.add("L{x} {y}")
      is_drawn[cell] = true
      cell = previous
    }
  }

  path
}

fn Layout.center(self, terrain: Terrain, cell: Size) -> (F64, F64) {
  size = F64(@cell_size)
  ((F64(terrain.column_of(cell)) + 0.5) * size, (F64(terrain.row_of(cell)) + 0.5) * size)
}

// A label goes on the side of its marker that has more room.
fn Layout.label(self, words: Str, x: F64, y: F64, weight: Str) -> Html {
  (anchor, nudge) = if x < F64(@width) / 2 { ("start", 10.0) } else { ("end", -10.0) }
  "<text x=\"{x + nudge}\" y=\"{y + 4}\" text-anchor=\"{anchor}\" font-weight=\"{weight}\">{words}</text>\n"
}
