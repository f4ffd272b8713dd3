// Draws the quickest route to each address, as a dotted line.
import markup
import ./layout { Layout }
import ./places { Place }
import ./terrain { Terrain }
import ./travel { Arrival }

// The pointer goes through a route, to the tooltips under it.
pub fn draw(terrain: Terrain, addresses: [Place], arrivals: [Arrival?], layout: Layout) -> Html {
  path = path_data(terrain, addresses, arrivals, layout)
  "<path d=\"{path}\" fill=\"none\" stroke=\"black\" stroke-opacity=\"0.6\" stroke-width=\"2\" stroke-dasharray=\"0.1 4\" stroke-linecap=\"round\" pointer-events=\"none\"/>\n"
}

// Leads from each address back to its depot. A route stops where it joins an earlier
// one, so no step is drawn twice, however many addresses there are.
fn path_data(terrain: Terrain, addresses: [Place], arrivals: [Arrival?], layout: Layout) -> Text {
  var path = "", is_drawn = List.filled(arrivals.size, false)
  for address in addresses {
    var cell = address.cell
    while not is_drawn[cell] and arrivals[cell]?.previous is some(previous) {
      if cell == address.cell {
        (x, y) = layout.center(terrain, cell)
        path.add("M{x} {y}")
      }

      (x, y) = layout.center(terrain, previous)
      path.add("L{x} {y}")
      is_drawn[cell] = true
      cell = previous
    }
  }

  path
}
