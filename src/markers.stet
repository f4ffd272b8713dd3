// The squares and circles that mark depots and addresses, and the order that they're painted in.
import markup
import ./captions
import ./closures { Closures }
import ./layout { Layout }
import ./places { Places }
import ./terrain { Terrain }
import ./travel { Arrival }

// Lengths are in pixels. A circle fits inside a square.
pub const square_size = 12
const circle_radius = 4

// `x` and `y` are its center. The caption is its tooltip, and also its label if that finds room.
pub data Marker { cell: Size, x: Int, y: Int, caption: Text }

// Each list is in the order of the places file.
pub data Markers { open_depots: List<Marker>, shut_depots: List<Marker>, addresses: List<Marker> }

pub fn of_places(
  terrain: Terrain,
  places: Places,
  arrivals: [Arrival?],
  layout: Layout,
  closures: Closures,
) -> Markers {
  var open_depots = List<Marker>(), shut_depots = List<Marker>()
  for depot in places.depots {
    if closures.shuts(depot, terrain) {
      shut_depots.push(marker_on(depot.cell, captions.of_shut_depot(depot), terrain, layout))
    } else {
      open_depots.push(marker_on(depot.cell, depot.name, terrain, layout))
    }
  }

  addresses = places.addresses.map(address => {
    marker_on(address.cell, captions.of_address(address, arrivals[address.cell]), terrain, layout)
  })

  Markers { open_depots, shut_depots, addresses }
}

fn marker_on(cell: Size, take caption: Text, terrain: Terrain, layout: Layout) -> Marker {
  (x, y) = layout.center(terrain, cell)
  Marker { cell, x, y, caption }
}

// Paints the addresses, then the shut depots and then the open ones, so that a town can't hide its
// depot. But an address on a depot's own cell comes just after the top square there, to show inside
// it.
pub fn draw(markers: Markers) -> Html {
  var squares = List<Html>(), top_square_at = Map<Size, Size>()
  for depot in markers.shut_depots {
    top_square_at[depot.cell] = squares.size
    squares.push(depot.square(:hollow))
  }

  for depot in markers.open_depots {
    top_square_at[depot.cell] = squares.size
    squares.push(depot.square(:solid))
  }

  var circles: Html = ""
  for address in markers.addresses {
    match top_square_at.get(address.cell) {
      some(top) => squares[top].add(address.circle())
      none => circles.add(address.circle())
    }
  }

  "<g stroke-width=\"1.5\">\n{circles}{squares}</g>\n"
}

type Square = solid | hollow

fn Marker.square(self, style: Square) -> Html {
  (left, top) = (@x - square_size / 2, @y - square_size / 2)
  match style {
    :solid => "<rect x=\"{left}\" y=\"{top}\" width=\"{square_size}\" height=\"{square_size}\" stroke=\"white\">{@tooltip()}</rect>\n"
    :hollow => "<rect x=\"{left}\" y=\"{top}\" width=\"{square_size}\" height=\"{square_size}\" fill=\"white\" stroke=\"black\">{@tooltip()}</rect>\n"
  }
}

fn Marker.circle(self) -> Html {
  "<circle cx=\"{@x}\" cy=\"{@y}\" r=\"{circle_radius}\" fill=\"white\" stroke=\"black\">{@tooltip()}</circle>\n"
}

fn Marker.tooltip(self) -> Html { "<title>{@caption}</title>" }
