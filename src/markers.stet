// Draws the closures' outlines, the depots, the addresses and the routes, on top of the map.
import markup
import ./captions
import ./closures { Closures }
import ./labels { Board, Spot }
import ./layout { Layout }
import ./places { Place, Places }
import ./rectangles
import ./routes
import ./terrain { Terrain }
import ./travel { Arrival }

pub fn draw(
  terrain: Terrain,
  places: Places,
  arrivals: [Arrival?],
  layout: Layout,
  closures: Closures = Closures {},
) -> Html {
  var board = Board.new(layout.width), texts = List<Html>()
  for depot in places.depots {
    (x, y) = layout.center(terrain, depot.cell)
    board.add_marker(:depot, x, y)
  }

  for address in places.addresses {
    (x, y) = layout.center(terrain, address.cell)
    board.add_marker(:address, x, y)
  }

  open = places.depots.filter(depot => not closures.shuts(depot, terrain))
  shut = places.depots
    .filter(depot => closures.shuts(depot, terrain))
    .map(depot => Place { ..depot, name: captions.of_shut_depot(depot) })

  // Markers are painted in layers. The first is for circles, and each square then has its own.
  // Every marker has a tooltip, in case its label finds no room.
  var layers: List<List<Html>> = [[]], top_layer_at = Map<Size, Size>()
  for (depots, style) in [(shut, Square.hollow), (open, Square.solid)] {
    for depot in depots {
      top_layer_at[depot.cell] = layers.size
      layers.push([square(depot.name, layout.center(terrain, depot.cell), style)])
    }
  }

  // Open depots get the first choice of room, and shut ones the next.
  var texts_over_circles = List<Html>()
  for depots in [open, shut] {
    var crowded = List<Place>()
    for depot in depots {
      (x, y) = layout.center(terrain, depot.cell)
      match board.place(:depot, depot.name, x, y) {
        some(spot) => texts.push(label(depot.name, spot, "bold"))
        none => crowded.push(depot)
      }
    }

    // These wait for the other depots, so that they can't take the only free room of one. They get
    // a wide, solid halo to be read among circles.
    for depot in crowded {
      (x, y) = layout.center(terrain, depot.cell)
      spot = board.place_over_addresses(depot.name, x, y, layout.margin) else continue
      text = label(depot.name, spot, "bold")
      texts_over_circles.push("<g stroke-opacity=\"1\" stroke-width=\"6\">\n{text}</g>\n")
    }
  }

  // Circles go under the squares, so that a town's addresses can't hide its depot. One that's on a
  // depot's own cell fits inside the square, so it joins that square's layer.
  for address in places.addresses {
    (x, y) = layout.center(terrain, address.cell)
    words = captions.of_address(address, arrivals[address.cell])
    tooltip: Html = "<title>{words}</title>"
    layers[top_layer_at.get(address.cell) else 0].push(
      "<circle cx=\"{x}\" cy=\"{y}\" r=\"4\" fill=\"white\" stroke=\"black\">{tooltip}</circle>\n"
    )
    if board.place(:address, words, x, y) is some(spot) { texts.push(label(words, spot, "normal")) }
  }

  // The pointer goes through labels, to the tooltips under them.
  """
    {rectangles.draw(closures.zones, layout)}{routes.draw(terrain, places.addresses, arrivals, layout)}<g stroke-width="1.5">
    {layers.map(layer => Html.join(layer))}</g>
    <g font-size="13" stroke="white" stroke-opacity="0.85" stroke-width="3" stroke-linejoin="round" paint-order="stroke" pointer-events="none">
    {texts_over_circles}{texts}</g>

    """
}

type Square = solid | hollow

fn square(words: Str, center: (Int, Int), style: Square) -> Html {
  (x, y) = (center.0 - 6, center.1 - 6)
  tooltip: Html = "<title>{words}</title>"
  match style {
    :solid =>
      "<rect x=\"{x}\" y=\"{y}\" width=\"12\" height=\"12\" stroke=\"white\">{tooltip}</rect>\n"
    :hollow => "<rect x=\"{x}\" y=\"{y}\" width=\"12\" height=\"12\" fill=\"white\" stroke=\"black\">{tooltip}</rect>\n"
  }
}

fn label(words: Str, spot: Spot, weight: Str) -> Html {
  "<text x=\"{spot.x}\" y=\"{spot.y + 4}\" text-anchor=\"{spot.anchor.name}\" font-weight=\"{weight}\">{words}</text>\n"
}
