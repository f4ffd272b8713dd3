// Draws the closures' outlines, the depots, the addresses and the routes, on top of the map.
import markup
import ./areas { Area }
import ./closures { Closures, Zone }
import ./labels { Board, Spot }
import ./places { Place, Places }
import ./terrain { Terrain }
import ./travel { Arrival }

// The pixels that a cell takes up, the width that labels are laid out in, and the page's margin on
// each side of that.
pub data Layout { cell_size: Int, width: Int, margin: Int }

pub fn draw(
  terrain: Terrain,
  places: Places,
  arrivals: [Arrival?],
  layout: Layout,
  closures: Closures = Closures {},
) -> Html {
  var board = Board.new(layout.width), texts = List<Html>()
  for depot in places.depots {
    (x, y) = layout.center(terrain, depot.cell)
    board.add_marker(:depot, x, y)
  }

  for address in places.addresses {
    (x, y) = layout.center(terrain, address.cell)
    board.add_marker(:address, x, y)
  }

  open = places.depots.filter(depot => not closures.shuts(depot, terrain))
  shut = places.depots
    .filter(depot => closures.shuts(depot, terrain))
    .map(depot => Place { ..depot, name: "{ending_left_to_right(depot.name)} (shut)" })

  // Markers are painted in layers. The first is for circles, and each square then has its own.
  // Every marker has a tooltip, in case its label finds no room.
  var layers: List<List<Html>> = [[]], top_layer_at = Map<Size, Size>()
  for (depots, style) in [(shut, Square.hollow), (open, Square.solid)] {
    for depot in depots {
      top_layer_at[depot.cell] = layers.size
      layers.push([square(depot.name, layout.center(terrain, depot.cell), style)])
    }
  }

  // Open depots get the first choice of room, and shut ones the next.
  var texts_over_circles = List<Html>()
  for depots in [open, shut] {
    var crowded = List<Place>()
    for depot in depots {
      (x, y) = layout.center(terrain, depot.cell)
      match board.place(:depot, depot.name, x, y) {
        some(spot) => texts.push(label(depot.name, spot, "bold"))
        none => crowded.push(depot)
      }
    }

    // These wait for the other depots, so that they can't take the only free room of one. They get
    // a wide, solid halo to be read among circles.
    for depot in crowded {
      (x, y) = layout.center(terrain, depot.cell)
      spot = board.place_over_addresses(depot.name, x, y, layout.margin) else continue
      text = label(depot.name, spot, "bold")
      texts_over_circles.push("<g stroke-opacity=\"1\" stroke-width=\"6\">\n{text}</g>\n")
    }
  }

  // Circles go under the squares, so that a town's addresses can't hide its depot. One that's on a
  // depot's own cell fits inside the square, so it joins that square's layer.
  for address in places.addresses {
    (x, y) = layout.center(terrain, address.cell)
    words = caption(address, arrivals[address.cell])
    tooltip: Html = "<title>{words}</title>"
    layers[top_layer_at.get(address.cell) else 0].push(
      "<circle cx=\"{x}\" cy=\"{y}\" r=\"4\" fill=\"white\" stroke=\"black\">{tooltip}</circle>\n"
    )
    if board.place(:address, words, x, y) is some(spot) { texts.push(label(words, spot, "normal")) }
  }

  // The pointer goes through routes and labels, to the tooltips under them.
  """
    {outlines(closures.zones, layout)}<path d="{routes(terrain, places.addresses, arrivals, layout)}" fill="none" stroke="black" stroke-opacity="0.6" stroke-width="2" stroke-dasharray="0.1 4" stroke-linecap="round" pointer-events="none"/>
    <g stroke-width="1.5">
    {layers.map(layer => Html.join(layer))}</g>
    <g font-size="13" stroke="white" stroke-opacity="0.85" stroke-width="3" stroke-linejoin="round" paint-order="stroke" pointer-events="none">
    {texts_over_circles}{texts}</g>

    """
}

// A tooltip shows anywhere inside its outline, so small rectangles go over large ones, and those on
// the same cells share one. The rest of the order keeps the picture the same however the files are
// sorted.
fn outlines(zones: [Zone], layout: Layout) -> List<Html> {
  boxes = zones.group_by(zone => zone.area).map((area, sharing) => {
    Area { left, top, right, bottom } = area
    size = layout.cell_size
    Outline {
      x: left * size,
      y: top * size,
      width: (right - left + 1) * size,
      height: (bottom - top + 1) * size,
      words: shared_caption(sharing),
    }
  })

  boxes
    .sorted_by(box => (-box.width * box.height, box.y, box.x, box.width))
    .map(box => box.markup())
}

data Outline { x: Int, y: Int, width: Int, height: Int, words: Text }

fn Outline.markup(self) -> Html {
  tooltip: Html = "<title>{@words}</title>"
  "<rect x=\"{@x}\" y=\"{@y}\" width=\"{@width}\" height=\"{@height}\" fill=\"none\" stroke=\"black\" stroke-width=\"1.5\" stroke-dasharray=\"6 3\" pointer-events=\"all\">{tooltip}</rect>\n"
}

type Square = solid | hollow

fn square(words: Str, center: (Int, Int), style: Square) -> Html {
  (x, y) = (center.0 - 6, center.1 - 6)
  tooltip: Html = "<title>{words}</title>"
  match style {
    :solid =>
      "<rect x=\"{x}\" y=\"{y}\" width=\"12\" height=\"12\" stroke=\"white\">{tooltip}</rect>\n"
    :hollow => "<rect x=\"{x}\" y=\"{y}\" width=\"12\" height=\"12\" fill=\"white\" stroke=\"black\">{tooltip}</rect>\n"
  }
}

// Path data that leads from each address back to its depot. A route stops where it joins an earlier
// one, so no step is drawn twice, however many addresses there are.
fn routes(terrain: Terrain, addresses: [Place], arrivals: [Arrival?], layout: Layout) -> Text {
  var path = "", is_drawn = List.filled(arrivals.size, false)
  for address in addresses {
    var cell = address.cell
    while not is_drawn[cell] and arrivals[cell]?.previous is some(previous) {
      if cell == address.cell {
        (x, y) = layout.center(terrain, cell)
        path.add("M{x} {y}")
      }

      (x, y) = layout.center(terrain, previous)
      path.add("L{x} {y}")
      is_drawn[cell] = true
      cell = previous
    }
  }

  path
}

fn Layout.center(self, terrain: Terrain, cell: Size) -> (Int, Int) {
  half = @cell_size / 2
  (terrain.column_of(cell) * @cell_size + half, terrain.row_of(cell) * @cell_size + half)
}

fn caption(address: Place, arrival: Arrival?) -> Text {
  name = ending_left_to_right(address.name)
  match arrival {
    some(reached) => "{name}, {reached.minutes} min"
    none => "{name}, unreachable"
  }
}

// A line for each zone. Closed ones come first, since closing beats the others.
fn shared_caption(zones: [Zone]) -> Text {
  lines = zones.map(zone => (zone.effect is not :close, zone_caption(zone))).sorted()
  lines.map(((_, line)) => line).join("\n")
}

fn zone_caption(zone: Zone) -> Text {
  name = ending_left_to_right(zone.name)
  match zone.effect {
    :close => "{name}, closed"
    :slow(_, digits) => "{name}, +{digits} min"
    :crawl(_, digits) => "{name}, {digits} min a cell"
  }
}

// A number after a Hebrew or Arabic name would be shown on its left, unless a left-to-right mark
// comes between them. Codes that force a direction would outlast the mark, so they're left out.
fn ending_left_to_right(name: Str) -> Text {
  if name.bytes.is_ascii() { return name }
  var shown = ""
  for character in name.chars {
    if character is '\u{202a}'..='\u{202e}' | '\u{2066}'..='\u{2069}' { continue }
    shown.push_char(character)
  }

  shown + "\u{200e}"
}

fn label(words: Str, spot: Spot, weight: Str) -> Html {
  "<text x=\"{spot.x}\" y=\"{spot.y + 4}\" text-anchor=\"{spot.anchor.name}\" font-weight=\"{weight}\">{words}</text>\n"
}
