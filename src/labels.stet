// The labels beside the markers: the order that they choose room in, and how they're painted.
import markup
import ./board { Board, Owner, Spot }
import ./layout { Layout }
import ./markers { Marker, Markers }

// A crowded label is a depot's that found no free spot, so it may cover addresses.
data Label { owner: Owner, words: Str, spot: Spot, is_crowded: Bool = false }

// Crowded labels are painted first, with a wide, solid halo to be read among circles. The pointer
// goes through every label, to the tooltips under it.
pub fn draw(markers: Markers, layout: Layout) -> Html {
  var crowded = List<Html>(), others = List<Html>()
  for label in find_room(markers, layout) {
    if label.is_crowded {
      crowded.push("<g stroke-opacity=\"1\" stroke-width=\"6\">\n{label.markup()}</g>\n")
    } else {
      others.push(label.markup())
    }
  }

  """
    <g font-size="13" stroke="white" stroke-opacity="0.85" stroke-width="3" stroke-linejoin="round" paint-order="stroke" pointer-events="none">
    {crowded}{others}</g>

    """
}

fn Label.markup(self) -> Html {
  weight = if @owner is :depot { "bold" } else { "normal" }
  "<text x=\"{@spot.x}\" y=\"{@spot.y + 4}\" text-anchor=\"{@spot.anchor.name}\" font-weight=\"{weight}\">{@words}</text>\n"
}

// Open depots get the first choice of room, then shut ones, and then addresses. A marker that finds
// none has no label.
fn find_room(markers: Markers, layout: Layout) -> List<Label> {
  var board = Board.new(layout.width)
  for depot in markers.open_depots { board.add_marker(:depot, depot.x, depot.y) }
  for depot in markers.shut_depots { board.add_marker(:depot, depot.x, depot.y) }
  for address in markers.addresses { board.add_marker(:address, address.x, address.y) }

  var labels = label_depots(edit board, markers.open_depots, layout.margin)
  labels.append(label_depots(edit board, markers.shut_depots, layout.margin))
  for address in markers.addresses {
    spot = board.place(:address, address.caption, address.x, address.y) else continue
    labels.push(Label { owner: :address, words: address.caption, spot })
  }

  labels
}

// Depots with no free spot wait for the others, so that they can't take the only free room of one.
fn label_depots(edit board: Board, depots: [Marker], margin: Int) -> List<Label> {
  var labels = List<Label>(), crowded = List<read Marker>()
  for depot in depots {
    match board.place(:depot, depot.caption, depot.x, depot.y) {
      some(spot) => labels.push(Label { owner: :depot, words: depot.caption, spot })
      none => crowded.push(depot)
    }
  }

  for depot in crowded {
    spot = board.place_over_addresses(depot.caption, depot.x, depot.y, margin) else continue
    labels.push(Label { owner: :depot, words: depot.caption, spot, is_crowded: true })
  }

  labels
}
