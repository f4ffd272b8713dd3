// Draws all that goes on top of the map's shades.
import markup
import ./closures { Closures }
import ./labels
import ./layout { Layout }
import ./markers
import ./places { Places }
import ./rectangles
import ./routes
import ./terrain { Terrain }
import ./travel { Arrival }

pub fn draw(
  terrain: Terrain,
  places: Places,
  arrivals: [Arrival?],
  layout: Layout,
  closures: Closures,
) -> Html {
  marked = markers.of_places(terrain, places, arrivals, layout, closures)

  // Each of these is painted over the ones before it.
  Html.join([
    Html.join(rectangles.draw(closures.zones, layout)),
    routes.draw(terrain, places.addresses, arrivals, layout),
    markers.draw(marked),
    labels.draw(marked, layout),
  ])
}
