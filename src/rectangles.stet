// Draws a dashed line around the cells of each closure, with a tooltip inside it.
import markup
import ./areas { Area }
import ./captions
import ./closures { Zone }
import ./layout { Layout }

// Lengths are in pixels.
data Rectangle { x: Int, y: Int, width: Int, height: Int, caption: Text }

// A tooltip shows anywhere inside its rectangle, so small ones go over large ones, and zones on the
// same cells share one. The rest of the order keeps the picture the same however the files are
// sorted.
pub fn draw(zones: [Zone], layout: Layout) -> List<Html> {
  rectangles = zones.group_by(zone => zone.area).map((area, sharing) => {
    Area { left, top, right, bottom } = area
    size = layout.cell_size
    Rectangle {
      x: left * size,
      y: top * size,
      width: (right - left + 1) * size,
      height: (bottom - top + 1) * size,
      caption: captions.of_zones(sharing),
    }
  })

  rectangles
    .sorted_by(box => (-box.width * box.height, box.y, box.x, box.width))
    .map(box => box.markup())
}

fn Rectangle.markup(self) -> Html {
  tooltip: Html = "<title>{@caption}</title>"
  "<rect x=\"{@x}\" y=\"{@y}\" width=\"{@width}\" height=\"{@height}\" fill=\"none\" stroke=\"black\" stroke-width=\"1.5\" stroke-dasharray=\"6 3\" pointer-events=\"all\">{tooltip}</rect>\n"
}
