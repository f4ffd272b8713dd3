// Traces the borders between shades along the sides of cells.
import ./bands { Shade }

// A point where cells meet. Corner (0, 0) is the top left of the map. A junction is a corner where
// borders branch or touch the map's edge.
pub data Corner { x: Int, y: Int, is_junction: Bool }

// A closed border, which goes one cell's side at a time with its shade on the right. So it runs
// clockwise around a region, and counterclockwise around a hole.
pub type Ring = List<Corner>

// Returns all the rings of each shade that appears. `shades` go row by row.
pub fn trace(shades: [Shade], width: Size) -> Map<Shade, List<Ring>> {
  require width >= 1 and shades.size % width == 0

  grid = Grid { shades, width, height: shades.size / width }
  var rings = Map<Shade, List<Ring>>(), is_traced = List.filled(shades.size, false)

  // Every ring runs along the top of some cell, so only those sides are tried and marked.
  for cell, shade in shades {
    start = Side { x: cell % width, y: cell / width, heading: :east }
    if is_traced[cell] or grid.shade_left_of(start) == shade { continue }
    var ring: Ring = [], side = start
    loop {
      if side.heading is :east { is_traced[side.y * width + side.x] = true }
      ring.push(Corner { x: side.x, y: side.y, is_junction: grid.is_junction(side.x, side.y) })
      side = grid.side_after(side, shade)
      if side == start { break }
    }

    rings.get_or_insert(shade, []).push(ring)
  }

  rings
}

// `dx` and `dy` are one step ahead. The other columns lead from a corner to the cell that's ahead
// and on the right.
table Heading | dx: Int | dy: Int | cell_dx: Int | cell_dy: Int {
  east        | 1       | 0       | 0            | 0
  south       | 0       | 1       | -1           | 0
  west        | -1      | 0       | -1           | -1
  north       | 0       | -1      | 0            | -1
}

fn Heading.right(self) -> Heading { Heading.all[(Int(self) + 1) % 4] }
fn Heading.left(self) -> Heading { Heading.all[(Int(self) + 3) % 4] }

// The side of a cell that leads away from corner (x, y).
data Side { x: Int, y: Int, heading: Heading }

type Grid { shades: [Shade], width: Size, height: Size }

// This is none off the map.
fn Grid.shade_right_of(self, side: Side) -> Shade? {
  column = side.x + side.heading.cell_dx
  row = side.y + side.heading.cell_dy
  if 0 <= column < @width and 0 <= row < @height { @shades[row * @width + column] } else { none }
}

fn Grid.shade_left_of(self, side: Side) -> Shade? {
  @shade_right_of(Side { ..side, heading: side.heading.left() })
}

// Turning right comes first, which keeps cells apart if they only touch at a corner.
fn Grid.side_after(self, side: Side, shade: Shade) -> Side {
  ahead = Side { ..side, x: side.x + side.heading.dx, y: side.y + side.heading.dy }
  if @shade_right_of(ahead) != shade { return Side { ..ahead, heading: side.heading.right() } }
  if @shade_left_of(ahead) != shade {
    ahead
  } else {
    Side { ..ahead, heading: side.heading.left() }
  }
}

fn Grid.is_junction(self, x: Int, y: Int) -> Bool {
  if x == 0 or y == 0 or x == @width or y == @height { return true }
  borders = Heading.all.count(heading => {
    side = Side { x, y, heading }
    @shade_left_of(side) != @shade_right_of(side)
  })

  borders > 2
}
