// Where the map's cells are, in pixels from its top left.
import ./terrain { Terrain }

// The pixels that a cell takes up, the width that labels are laid out in, and the page's margin on
// each side of that.
pub data Layout { cell_size: Int, width: Int, margin: Int }

pub fn Layout.center(self, terrain: Terrain, cell: Size) -> (Int, Int) {
  half = @cell_size / 2
  (terrain.column_of(cell) * @cell_size + half, terrain.row_of(cell) * @cell_size + half)
}
