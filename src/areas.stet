// Rectangles of cells, and the sum of what they lay on each cell of a map.
import ./terrain { Terrain }

// Columns and rows count from 0, and all four edges are included.
pub data Area { left: Size, top: Size, right: Size, bottom: Size }
  where left <= right and top <= bottom

// An amount that's laid on every cell of an area.
pub data Layer { area: Area, amount: u64 }

// The area that has these cells at opposite corners.
pub fn between(terrain: Terrain, a: Size, b: Size) -> Area {
  Area {
    left: min(terrain.column_of(a), terrain.column_of(b)),
    top: min(terrain.row_of(a), terrain.row_of(b)),
    right: max(terrain.column_of(a), terrain.column_of(b)),
    bottom: max(terrain.row_of(a), terrain.row_of(b)),
  }
}

// The sum of the layers over each cell. Only a layer's corners are marked, so thousands of large
// ones take no longer than small ones.
pub fn totals(terrain: Terrain, layers: [Layer]) -> List<i128> {
  // A mark stands for its own cell, and all that are neither above it nor to its left.
  var sums = List.filled(terrain.cells.size, i128(0))
  for layer in layers {
    Area { left, top, right, bottom } = layer.area
    amount = i128(layer.amount)
    if terrain.cell_at(left, top) is some(cell) { sums[cell] += amount }
    if terrain.cell_at(right + 1, top) is some(cell) { sums[cell] -= amount }
    if terrain.cell_at(left, bottom + 1) is some(cell) { sums[cell] -= amount }
    if terrain.cell_at(right + 1, bottom + 1) is some(cell) { sums[cell] += amount }
  }

  // The cells above and to the left both include the one between them, so that's taken off.
  for cell in 0..sums.size {
    (column, row) = (terrain.column_of(cell), terrain.row_of(cell))
    if terrain.cell_at(column - 1, row) is some(left) { sums[cell] += sums[left] }
    if terrain.cell_at(column, row - 1) is some(above) { sums[cell] += sums[above] }
    if terrain.cell_at(column - 1, row - 1) is some(diagonal) { sums[cell] -= sums[diagonal] }
  }

  sums
}
