// Rectangles of cells, and the sum of what they lay on each cell of a map.
import ./terrain { Terrain }

// Columns and rows count from 0, and all four edges are included.
pub data Area { left: Size, top: Size, right: Size, bottom: Size }
  where left <= right and top <= bottom

// An amount that's laid on every cell of an area.
pub data Layer { area: Area, amount: u64 }

pub spec fn Area.covers(self, column: Int, row: Int) -> Bool {
  @left <= column <= @right and @top <= row <= @bottom
}

pub spec fn total_at(layers: [Layer], column: Int, row: Int) -> Int {
  layers.sum(layer => if layer.area.covers(column, row) { Int(layer.amount) } else { 0 })
}

// What has to be marked on a cell, for the marks to add up to the totals.
spec fn mark_at(layers: [Layer], column: Int, row: Int) -> Int {
  total_at(layers, column, row)
    - total_at(layers, column - 1, row)
    - total_at(layers, column, row - 1)
    + total_at(layers, column - 1, row - 1)
}

// The area that has these cells at opposite corners.
pub fn between(terrain: Terrain, a: Size, b: Size) -> Area {
  Area {
    left: min(terrain.column_of(a), terrain.column_of(b)),
    top: min(terrain.row_of(a), terrain.row_of(b)),
    right: max(terrain.column_of(a), terrain.column_of(b)),
    bottom: max(terrain.row_of(a), terrain.row_of(b)),
  }
}

// The sum of the layers over each cell. Only a layer's corners are marked, so thousands of large
// ones take no longer than small ones.
pub fn totals(terrain: Terrain, layers: [Layer]) -> List<i128> {
  claim result.size == terrain.cells.size
  claim every cell in 0..result.size {
    result[cell] == total_at(layers, cell % terrain.width, cell / terrain.width)
  }

  // A mark stands for its own cell, and all that are neither above it nor to its left.
  var sums = List.filled(terrain.cells.size, i128(0))
  for at, layer in layers {
    invariant every other in 0..sums.size {
      sums[other] == mark_at(layers[..at], other % terrain.width, other / terrain.width)
    }

    Area { left, top, right, bottom } = layer.area
    amount = i128(layer.amount)
    if terrain.cell_at(left, top) is some(cell) { sums[cell] += amount }
    if terrain.cell_at(right + 1, top) is some(cell) { sums[cell] -= amount }
    if terrain.cell_at(left, bottom + 1) is some(cell) { sums[cell] -= amount }
    if terrain.cell_at(right + 1, bottom + 1) is some(cell) { sums[cell] += amount }
  }

  // The cells above and to the left both include the one between them, so that's taken off.
  for cell in 0..sums.size {
    invariant every other in 0..cell {
      sums[other] == total_at(layers, other % terrain.width, other / terrain.width)
    }

    invariant every other in cell..sums.size {
      sums[other] == mark_at(layers, other % terrain.width, other / terrain.width)
    }

    (column, row) = (terrain.column_of(cell), terrain.row_of(cell))
    if terrain.cell_at(column - 1, row) is some(left) { sums[cell] += sums[left] }
    if terrain.cell_at(column, row - 1) is some(above) { sums[cell] += sums[above] }
    if terrain.cell_at(column - 1, row - 1) is some(diagonal) { sums[cell] -= sums[diagonal] }
  }

  sums
}
