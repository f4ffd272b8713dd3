// Rectangles of cells, and the sum or the largest of what they lay on each cell of a map.
import ./terrain { Terrain }

// Columns and rows count from 0, and all four edges are included.
pub data Area { left: Size, top: Size, right: Size, bottom: Size }
  where left <= right and top <= bottom

// An amount that's laid on every cell of an area.
pub data Layer { area: Area, amount: u64 }

pub spec fn Area.covers(self, column: Int, row: Int) -> Bool {
  @left <= column <= @right and @top <= row <= @bottom
}

pub spec fn total_at(layers: [Layer], column: Int, row: Int) -> Int {
  layers.sum(layer => if layer.area.covers(column, row) { Int(layer.amount) } else { 0 })
}

// Whether `peak` is the largest of `base` and the layers over a cell.
pub spec fn is_peak(peak: Int, base: Int, layers: [Layer], column: Int, row: Int) -> Bool {
  base <= peak
    and (every layer in layers {
      if layer.area.covers(column, row) { layer.amount <= peak }
    })
    and (peak == base
      or any layer in layers { layer.area.covers(column, row) and layer.amount == peak })
}

// The same for a column, whichever rows the layers are on.
spec fn is_column_peak(peak: Int, base: Int, layers: [Layer], column: Int) -> Bool {
  base <= peak
    and (every layer in layers {
      if layer.area.left <= column <= layer.area.right { layer.amount <= peak }
    })
    and (peak == base or any layer in layers {
      layer.area.left <= column <= layer.area.right and layer.amount == peak
    })
}

// What has to be marked on a cell, for the marks to add up to the totals.
spec fn mark_at(layers: [Layer], column: Int, row: Int) -> Int {
  total_at(layers, column, row)
    - total_at(layers, column - 1, row)
    - total_at(layers, column, row - 1)
    + total_at(layers, column - 1, row - 1)
}

// The area that has these cells at opposite corners.
pub fn between(terrain: Terrain, a: Size, b: Size) -> Area {
  Area {
    left: min(terrain.column_of(a), terrain.column_of(b)),
    top: min(terrain.row_of(a), terrain.row_of(b)),
    right: max(terrain.column_of(a), terrain.column_of(b)),
    bottom: max(terrain.row_of(a), terrain.row_of(b)),
  }
}

// The sum of the layers over each cell. Only a layer's corners are marked, so thousands of large
// ones take no longer than small ones.
pub fn totals(terrain: Terrain, layers: [Layer]) -> List<i128> {
  claim result.size == terrain.cells.size
  claim every cell in 0..result.size {
    result[cell] == total_at(layers, cell % terrain.width, cell / terrain.width)
  }

  // A mark stands for its own cell, and all that are neither above it nor to its left.
  var sums = List.filled(terrain.cells.size, i128(0))
  for at, layer in layers {
    invariant every other in 0..sums.size {
      sums[other] == mark_at(layers[..at], other % terrain.width, other / terrain.width)
    }

    Area { left, top, right, bottom } = layer.area
    amount = i128(layer.amount)
    if terrain.cell_at(left, top) is some(cell) { sums[cell] += amount }
    if terrain.cell_at(right + 1, top) is some(cell) { sums[cell] -= amount }
    if terrain.cell_at(left, bottom + 1) is some(cell) { sums[cell] -= amount }
    if terrain.cell_at(right + 1, bottom + 1) is some(cell) { sums[cell] += amount }
  }

  // The cells above and to the left both include the one between them, so that's taken off.
  for cell in 0..sums.size {
    invariant every other in 0..cell {
      sums[other] == total_at(layers, other % terrain.width, other / terrain.width)
    }

    invariant every other in cell..sums.size {
      sums[other] == mark_at(layers, other % terrain.width, other / terrain.width)
    }

    (column, row) = (terrain.column_of(cell), terrain.row_of(cell))
    if terrain.cell_at(column - 1, row) is some(left) { sums[cell] += sums[left] }
    if terrain.cell_at(column, row - 1) is some(above) { sums[cell] += sums[above] }
    if terrain.cell_at(column - 1, row - 1) is some(diagonal) { sums[cell] -= sums[diagonal] }
  }

  sums
}

// The largest amount that's laid on each cell, or 0 where no layer is. The rows are halved until
// a layer spans a part of them, and then the columns, so a large layer is only met in a few parts.
pub fn peaks(terrain: Terrain, layers: [Layer]) -> List<u64> {
  claim result.size == terrain.cells.size
  claim every cell in 0..result.size {
    is_peak(result[cell], 0, layers, cell % terrain.width, cell / terrain.width)
  }

  var found = List<u64>()
  found.reserve(terrain.cells.size)
  add_rows(edit found, 0, terrain.height - 1, layers, List.filled(terrain.width, 0))
  found
}

// Adds the peaks of the rows from `top` to `bottom`. `base` has those of the layers that span more.
fn add_rows(edit found: List<u64>, top: Size, bottom: Size, layers: [Layer], base: [u64]) {
  proved require top <= bottom and base.size >= 1 and found.size == top * base.size

  claim found.size == (bottom + 1) * base.size
  claim every cell in 0..(old found).size { found[cell] == (old found)[cell] }
  claim every cell in (old found).size..found.size {
    is_peak(found[cell], base[cell % base.size], layers, cell % base.size, cell / base.size)
  }

  var line = copy base
  spanning = layers.filter(layer => layer.area.top <= top and bottom <= layer.area.bottom)
  raise_columns(edit line, 0, base.size - 1, spanning, 0)

  partial = layers.filter(layer => has_end_within(layer.area.top, layer.area.bottom, top, bottom))
  if partial.is_empty() {
    for row in top..bottom + 1 {
      invariant found.size == row * base.size

      found.extend(line)
    }

    return
  }

  middle = (top + bottom) / 2
  add_rows(edit found, top, middle, partial, line)
  add_rows(edit found, middle + 1, bottom, partial, line)
}

// Raises the columns from `left` to `right` to the layers over them, and to at least `base`.
fn raise_columns(edit line: [u64], left: Size, right: Size, layers: [Layer], base: u64) {
  proved require left <= right < line.size

  claim every column in 0..line.size {
    if left <= column <= right {
      is_column_peak(line[column], max((old line)[column], base), layers, column)
    } else {
      line[column] == (old line)[column]
    }
  }

  var peak = base
  for at, layer in layers {
    invariant base <= peak
    invariant every done in layers[..at] {
      if done.area.left <= left and right <= done.area.right { done.amount <= peak }
    }

    invariant peak == base or any done in layers {
      done.area.left <= left and right <= done.area.right and done.amount == peak
    }

    if layer.area.left <= left and right <= layer.area.right { peak = max(peak, layer.amount) }
  }

  partial = layers.filter(layer => has_end_within(layer.area.left, layer.area.right, left, right))
  if partial.is_empty() {
    if peak == 0 { return }
    for column in left..=right { line[column] = max(line[column], peak) }
    return
  }

  middle = (left + right) / 2
  raise_columns(edit line, left, middle, partial, peak)
  raise_columns(edit line, middle + 1, right, partial, peak)
}

// Whether `first` to `last` takes in some of `low` to `high`, but not all.
fn has_end_within(first: Size, last: Size, low: Size, high: Size) -> Bool {
  low < first <= high or low <= last < high
}
