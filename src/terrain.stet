// The grid of terrain costs, and the file that it's read from.

pub type Minutes = Int where it >= 0

// Land holds the minutes that it takes to cross. Only a closure makes land `closed`.
pub type Ground = land(Minutes) | water | cliff | closed

// A cell is named by its index in `cells`, which go row by row from the top left.
pub type Terrain {
  pub readonly width: Size,
  pub readonly height: Size,
  pub readonly cells: List<Ground>,
}
  claim @width >= 1 and @height >= 1 and @cells.size == @width * @height
  claim total_cost(@cells) <= Int.max_value()  // So no travel time can overflow.

pub spec fn total_cost(cells: [Ground]) -> Int {
  cells.sum(ground => if ground is :land(minutes) { minutes } else { 0 })
}

pub type TerrainError =
  | empty
  | bad_cell(line: Int, column: Int)
  | empty_cell(line: Int, column: Int)
  | uneven_row(line: Int, found: Int, expected: Int)
  | too_costly(line: Int)

pub TerrainError is Shown {
  fn text(self) -> Text {
    match self {
      :empty => "the terrain has no cells"
      :bad_cell(line, column) =>
        "line {line}, cell {column}: expected whole minutes, ~ for water or ^ for a cliff"
      :empty_cell(line, column) => "line {line}, cell {column}: this cell is empty"
      :uneven_row(line, found, expected) =>
        "line {line}: this row has {found.with_noun("cell", "cells")}, but the first has {expected}"
      :too_costly(line) => "line {line}: the costs add up to more than {Int.max_value()} minutes"
    }
  }
}

// Reads a row from each line that isn't blank. There are no comments, since people write # for a
// wall, and a row that began with one would vanish.
//
// A spreadsheet ends each cell with a tab, even an empty one. Skipping that cell would shift the
// rest of its row left, and skipping a row of them would shift the later rows up.
pub fn parse(text: Str) -> Terrain {
  var cells = List<Ground>(), width: Size = 0, height: Size = 0, total = 0
  var first_empty_row: Int? = none
  for index, row in text.lines() {
    invariant total == total_cost(cells)

    line = index + 1
    if row.is_blank() {
      if row.has('\t') and first_empty_row is none { first_empty_row = line }
      continue
    }

    if first_empty_row is some(above) { fail TerrainError.empty_cell(above, 1) }
    var found: Size = 0, follows_empty_cell = false
    for field in row.split('\t') {
      invariant cells.size == width * height + found

      if field.trim().is_empty() { follows_empty_cell = true }
      for word in field.words() {
        invariant total == total_cost(cells)

        found += 1
        if follows_empty_cell { fail TerrainError.empty_cell(line, found) }
        ground = parse_ground(word, line, found)

        // A quickest route crosses no cell twice, so if the total fits, every travel time does.
        if ground is :land(cost) {
          total = total.checked_add(cost) else fail TerrainError.too_costly(line)
        }

        cells.push(ground)
      }
    }

    if height == 0 { width = found }
    if found != width { fail TerrainError.uneven_row(line, found, width) }
    height += 1
  }

  if cells.is_empty() { fail TerrainError.empty }
  Terrain { width, height, cells }
}

fn parse_ground(word: Str, line: Int, column: Int) -> Ground {
  if word == "~" { return :water }
  if word == "^" { return :cliff }
  if not word.bytes.all(byte => byte.is_digit()) { fail TerrainError.bad_cell(line, column) }
  :land(word.to_int() else fail TerrainError.too_costly(line))
}

// This map with other ground in its cells, or none if they cost more than a terrain may.
pub fn Terrain.with_cells(self, take cells: List<Ground>) -> Terrain? {
  require cells.size == @cells.size

  claim (result is none) == (total_cost(cells) > Int.max_value())
  claim if result is some(other) { other.width == @width and other.cells == cells }

  var total = 0
  for ground in cells {
    if ground is :land(cost) { total = try total.checked_add(cost) }
  }

  Terrain { width: @width, height: @height, cells }
}

// The cell at a column and row that count from 0, or none if that's off the map.
pub fn Terrain.cell_at(self, column: Int, row: Int) -> Size? {
  claim (result is not none) == (0 <= column < @width and 0 <= row < @height)
  claim if result is some(cell) {
    cell < @cells.size and cell % @width == column and cell / @width == row
  }

  if 0 <= column < @width and 0 <= row < @height { row * @width + column } else { none }
}

// The cell at a column and row as people write them, which count from 1.
pub fn Terrain.numbered_cell(self, column: Int, row: Int) -> Size? {
  if column >= 1 and row >= 1 { @cell_at(column - 1, row - 1) } else { none }
}

pub fn Terrain.column_of(self, cell: Size) -> Size { cell % @width }
pub fn Terrain.row_of(self, cell: Size) -> Size { cell / @width }

pub spec fn Terrain.is_land(self, cell: Int) -> Bool {
  0 <= cell < @cells.size and @cells[cell] is :land(_)
}

// What a step into this cell costs. It only means something for land.
pub spec fn Terrain.cost(self, cell: Int) -> Int {
  if 0 <= cell < @cells.size and @cells[cell] is :land(minutes) { minutes } else { 0 }
}

// Whether both cells are on the map, and share a side.
pub spec fn Terrain.are_adjacent(self, a: Int, b: Int) -> Bool {
  opaque
  across = a % @width - b % @width
  down = a / @width - b / @width
  0 <= a < @cells.size
    and 0 <= b < @cells.size
    and ((across == 0 and (down == 1 or down == -1))
      or (down == 0 and (across == 1 or across == -1)))
}

// The cells that share a side with this one.
pub fn Terrain.neighbors(self, cell: Size) -> [Size?; 4] {
  require cell < @cells.size

  claim every side in 0..4 {
    if result[side] is some(other) { other < @cells.size and @are_adjacent(cell, other) }
  }

  claim every other: Size {
    if @are_adjacent(cell, other) {
      result[0] == other or result[1] == other or result[2] == other or result[3] == other
    }
  }

  column = @column_of(cell)
  row = @row_of(cell)
  [
    @cell_at(column, row - 1),
    @cell_at(column - 1, row),
    @cell_at(column + 1, row),
    @cell_at(column, row + 1),
  ]
}
