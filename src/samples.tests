// Small generated maps, and a slow model of travel on them that shares no code with the program.

// A terrain file in which every cell takes a minute.
pub fn flat_land(columns: Int, rows: Int) -> Text { "{"1 ".repeat(columns)}\n".repeat(rows) }

// There are few costs, so that ties are common.
pub table Tile | word: Str | cost: Int? {
  free         | "0"       | 0
  road         | "1"       | 1
  track        | "2"       | 2
  field        | "3"       | 3
  marsh        | "9"       | 9
  water        | "~"       | none
  cliff        | "^"       | none
}

pub type Side = Int where 1 <= it <= 6
pub data Sample { width: Side, height: Side, tiles: [Tile; 36], first_depot: u8, others: List<u8> }

pub fn Sample.cell_count(self) -> Size { @width * @height }

// From one to four depots, which may share a cell.
pub fn Sample.depots(self) -> List<Size> {
  picks: List<u8> = [@first_depot]
  (picks + copy @others.first_items(3)).map(pick => Size(Int(pick) % @cell_count()))
}

// Where a depot falls on water or a cliff, there's a road instead.
pub fn Sample.tile(self, cell: Size) -> Tile {
  if @tiles[cell].cost is none and @depots().has(cell) { :road } else { @tiles[cell] }
}

pub fn Sample.terrain_text(self) -> Text {
  var text = ""
  for cell in 0..@cell_count() {
    text.add(@tile(cell).word)
    text.add(if (cell + 1) % @width == 0 { "\n" } else { " " })
  }

  text
}

pub fn Sample.are_adjacent(self, a: Size, b: Size) -> Bool {
  (a % @width - b % @width).abs() + (a / @width - b / @width).abs() == 1
}

// The minutes from one depot to each cell, by trying every step until nothing improves.
fn Sample.minutes_from(self, start: Size, costs: [Int?], depots: [Size?]) -> List<Int?> {
  var best: List<Int?> = List.filled(@cell_count(), none), has_improved = true
  best[start] = 0
  while has_improved {
    has_improved = false
    for from in 0..@cell_count() {
      so_far = best[from] else continue
      for to in 0..@cell_count() {
        if not @are_adjacent(from, to) or depots.has(to) { continue }
        cost = costs[to] else continue
        if best[to] is some(known) and known <= so_far + cost { continue }
        best[to] = so_far + cost
        has_improved = true
      }
    }
  }

  best
}

// Each cell's minutes from the nearest depot, and which depot that is.
pub fn Sample.nearest(self) -> List<(Int, Int)?> {
  costs = List.filled_by(@cell_count(), cell => @tile(cell).cost)
  @nearest_with(costs, @depots().map(cell => some(cell)))
}

// The same with other costs and depots. A cell that can't be entered is none, as is a shut depot.
pub fn Sample.nearest_with(self, costs: [Int?], depots: [Size?]) -> List<(Int, Int)?> {
  var nearest: List<(Int, Int)?> = List.filled(@cell_count(), none)
  for depot, open in depots {
    start = open else continue
    for cell, time in @minutes_from(start, costs, depots) {
      minutes = time else continue
      if nearest[cell] is some((known, _)) and known <= minutes { continue }
      nearest[cell] = (minutes, depot)
    }
  }

  nearest
}
