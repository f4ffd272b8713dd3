// A whole run's inputs, made from a sample, and what the model says that its map should show.
import ./bands { Shade }
import ./palette
import ./samples { Sample, Tile }

// Columns and rows of water that lie to the left of the sample and above it. They make a map large
// enough to be drawn with smaller cells, and put the sample where a wrong scale shows most.
pub table Sea | columns: Size | rows: Size {
  absent      | 0             | 0
  narrow      | 24            | 1
  wide        | 260           | 0
  tall        | 1             | 137
}

pub type Few = Int where 1 <= it <= 5
pub type BandCount = Int where 1 <= it <= 20

pub type Delay = Int where 0 <= it <= 4

// It may be less than a tile's cost, or more than any.
pub type Pace = Int where 0 <= it <= 10

// A line of a closures file. Each u8 picks a corner cell or a depot, and `block` closes one cell.
pub type Closure = close(u8, u8) | block(u8) | slow(u8, u8, Delay) | crawl(u8, u8, Pace) | shut(u8)

pub type Going = closed | delayed(Int) | paced(Int)

// Two opposite corners among the sample's cells, and the going between them.
pub data Rectangle { name: Text, corners: (Size, Size), going: Going }

pub data Job {
  sample: Sample,
  sea: Sea,
  address_picks: List<u8>,
  band_width: Few,
  band_count: BandCount,
  closure_picks: List<Closure> = [],
  has_namesakes: Bool = false,
}

// It has four bands, a tie and routes that join, and addresses on an island, a cliff and a depot.
pub fn Job.example(sea: Sea) -> Job {
  rows: [Str; 4] = ["1 1 3 9 ~ 1", "1 ^ 2 9 ~ ~", "1 2 2 2 1 1", "0 9 9 3 2 1"]
  words = rows.flat_map(row => row.words().list())
  var tiles = [Tile.water; 36]
  for cell, word in words {
    tiles[cell] = Tile.all.first_where(tile => tile.word == word) else panic("no such tile")
  }

  sample = Sample { width: 6, height: 4, tiles, first_depot: 0, others: [23] }
  Job { sample, sea, address_picks: [3, 2, 5, 7, 19, 14, 23], band_width: 2, band_count: 4 }
}

pub fn Job.columns(self) -> Int { @sea.columns + @sample.width }
pub fn Job.rows(self) -> Int { @sea.rows + @sample.height }

// Up to eight of the sample's cells, which may repeat.
pub fn Job.addresses(self) -> List<Size> {
  @address_picks.first_items(8).map(pick => @picked_cell(pick))
}

// The column and row on the whole map of one of the sample's cells. They count from 0.
pub fn Job.position(self, cell: Size) -> (Int, Int) {
  (@sea.columns + cell % @sample.width, @sea.rows + cell / @sample.width)
}

pub fn Job.terrain_text(self) -> Text {
  shore = @sample.terrain_text().lines().map(row => "{"~ ".repeat(@sea.columns)}{row}\n")
  "{"~ ".repeat(@columns())}\n".repeat(@sea.rows) + shore.join("")
}

pub fn Job.depot_name(self, depot: Int) -> Text {
  "D{if @has_namesakes { depot % 2 } else { depot }}"
}

pub fn Job.places_text(self) -> Text {
  var text = ""
  for depot, cell in @sample.depots() {
    (column, row) = @position(cell)
    text.add("depot {column + 1} {row + 1} {@depot_name(depot)}\n")
  }

  for address, cell in @addresses() {
    (column, row) = @position(cell)
    text.add("address {column + 1} {row + 1} A{address}\n")
  }

  text
}

// The places file, with an address on each of the sample's cells in place of the job's own.
pub fn Job.places_everywhere(self) -> Text {
  var text = Job { ..self, address_picks: [] }.places_text()
  for cell in 0..@sample.cell_count() {
    (column, row) = @position(cell)
    text.add("address {column + 1} {row + 1} A{cell}\n")
  }

  text
}

// Up to five lines, so that some land stays open.
fn Job.closures(self) -> [Closure] { @closure_picks.first_items(5) }

fn Job.picked_cell(self, pick: u8) -> Size { Size(Int(pick) % @sample.cell_count()) }

pub fn Job.rectangles(self) -> List<Rectangle> {
  var rectangles = List<Rectangle>()
  for at, closure in @closures() {
    (a, b, going): (u8, u8, Going) = match closure {
      :close(first, second) => (first, second, :closed)
      :block(only) => (only, only, :closed)
      :slow(first, second, minutes) => (first, second, :delayed(minutes))
      :crawl(first, second, minutes) => (first, second, :paced(minutes))
      :shut(_) => continue
    }

    rectangles.push(Rectangle { name: "Z{at}", corners: (@picked_cell(a), @picked_cell(b)), going })
  }

  rectangles
}

fn Job.shut_names(self) -> List<Text> {
  @closures().filter_map(closure => {
    :shut(pick) = closure else return none
    @depot_name(Int(pick) % @sample.depots().size)
  })
}

pub fn Job.closures_text(self) -> Text {
  var text = ""
  for rectangle in @rectangles() {
    (a, b) = (@position(rectangle.corners.0), @position(rectangle.corners.1))
    corners = "{a.0 + 1} {a.1 + 1} {b.0 + 1} {b.1 + 1}"
    text.add(match rectangle.going {
      :delayed(minutes) => "slow {corners} {minutes} {rectangle.name}\n"
      :paced(minutes) => "crawl {corners} {minutes} {rectangle.name}\n"
      :closed => "close {corners} {rectangle.name}\n"
    })
  }

  text + @shut_names().map(name => "shut {name}\n").join("")
}

fn is_between(value: Int, a: Int, b: Int) -> Bool { a <= value <= b or b <= value <= a }

// What it costs to enter a cell today, or none if nobody can. It's never less than usual.
pub fn Job.cost(self, cell: Size) -> Int? {
  usual = try @sample.tile(cell).cost
  var delay = 0, slowest = usual
  (column, row) = @position(cell)
  for rectangle in @rectangles() {
    (a, b) = (@position(rectangle.corners.0), @position(rectangle.corners.1))
    if not (is_between(column, a.0, b.0) and is_between(row, a.1, b.1)) { continue }
    match rectangle.going {
      :closed => return none
      :delayed(minutes) => delay += minutes
      :paced(minutes) => slowest = max(slowest, minutes)
    }
  }

  slowest + delay
}

pub fn Job.is_shut(self, depot: Int) -> Bool {
  @shut_names().has(@depot_name(depot)) or @cost(@sample.depots()[depot]) is none
}

// Each cell's minutes today from the nearest open depot, and its position among all the depots.
pub fn Job.nearest(self) -> List<(Int, Int)?> {
  depots = @sample.depots()
  @sample.nearest_with(
    List.filled_by(@sample.cell_count(), cell => @cost(cell)),
    List.filled_by(depots.size, depot => if @is_shut(depot) { none } else { some(depots[depot]) }),
  )
}

// The shade of each of the sample's cells.
pub fn Job.shades(self) -> List<Shade> {
  nearest = @nearest()
  List.filled_by(nearest.size, cell => match (nearest[cell], @sample.tile(cell)) {
    (some((minutes, _)), _) => :band(min(minutes / @band_width, @band_count - 1))
    (none, :water) => :water
    (none, :cliff) => :cliff
    (none, _) if @cost(cell) is none => :closed
    (none, _) => :cut_off
  })
}

// With over 10 bands asked for, the k on the map take the colors that asking for k would give.
pub fn Job.color(self, shade: Shade) -> Text {
  match shade {
    :band(index) if @band_count <= 10 => band_color(index, @band_count)
    :band(index) => {
      on_map = Set.of(@shades()).filter_map(other => if other is :band(at) { at } else { none })
      band_color(on_map.count(other => other < index), on_map.size)
    }
    :cut_off => "#dcdfe2"
    :water => "#a5d2ea"
    :cliff => "#666c74"
    :closed => "#16998a"
  }
}

fn band_color(position: Int, count: Int) -> Text {
  palette.hex(palette.band_color(position, count))
}
