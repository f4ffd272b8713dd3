// Finds room for labels, so that those of nearby places don't hide or pass for each other.
import unicode
import ./markers { square_size }

// Lengths are in pixels.
const half_height = 6
const distance = 10
const line_height = 16
const block_size = 4

// No spot is this far from its marker, so any marker that's as near is in its tile or the next.
const tile_size = distance + line_height

// Where a label starts or ends, and the height of its middle.
pub data Spot { x: Int, y: Int, anchor: Anchor }
pub type Anchor = start | end

// A spot, and how far its label reaches.
data Room { spot: Spot, left: Int, right: Int }

// A marker's center.
data Center { owner: Owner, x: Int, y: Int }

// Keeps track of which blocks of a page's area are taken, which of those hold a depot's square or
// label, and which markers' centers are in each of its tiles.
pub type Board {
  width: Int,
  taken: Set<(Int, Int)> = Set(),
  taken_by_depots: Set<(Int, Int)> = Set(),
  centers: Map<(Int, Int), List<Center>> = Map(),
}

pub type Owner = depot | address

pub fn Board.new(width: Int) -> Board { Board { width } }

// A circle is given as much room as a square.
pub fn Board.add_marker(edit self, owner: Owner, x: Int, y: Int) {
  @fill(owner, blocks(x - square_size / 2, x + square_size / 2, y))
  @centers.get_or_insert(tile_of(x, y), []).push_unique(Center { owner, x, y })
}

// Takes a free spot beside the marker at (x, y), or returns none if there isn't one.
pub fn Board.place(edit self, owner: Owner, words: Str, x: Int, y: Int) -> Spot? {
  rooms = @rooms_beside(words, x, y, margin: 0)
  room = try rooms.first_where(
    room => not room.blocks().any(block => @taken.has(block))
      and @points_to(room.spot, Center { owner, x, y })
  )
  @fill(owner, room.blocks())
  room.spot
}

// For a depot that found no free spot, takes the one that covers the least of the addresses. It may
// reach into the page's margin. Returns none if every spot is off the page, on another depot's
// square or label, or as near to another depot.
pub fn Board.place_over_addresses(edit self, words: Str, x: Int, y: Int, margin: Int) -> Spot? {
  rooms = @rooms_beside(words, x, y, margin)
    .filter(room => not room.blocks().any(block => @taken_by_depots.has(block)))
    .filter(room => @points_to(room.spot, Center { owner: :depot, x, y }))
  room = try rooms.min_by(room => room.blocks().count(block => @taken.has(block)))
  @fill(:depot, room.blocks())
  room.spot
}

// Whether a spot is nearer to `own` than to any marker elsewhere. A depot's label is in bold, so it
// can't pass for an address's.
fn Board.points_to(self, spot: Spot, own: Center) -> Bool {
  (column, row) = tile_of(spot.x, spot.y)
  for down in -1..=1 {
    for across in -1..=1 {
      nearby = @centers.get((column + across, row + down)) else continue
      for other in nearby {
        if other.x == own.x and other.y == own.y { continue }
        if own.owner is :depot and other.owner is :address { continue }
        if other.squared_distance(spot) <= own.squared_distance(spot) { return false }
      }
    }
  }

  true
}

fn Center.squared_distance(self, spot: Spot) -> Int { (@x - spot.x).pow(2) + (@y - spot.y).pow(2) }

fn Board.fill(edit self, owner: Owner, touched: [(Int, Int)]) {
  @taken.extend(touched)
  if owner is :depot { @taken_by_depots.extend(touched) }
}

// Where a label fits within `margin` of the board's sides. The side with more room comes first.
fn Board.rooms_beside(self, words: Str, x: Int, y: Int, margin: Int) -> List<Room> {
  length = words.char_list().sum(character_width)
  anchors: [Anchor; 2] = if x < @width / 2 { [:start, :end] } else { [:end, :start] }
  var rooms = List<Room>()
  for middle in [y, y - line_height, y + line_height] {
    for anchor in anchors {
      left = if anchor is :start { x + distance } else { x - distance - length }
      right = left + length
      if left < -margin or right > @width + margin { continue }
      spot = Spot { x: if anchor is :start { left } else { right }, y: middle, anchor }
      rooms.push(Room { spot, left, right })
    }
  }

  rooms
}

fn Room.blocks(self) -> List<(Int, Int)> { blocks(@left, @right, @spot.y) }

// The viewer chooses the font, so this is a generous guess. It's enough for bold Arial at 13
// pixels.
fn character_width(character: Char) -> Int {
  match character {
    'M' | 'W' | 'm' | '%' | '@' => 13
    'A'..='H' | 'J'..='Z' | 'w' | '&' => 11
    ' '..='~' => 8
    else => match unicode.char_width(character) {
      0 => 0
      1 if unicode.is_letter(character) and not unicode.is_upper(character) => 12
      1 => 15
      else => 17
    }
  }
}

// The blocks that one line of text touches.
fn blocks(left: Int, right: Int, middle: Int) -> List<(Int, Int)> {
  var touched = List<(Int, Int)>()
  for row in block_of(middle - half_height)..=block_of(middle + half_height) {
    for column in block_of(left)..=block_of(right) { touched.push((column, row)) }
  }

  touched
}

fn block_of(pixel: Int) -> Int { pixel.floor_div(block_size) }
fn tile_of(x: Int, y: Int) -> (Int, Int) { (x.floor_div(tile_size), y.floor_div(tile_size)) }
