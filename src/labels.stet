// Finds room for labels, so that those of nearby places don't hide each other.
import unicode

// Lengths are in pixels.
const half_height = 6
const marker_radius = 6
const distance = 10
const line_height = 16
const block_size = 4

// Where a label starts or ends, and the height of its middle.
pub data Spot { x: Int, y: Int, anchor: Anchor }
pub type Anchor = start | end

// Keeps track of which blocks of a page's area are taken.
pub type Board { width: Int, taken: Set<(Int, Int)> = Set() }

pub fn Board.new(width: Int) -> Board { Board { width } }

pub fn Board.add_marker(edit self, x: Int, y: Int) {
  @taken.extend(blocks(x - marker_radius, x + marker_radius, y))
}

// Takes a free spot beside the marker at (x, y), or returns none if there isn't one. It tries the
// side with more room first.
pub fn Board.place(edit self, words: Str, x: Int, y: Int) -> Spot? {
  length = words.char_list().sum(character_width)
  anchors: [Anchor; 2] = if x < @width / 2 { [:start, :end] } else { [:end, :start] }
  for middle in [y, y - line_height, y + line_height] {
    for anchor in anchors {
      left = if anchor is :start { x + distance } else { x - distance - length }
      if left < 0 or left + length > @width { continue }
      wanted = blocks(left, left + length, middle)
      if wanted.any(block => @taken.has(block)) { continue }
      @taken.extend(wanted)
      return Spot { x: if anchor is :start { left } else { left + length }, y: middle, anchor }
    }
  }

  none
}

// The viewer chooses the font, so this is a generous guess. It's enough for bold Arial at 13
// pixels.
fn character_width(character: Char) -> Int {
  match character {
    'M' | 'W' | 'm' | '%' | '@' => 13
    'A'..='H' | 'J'..='Z' | 'w' | '&' => 11
    ' '..='~' => 8
    else => match unicode.char_width(character) {
      0 => 0
      1 if unicode.is_letter(character) and not unicode.is_upper(character) => 12
      1 => 15
      else => 17
    }
  }
}

// The blocks that one line of text touches.
fn blocks(left: Int, right: Int, middle: Int) -> List<(Int, Int)> {
  var touched = List<(Int, Int)>()
  for row in block_of(middle - half_height)..=block_of(middle + half_height) {
    for column in block_of(left)..=block_of(right) { touched.push((column, row)) }
  }

  touched
}

fn block_of(pixel: Int) -> Int { pixel.floor_div(block_size) }
