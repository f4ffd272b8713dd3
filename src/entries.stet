// How both the places and the closures are written: an entry on each line, whose words are a kind,
// some numbers and then a name.
import ./terrain { Terrain }

// `line` counts from 1, and includes blank lines and comments. There's at least one word.
pub data Entry { line: Int, words: List<Str> }

// Gives one entry at a time, so that a long file's words aren't all held at once.
pub type Entries { lines: List<Str>, lines_read: Size = 0 }

pub fn Entries.new(text: Str) -> Entries { Entries { lines: text.lines() } }

pub Entries is Iterator {
  fn next(edit self) -> Entry? {
    while @lines_read < @lines.size {
      text = @lines[@lines_read]
      @lines_read += 1
      if text.is_blank() or text.trim().starts_with("#") { continue }
      return Entry { line: @lines_read, words: text.words().list() }
    }

    none
  }
}

pub data OffTheMap { line: Int, columns: Int, rows: Int }

pub OffTheMap is Shown {
  fn text(self) -> Text {
    "line {@line}: the map only has columns 1 to {@columns} and rows 1 to {@rows}"
  }
}

// The cell whose column is the word at `at` and whose row is the next, or none if they aren't whole
// numbers. Columns and rows count from 1 at the top left.
pub fn Entry.cell(self, at: Size, terrain: Terrain) -> Size? {
  column = try @words[at].to_int()
  row = try @words[at + 1].to_int()
  terrain.numbered_cell(column, row)
    else fail OffTheMap { line: @line, columns: terrain.width, rows: terrain.height }
}

// A name runs from the word at `at` to the end of the line, with one space between its words.
pub fn Entry.name(self, at: Size) -> Text { @words[at..].join(" ") }
