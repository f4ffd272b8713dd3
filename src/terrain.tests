test "reads minutes, water and cliffs row by row" {
  terrain = parse("1 20 ~\n^ 0 007\n")
  expect (terrain.width, terrain.height) == (3, 2)
  expect terrain.cells == [:land(1), :land(20), :water, :cliff, :land(0), :land(7)]
}

expect parse("\r\n  1\t 2 \r\n\r\n3 4") == parse("1 2\n3 4\n")

expect parse(each("", " \n\n")) fails :empty
expect parse("1 2\n\n3 {each("-1", "+1", "1.5", "x", "#", "1,2", "~~")}") fails :bad_cell(3, 2)
expect parse("1 2\n3\n") fails :uneven_row(2, 1, 2)
expect parse("1 2\n3 4 5\n") fails :uneven_row(2, 3, 2)

// These two spreadsheets look like text that's allowed, and the owner wants them read that way.
expect parse("1\n\n2\n") == parse("1\n2\n")
expect parse("1 000\t2\n3\t4 000\n") == parse("1 0 2\n3 4 0\n")

// Of two mistakes, the earlier is named.
expect parse("1\t\tx") fails :empty_cell(1, 2)
expect parse("x\t\t1") fails :bad_cell(1, 1)
expect parse("\n \t \n\t\n\nx") fails :empty_cell(2, 1)
expect parse("\t\n\t\t\n") fails :empty

test "costs may be as large as can be added up" {
  expect parse("9223372036854775806 1").cells.size == 2
  expect parse("9223372036854775807\n1") fails :too_costly(2)
  expect parse("9223372036854775808") fails :too_costly(1)
}

test "other cells have the same limit on their costs" {
  terrain = parse("1 1 1")
  expect terrain.with_cells([:land(Int.max_value()), :closed, :land(0)]) is not none
  expect terrain.with_cells([:land(Int.max_value()), :closed, :land(1)]) is none
}

test "neighbors don't wrap around the map's edges" {
  terrain = parse("1 1 1\n1 1 1\n1 1 1")
  expect terrain.neighbors(4) == [1, 3, 5, 7]
  expect terrain.neighbors(2) == [none, 1, none, 5]
  expect terrain.neighbors(6) == [3, none, 7, none]
}

test "any text is read as a full rectangle or refused" (text: Text) {
  terrain = parse(text) catch _ { return }
  expect terrain.cells.size == terrain.width * terrain.height
}

type Cell = land(u32) | water | cliff
type Columns = Int where 1 <= it <= 12

test "a grid of any costs reads back as it was written" (cells: [Cell; 24], width: Columns) {
  var text = "", expected = List<Ground>()
  for at, cell in cells[..24 / width * width] {
    (word, ground): (Text, Ground) = match cell {
      :land(minutes) => ("{minutes}", :land(minutes))
      :water => ("~", :water)
      :cliff => ("^", :cliff)
    }

    text.add(word + if (at + 1) % width == 0 { "\n" } else { " " })
    expected.push(ground)
  }

  terrain = parse(text)
  expect (terrain.width, terrain.height) == (width, 24 / width) and terrain.cells == expected
}

// A spreadsheet of three columns and four rows. Each of its written cells has a different cost.
type Sheet { cells: List<Minutes?> }

// The bits of `pattern` say which cells are written.
fn Sheet.new(pattern: Int) -> Sheet {
  Sheet { cells: List.filled_by(12, at => if (pattern >> at) & 1 == 1 { at } else { none }) }
}

fn Sheet.text(self, padding: Str) -> Text {
  fields = @cells.map(cell => if cell is some(cost) { "{padding}{cost}" } else { "{padding}" })
  fields.chunks(3).map(row => row.join("\t") + "\n").join("")
}

// Whether the written cells are a full rectangle at the top left.
fn Sheet.is_rectangle(self) -> Bool {
  last = @cells.find_last_where(cell => cell is not none) else return false
  for at, cell in @cells {
    if (cell is not none) != (at <= last and at % 3 <= last % 3) { return false }
  }

  true
}

// The first empty cell whose loss would move another left or up.
fn Sheet.first_hole(self) -> Int? {
  for at, cell in @cells {
    end = if at % 3 == 0 { 12 } else { at / 3 * 3 + 3 }
    if cell is none and @cells[at..end].any(later => later is not none) { return at }
  }

  none
}

test "every cell of a spreadsheet keeps its column and row, or the sheet is refused" {
  padding = each("", "  ", "\u{c}")
  for pattern in 1..4096 {
    sheet = Sheet(pattern)
    terrain = parse(sheet.text(padding)) catch _ {
      expect not sheet.is_rectangle()
      continue
    }

    for at, written in sheet.cells {
      expect terrain.cell_at(at % 3, at / 3).map(cell => terrain.cells[cell])
        == written.map(cost => Ground.land(cost))
    }
  }
}

test "a spreadsheet's first hole is named, unless a row above it is uneven" {
  for pattern in 1..4096 {
    sheet = Sheet(pattern)
    hole = sheet.first_hole() else continue
    _ = parse(sheet.text("")) catch e {
      expect e.text() == "line {hole / 3 + 1}, cell {hole % 3 + 1}: this cell is empty"
        or (e is :uneven_row(line, _, _) and line <= hole / 3)
      continue
    }

    panic("a sheet with a hole was accepted")
  }
}
