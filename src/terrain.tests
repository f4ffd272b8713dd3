test "reads minutes, water and cliffs row by row" {
  terrain = parse("1 20 ~\n^ 0 007\n")
  expect (terrain.width, terrain.height) == (3, 2)
  expect terrain.cells == [:land(1), :land(20), :water, :cliff, :land(0), :land(7)]
}

expect parse("\r\n  1\t 2 \r\n\r\n3 4") == parse("1 2\n3 4\n")

expect parse(each("", " \n\n")) fails :empty
expect parse("1 2\n\n3 {each("-1", "+1", "1.5", "x", "#", "1,2", "~~")}") fails :bad_cell(3, 2)
expect parse("1 2\n3\n") fails :uneven_row(2, 1, 2)
expect parse("1 2\n3 4 5\n") fails :uneven_row(2, 3, 2)

test "costs may be as large as can be added up" {
  expect parse("9223372036854775806 1").cells.size == 2
  expect parse("9223372036854775807\n1") fails :too_costly(2)
  expect parse("9223372036854775808") fails :too_costly(1)
}

test "neighbors don't wrap around the map's edges" {
  terrain = parse("1 1 1\n1 1 1\n1 1 1")
  expect terrain.neighbors(4) == [1, 3, 5, 7]
  expect terrain.neighbors(2) == [none, 1, none, 5]
  expect terrain.neighbors(6) == [3, none, 7, none]
}

test "any text is read as a full rectangle or refused" (text: Text) {
  terrain = parse(text) catch _ { return }
  expect terrain.cells.size == terrain.width * terrain.height
}

type Cell = land(u32) | water | cliff
type Columns = Int where 1 <= it <= 12

test "a grid of any costs reads back as it was written" (cells: [Cell; 24], width: Columns) {
  var text = "", expected = List<Ground>()
  for at, cell in cells[..24 / width * width] {
    (word, ground): (Text, Ground) = match cell {
      :land(minutes) => ("{minutes}", :land(minutes))
      :water => ("~", :water)
      :cliff => ("^", :cliff)
    }

    text.add(word + if (at + 1) % width == 0 { "\n" } else { " " })
    expected.push(ground)
  }

  terrain = parse(text)
  expect (terrain.width, terrain.height) == (width, 24 / width) and terrain.cells == expected
}
