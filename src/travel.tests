import ./samples { Sample }
import ./terrain as terrains

// Shows each cell as its minutes and its depot's letter, or as a dash.
fn show(grid: Str, depots: [Size]) -> Text {
  cells = arrivals(terrains.parse(grid), depots).map(found => {
    arrival = found else return "-"
    "{arrival.minutes}{Char(u8(arrival.depot + 'a'))}"
  })

  cells.join(" ")
}

test "a step costs the cell that it enters" { expect show("7 2 5", [0]) == "0a 2a 7a" }

test "a longer way round may be quicker" { expect show("1 9 1\n1 1 1", [0]) == "0a 9a 4a 1a 2a 3a" }

test "water and cliffs cut land off, even where they only touch at a corner" {
  expect show("1 ~\n^ 1", [0]) == "0a - - -"
}

test "a tie goes to the depot that's listed first" {
  expect show("1 1 1", [0, 2]) == "0a 1a 0b"
  expect show("1 1 1", [2, 0]) == "0b 1a 0a"
  expect show("1 1", [0, 0]) == "0a 1a"
}

test "a depot serves its own cell and what's behind it, even if another gets there for free" {
  expect show("0 0 0 1", [0, 2]) == "0a 0a 0b 1b"
}

test "the largest time that a terrain allows" {
  expect show("0 9223372036854775806 1", [0]) == "0a 9223372036854775806a 9223372036854775807a"
}

test "times and depots match the model" (sample: Sample) {
  found = arrivals(terrains.parse(sample.terrain_text()), sample.depots())
  for cell, expected in sample.nearest() {
    expect found[cell].map(arrival => (Int(arrival.minutes), Int(arrival.depot))) == expected
  }
}

test "every time adds up along a chain that leads back to its depot" (sample: Sample) {
  found = arrivals(terrains.parse(sample.terrain_text()), sample.depots())
  for end in 0..sample.cell_count() {
    arrival = found[end] else continue
    var cell: Size = end, minutes: Int = arrival.minutes, steps = 0
    while found[cell]?.previous is some(previous) {
      expect sample.are_adjacent(previous, cell)
      minutes -= sample.tile(cell).cost else panic("the chain crosses water or a cliff")
      expect found[previous]?.minutes == minutes
      cell = previous
      steps += 1
      expect steps < sample.cell_count()
    }

    expect minutes == 0 and cell == sample.depots()[arrival.depot]
  }
}
