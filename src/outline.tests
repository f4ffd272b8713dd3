// Each digit is a cell in that band. A corner is shown as its x and y, with ! for a junction.
fn show(rows: [Str], band: Int) -> List<Text> {
  shades = rows.flat_map(row => row.bytes.map(digit => Shade.band(Int(digit - '0'))))
  traced = trace(shades, rows[0].size)
  rings = traced.get(:band(band)) else return []
  rings.map(ring => ring.map(at => "{at.x}{at.y}{if at.is_junction { "!" } else { "" }}").join(" "))
}

test "a region's ring runs clockwise, and a hole's the other way" {
  rows: [Str; 3] = ["000", "010", "000"]
  expect show(rows, 1) == ["11 21 22 12"]
  expect show(rows, 0) == ["00! 10! 20! 30! 31! 32! 33! 23! 13! 03! 02! 01!", "12 22 21 11"]
}

test "cells that touch at a corner have a ring each, and a junction there" {
  expect show(["0000", "0100", "0010", "0000"], 1) == ["11 21 22! 12", "22! 32 33 23"]
}

test "three shades meet at junctions" {
  expect show(["0000", "0120", "0000"], 1) == ["11 21! 22! 12"]
}

type Width = Int where 1 <= it <= 6

table Paint | shade: Shade {
  near      | :band(0)
  far       | :band(1)
  water     | :water
}

test "a shade's rings have each side of its border once" (paints: [Paint; 36], width: Width) {
  shades = paints[..width * 6].map(paint => paint.shade)
  var expected = List<(Text, Int, Int, Int, Int)>(), found = List<(Text, Int, Int, Int, Int)>()
  for cell, shade in shades {
    x = cell % width
    y = cell / width
    if y == 0 or shades[cell - width] != shade { expected.push(("{shade}", x, y, x + 1, y)) }
    if x == width - 1 or shades[cell + 1] != shade {
      expected.push(("{shade}", x + 1, y, x + 1, y + 1))
    }

    if y == 5 or shades[cell + width] != shade {
      expected.push(("{shade}", x + 1, y + 1, x, y + 1))
    }

    if x == 0 or shades[cell - 1] != shade { expected.push(("{shade}", x, y + 1, x, y)) }
  }

  for shade, rings in trace(shades, width) {
    for ring in rings {
      for at, from in ring {
        to = ring[(at + 1) % ring.size]
        found.push(("{shade}", from.x, from.y, to.x, to.y))
      }
    }
  }

  expect found.sorted() == expected.sorted()
}
