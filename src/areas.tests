import ./samples { Sample, flat_land }
import ./terrain as terrains

test "any two opposite corners give the same area" {
  terrain = terrains.parse("1 1 1\n1 1 1\n1 1 1")
  (a, b) = each((1, 5), (5, 1), (2, 4), (4, 2))
  expect between(terrain, Size(a), Size(b)) == Area { left: 1, top: 0, right: 2, bottom: 1 }
}

test "layers add up where they overlap, and don't wrap around the map's edges" {
  terrain = terrains.parse("1 1 1\n1 ~ 1\n1 1 1")
  layers = [
    Layer { area: between(terrain, 1, 5), amount: 3 },
    Layer { area: between(terrain, 4, 6), amount: 10 },
  ]

  expect totals(terrain, layers) == [0, 3, 3, 10, 13, 3, 10, 10, 0]
}

test "each cell gets the sum of the layers over it" (sample: Sample, picks: List<(u8, u8, u64)>) {
  terrain = terrains.parse(sample.terrain_text())
  count = sample.cell_count()
  layers = picks.map(((a, b, amount)) => Layer {
    area: between(terrain, Size(Int(a) % count), Size(Int(b) % count)),
    amount,
  })

  var expected = List.filled(count, i128(0))
  for layer in layers {
    for row in layer.area.top..=layer.area.bottom {
      for column in layer.area.left..=layer.area.right {
        expected[row * sample.width + column] += i128(layer.amount)
      }
    }
  }

  expect totals(terrain, layers) == expected
}

test "the largest layer counts where they overlap, and one of 0 is the same as none" {
  terrain = terrains.parse("1 1 1\n1 ~ 1\n1 1 1")
  layers = [
    Layer { area: between(terrain, 1, 5), amount: 3 },
    Layer { area: between(terrain, 4, 6), amount: 10 },
    Layer { area: between(terrain, 5, 8), amount: 0 },
  ]

  expect peaks(terrain, layers) == [0, 3, 3, 10, 10, 3, 10, 10, 0]
}

type Side = Int where 1 <= it <= 20

test "each cell gets the largest of the layers over it" (
  width: Side,
  height: Side,
  picks: List<(u16, u16, u64)>,
) {
  terrain = terrains.parse(flat_land(width, height))
  count = width * height
  layers = picks.map(((a, b, amount)) => Layer {
    area: between(terrain, Size(Int(a) % count), Size(Int(b) % count)),
    amount,
  })

  var expected = List.filled(count, u64(0))
  for layer in layers.sorted_by(layer => layer.amount) {
    for row in layer.area.top..=layer.area.bottom {
      for column in layer.area.left..=layer.area.right {
        expected[row * width + column] = layer.amount
      }
    }
  }

  expect peaks(terrain, layers) == expected
}
