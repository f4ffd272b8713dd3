import ./terrain as terrains
import ./travel

const usual = Bands { width: 20, count: 4 }

test "a band starts at a multiple of the width, and the last has no end" {
  expect [0, 19, 20, 39, 40, 59, 60, 80].map(minutes => usual.index(Minutes(minutes)))
    == [0, 0, 1, 1, 2, 2, 3, 3]
  expect usual.index(Int.max_value()) == 3
  expect Bands { width: 1, count: 1 }.index(5) == 0
}

test "labels give each band's first and last minute" {
  expect [0, 1, 3].map(index => usual.label(index)) == ["0–19 min", "20–39 min", "60+ min"]
  expect Bands { width: 1, count: 9 }.label(2) == "2 min"
  expect Bands { width: Int.max_value(), count: 3 }.label(1)
    == "9223372036854775807–18446744073709551613 min"
}

test "cells with no time are shaded by why they have none" {
  terrain = terrains.parse("1 20 99 ~ 1 ^")
  expect usual.shades(terrain, travel.arrivals(terrain, [0]))
    == [:band(0), :band(1), :band(3), :water, :cut_off, :cliff]
}
