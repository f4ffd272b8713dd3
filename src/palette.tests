import ./bands { Positive }

fn band_colors(count: Positive) -> List<Rgb> {
  fills(List.filled_by(count, index => Shade.band(index)), Bands { width: 1, count }).values()
}

expect band_colors(4).map(hex) == ["#fff3b8", "#fdbb63", "#ec7263", "#a04a86"]
expect band_colors(1).map(hex) == ["#fff3b8"]

test "up to 100 bands each have their own color, darker than the last and unlike the unreachable" {
  for count in 1..=100 {
    colors = band_colors(count)
    expect colors
      .map(color => -(0.2126 * color.r + 0.7152 * color.g + 0.0722 * color.b))
      .is_sorted()
    unreachable = fills([:cut_off, :water, :cliff, :closed], Bands { width: 1, count }).values()
    expect Set.of((colors + unreachable).map(hex)).size == count + 4
  }
}
