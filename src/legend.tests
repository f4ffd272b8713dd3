const usual = Bands { width: 20, count: 4 }

test "each color is beside its label, and the unreachable have their own row" {
  legend = draw([:band(1), :band(3), :water], usual, 1000)
  expect legend.height == 2 * row_height
  expect legend.markup.text() == """
    <rect x="0" y="0" width="18" height="18" rx="3" fill="#fdbb63" stroke="#4a1c38"/>
    <text x="24" y="14">20–39 min</text>
    <rect x="114" y="0" width="18" height="18" rx="3" fill="#a04a86" stroke="#4a1c38"/>
    <text x="138" y="14">60+ min</text>
    <rect x="0" y="26" width="18" height="18" rx="3" fill="#a5d2ea" stroke="#35749a"/>
    <text x="24" y="40">Unreachable: water</text>

    """
}

expect draw([:band(0), :band(1), :band(2)], usual, 300).height == 2 * row_height
expect draw([:band(0), :band(1), :band(2)], usual, 330).height == row_height
