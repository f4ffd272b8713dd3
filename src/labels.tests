test "labels of one spot take the places around it, until there's no room" {
  var board = Board.new(400)
  board.add_marker(100, 50)
  expect board.place("Farm", 100, 50) == Spot { x: 110, y: 50, anchor: :start }
  expect board.place("Farm", 100, 50) == Spot { x: 90, y: 50, anchor: :end }
  expect board.place("Farm", 100, 50) == Spot { x: 110, y: 34, anchor: :start }
  for _ in 0..3 { expect board.place("Farm", 100, 50) is not none }
  expect board.place("Farm", 100, 50) is none
}

test "a label keeps off other markers and stays on the page" {
  var board = Board.new(400)
  board.add_marker(40, 50)
  expect board.place("Farm", 5, 50) == Spot { x: 15, y: 34, anchor: :start }
  expect board.place("Farm", 395, 50) == Spot { x: 385, y: 50, anchor: :end }
}
