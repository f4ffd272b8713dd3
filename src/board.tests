import ./typesetting

test "labels of one spot take the places around it, until there's no room" {
  var board = Board.new(400)
  board.add_marker(:address, 100, 50)
  expect board.place(:address, "Farm", 100, 50) == Spot { x: 110, y: 50, anchor: :start }
  expect board.place(:address, "Farm", 100, 50) == Spot { x: 90, y: 50, anchor: :end }
  expect board.place(:address, "Farm", 100, 50) == Spot { x: 110, y: 34, anchor: :start }
  for _ in 0..3 { expect board.place(:address, "Farm", 100, 50) is not none }
  expect board.place(:address, "Farm", 100, 50) is none
}

test "a label keeps off other markers and stays on the page" {
  var board = Board.new(400)
  board.add_marker(:address, 40, 50)
  expect board.place(:address, "Farm", 5, 50) == Spot { x: 15, y: 34, anchor: :start }
  expect board.place(:address, "Farm", 395, 50) == Spot { x: 385, y: 50, anchor: :end }
}

test "a label doesn't take a spot that's as near to another marker, unless it's on the same cell" {
  // At the page's edge, with its level spot taken, the label tries the line above and then below.
  for (other_y, middle) in [(17, 34), (18, 66), (50, 34)] {
    var board = Board.new(400)
    for (x, y) in [(5, 50), (40, 50), (5, other_y)] { board.add_marker(:address, x, y) }
    expect board.place(:address, "Farm", 5, 50) == Spot { x: 15, y: middle, anchor: :start }
  }
}

test "only other depots keep a depot's label from a spot, even one over addresses" {
  for (other, middle) in [(Owner.address, 34), (Owner.depot, 66)] {
    var board = Board.new(400)
    board.add_marker(:depot, 40, 50)
    board.add_marker(other, 5, 18)
    var crowded = copy board
    expect board.place(:depot, "Yard", 5, 50)?.y == middle
    expect crowded.place_over_addresses("Yard", 5, 50, 0)?.y == middle
  }
}

type Offset = Int where -40 <= it <= 40

test "a label takes the first free spot that's nearest its marker, wherever the tiles' edges are" (
  owner: Owner,
  center: (Offset, Offset),
  others: [(Owner, Offset, Offset); 5],
) {
  (x, y) = (200 + center.0, center.1)
  var board = Board.new(400)
  board.add_marker(owner, x, y)
  for (kind, across, down) in others { board.add_marker(kind, x + across, y + down) }

  rivals = others.filter(
    ((kind, across, down)) => (across, down) != (0, 0) and (owner is :address or kind is :depot)
  )
  expected = board.rooms_beside("Farm", x, y, 0)
    .filter(room => not room.blocks().any(block => board.taken.has(block)))
    .map(room => room.spot)
    .filter(spot => {
      (right, below) = (spot.x - x, spot.y - y)
      rivals.all(
        ((_, across, down)) => right.pow(2) + below.pow(2)
          < (right - across).pow(2) + (below - down).pow(2)
      )
    })

  expect board.place(owner, "Farm", x, y) == expected.first()
}

test "a depot's label covers as little of the addresses as it can, and never a depot's label" {
  var board = Board.new(400)
  for y in [34, 50, 66] {
    for x in [60, 80, 120] { board.add_marker(:address, x, y) }
  }

  board.add_marker(:address, 140, 50)
  expect board.place(:depot, "Yard", 100, 50) is none
  spots = List.filled_by(7, _ => board.place_over_addresses("Yard", 100, 50, 0))
  expect spots[0] == Spot { x: 110, y: 34, anchor: :start }
  expect Set.of(spots[..6].filter_map(spot => spot)).size == 6 and spots[6] is none
}

test "a depot's label may reach the page's edge, and no further" {
  // The label is 35 pixels long, so on the right it ends at 65.
  var board = Board.new(41)
  expect board.place(:depot, "Yard", 20, 50) is none
  expect board.place_over_addresses("Yard", 20, 50, 23) is none
  expect board.place_over_addresses("Yard", 20, 50, 24) == Spot { x: 30, y: 50, anchor: :start }
}

// With a marker at the page's edge, there's only one side for the label, and it's a pixel too
// short.
fn check_gets_its_room(name: Str) {
  room = typesetting.width(name, 13).ceil().to_int() else panic("a width is finite")
  var tight = Board.new(distance + room - 1), roomy = Board.new(distance + 3 * room)
  expect tight.place(:address, name, 0, 50) is none
  expect roomy.place(:address, name, 0, 50) is not none
}

test "a label takes at least the room that each of its characters needs" {
  for character in typesetting.measured_characters() {
    check_gets_its_room("{character}".repeat(20))
  }
}

test "a label takes at least the room that any name needs" (picks: List<u8>) {
  characters = typesetting.measured_characters()
  name = picks.first_items(30).map(pick => "{characters[Int(pick) % characters.size]}").join("")
  check_gets_its_room(name)
}
