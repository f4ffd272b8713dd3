import ./entries { OffTheMap }
import ./terrain as terrains

fn read(text: Str) -> Places { parse(text, terrains.parse("1 1 ~\n^ 1 1")) }

test "reads depots and addresses in the order that they're listed" {
  places = read("""
    # The winter round
    address 3 2 Lot #4
    depot 2 2   Mill\tYard

    address 3 1 Houseboat
    depot 1 1 Église
    """)

  expect places.depots == [Place { name: "Mill Yard", cell: 4 }, Place { name: "Église", cell: 0 }]
  expect places.addresses
    == [Place { name: "Lot #4", cell: 5 }, Place { name: "Houseboat", cell: 2 }]
}

expect read(each("", "address 1 1 Farm")) fails :no_depot
expect read(each("depot 1 1", "shop 1 1 A", "depot x 1 A", "depot 1 1.5 A")) fails :bad_line(1)
expect read("\ndepot {each("3 1", "1 2")} A") fails :impassable_depot(2)

test "a place has to be on the map" {
  position = each("0 1", "1 0", "4 1", "1 3", "-9223372036854775808 1", "1 9223372036854775807")
  expect read("{each("depot", "address")} {position} A") fails OffTheMap {
    line: 1,
    columns: 3,
    rows: 2,
  }
}

test "any text gives places on the map or is refused" (column: Int, row: Int, rest: Text) {
  places = read("depot {column} {row} {rest}") catch _ { return }
  expect (places.depots + places.addresses).all(place => place.cell < 6)
}
