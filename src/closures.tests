import ./entries { OffTheMap }
import ./terrain as terrains

fn read(text: Str) -> Closures {
  depots = [Place { name: "North Gate", cell: 0 }, Place { name: "Yard", cell: 4 }]
  parse(text, terrains.parse("1 1 ~\n^ 1 1"), depots)
}

test "reads closed and slow rectangles, and the names of shut depots" {
  closures = read("""
    # After the storm
    close 3 1 2 2   Mill\tBridge

      # and all week
    slow 1 2 1 2 007 Lot #4
    shut\tNorth   Gate
    shut North Gate
    """)

  expect closures.zones == [
    Zone {
      name: "Mill Bridge",
      area: Area { left: 1, top: 0, right: 2, bottom: 1 },
      effect: :close,
    },
    Zone {
      name: "Lot #4",
      area: Area { left: 0, top: 1, right: 0, bottom: 1 },
      effect: :slow(7, "7"),
    },
  ]

  expect closures.shut_names.keys() == ["North Gate"]
}

expect read(each("", " \n\t\n", "# Nothing today")) == Closures {}

test "a delay is any whole number from 0 up" {
  expect read("slow 1 1 1 1 00 Fog").zones[0].effect == :slow(0, "0")
  expect read("slow 1 1 1 1 0100000000000000000000 Ice").zones[0].effect
    == :slow(u64.max_value(), "100000000000000000000")
  expect read("slow 1 1 1 1 {each("-1", "-0", "+3", "1.5", "Deep")} Snow") fails :bad_line(1)
}

test "a crawl is written like a delay" {
  expect read("crawl\t3 2  2 1 05 Road   works").zones == [
    Zone {
      name: "Road works",
      area: Area { left: 1, top: 0, right: 2, bottom: 1 },
      effect: :crawl(5, "5"),
    },
  ]

  expect read("crawl 1 1 1 1 00 Fog").zones[0].effect == :crawl(0, "0")
  expect read("crawl 1 1 1 1 0100000000000000000000 Ice").zones[0].effect
    == :crawl(u64.max_value(), "100000000000000000000")
  expect read("crawl 1 1 1 1 {each("-1", "-0", "+3", "1.5", "Road")} works") fails :bad_line(1)
}

test "any other line is refused" {
  entry = each(
    "close 1 1 1 1",
    "close 1 1 1 Mill Bridge",
    "close 1 1.5 1 1 Ford",
    "Close 1 1 1 1 Ford",
    "slow 1 1 1 1 3",
    "slow 1 1 x 1 3 Snow",
    "crawl 1 1 1 1 3",
    "crawl 1 1 x 1 3 Market",
    "Crawl 1 1 1 1 3 Market",
    "shut",
    "depot 1 1 Yard",
  )

  expect read("\n{entry}") fails :bad_line(2)
}

test "both corners have to be on the map" {
  corner = each("0 1", "1 0", "4 1", "1 3", "-9223372036854775808 1", "1 9223372036854775807")
  corners = each("{corner} 1 1", "1 1 {corner}")
  expect read("{each("close", "slow", "crawl")} {corners} 3 Ford") fails OffTheMap {
    line: 1,
    columns: 3,
    rows: 2,
  }
}

expect read("shut {each("North", "north gate", "North Gate Annex")}") fails :unknown_depot(1)

// Of two mistakes, the earlier is named.
expect read("shut Yard\nshut Farm\nclose 1 1 9 9 Flood") fails :unknown_depot(2)
expect read("close 1 1 9 9 Flood\nshut Farm\nopen") fails OffTheMap { line: 1, columns: 3, rows: 2 }

test "any text gives rectangles on the map or is refused" (column: Int, row: Int, rest: Text) {
  closures = read("{each("close", "slow", "crawl")} 2 2 {column} {row} {rest}") catch _ { return }
  expect closures.zones.all(zone => zone.area.right < 3 and zone.area.bottom < 2)
}
