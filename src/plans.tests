import ./closures as closure_lists
import ./jobs { Job, Pace }
import ./places as place_lists
import ./terrain as terrains

fn planned(grid: Str, marks: Str, text: Str) -> Plan? {
  terrain = terrains.parse(grid)
  depots = place_lists.parse(marks, terrain).depots
  plan(terrain, depots, closure_lists.parse(text, terrain, depots))
}

fn cells_after(grid: Str, text: Str) -> List<Ground>? {
  planned(grid, "depot 1 1 Yard", text)?.terrain.cells
}

test "delays add up, closing beats slowing, and water and cliffs stay as they are" {
  text = "slow 1 1 5 1 3 Snow\nclose 3 1 5 1 Slip\nslow 2 1 3 1 10 Works"
  expect cells_after("1 2 3 ~ ^ 4", text)
    == [:land(4), :land(15), :closed, :water, :cliff, :land(4)]
}

test "delays may take the open land's cost up to the limit, and no further" {
  expect cells_after("1 1", "slow 2 1 2 1 9223372036854775805 Ice")
    == [:land(1), :land(9223372036854775806)]
  delay = each("9223372036854775806", "9223372036854775807", "99999999999999999999")
  expect cells_after("1 1", "slow 2 1 2 1 {delay} Ice") is none
}

test "only open land counts toward the limit, whatever the order" {
  lines: List<Text> = [
    "slow 2 1 3 1 9223372036854775807 Ice",
    "slow 2 1 3 1 99999999999999999999 Ice",
    "slow 1 1 1 1 9223372036854775806 Snow",
    "close 2 1 2 1 Slip",
  ]

  expect cells_after("1 50 ~", each(lines, lines.reversed()).join("\n"))
    == [:land(Int.max_value()), :closed, :water]
}

test "the slowest crawl counts, delays go on top, and closing beats a crawl" {
  lines: List<Text> = [
    "crawl 2 1 7 1 5 Works",
    "crawl 3 1 4 1 7 Convoy",
    "slow 4 1 8 1 3 Snow",
    "close 5 1 5 1 Slip",
  ]

  expect cells_after("1 2 1 2 1 ~ ^ 2", each(lines, lines.reversed()).join("\n"))
    == [:land(1), :land(5), :land(7), :land(10), :closed, :water, :cliff, :land(5)]
}

test "a crawl never makes a cell quicker than usual" {
  expect cells_after("4 5 9", "crawl 1 1 3 1 5 Works") == [:land(5), :land(5), :land(9)]
  expect cells_after("0 1 9", "crawl 1 1 3 1 0 Works") == [:land(0), :land(1), :land(9)]
}

test "a delay counts in full under a crawl, even one that's quicker than the land" {
  expect cells_after("1 7 8 9", "crawl 1 1 4 1 5 Works\nslow 1 1 4 1 3 Snow")
    == [:land(8), :land(10), :land(11), :land(12)]
  expect cells_after("2 2", "crawl 1 1 1 1 0 Works\nslow 1 1 2 1 3 Snow") == [:land(5), :land(5)]
}

test "crawls may take the open land's cost up to the limit, and no further" {
  expect cells_after("1 50", "crawl 2 1 2 1 9223372036854775806 Works\n".repeat(2))
    == [:land(1), :land(9223372036854775806)]
  pace = each("9223372036854775807", "9223372036854775808", "99999999999999999999")
  expect cells_after("1 50", "crawl 2 1 2 1 {pace} Works") is none
  expect cells_after("1 50", "crawl 2 1 2 1 9223372036854775806 Works\nslow 2 1 2 1 1 Ice") is none
  expect cells_after("1 50 ~", "crawl 2 1 3 1 {pace} Works\nclose 2 1 2 1 Slip")
    == [:land(1), :closed, :water]
}

test "a route may cross a shut depot's cell, even one that costs nothing" {
  today = planned("1 0 1", "depot 2 1 Yard\ndepot 1 1 Dock", "shut Yard") else panic("refused")
  expect today.open_depots.map(depot => depot.name) == ["Dock"]
  expect today.arrivals.map(arrival => arrival?.minutes) == [0, 0, 1]
}

test "today's times and depots match the model" (job: Job) {
  plain = Job { ..job, sea: :absent }
  today =
    planned(plain.terrain_text(), plain.places_text(), plain.closures_text()) else panic("refused")
  for cell, expected in job.nearest() {
    found =
      today.arrivals[cell].map(arrival => (Int(arrival.minutes), today.open_depots[arrival.depot]))
    expect found == expected.map(
      ((minutes, depot)) => (
        minutes,
        Place { name: job.depot_name(depot), cell: job.sample.depots()[depot] },
      )
    )
  }
}

// Random jobs seldom have several crawls on one cell, so this adds two to their other closures.
test "each cell's cost under crawls matches the model" (job: Job, crawls: [(u8, u8, Pace); 2]) {
  var plain = Job { ..job, sea: :absent }
  for (a, b, pace) in crawls { plain.closure_picks.insert(0, :crawl(a, b, pace)) }
  today =
    planned(plain.terrain_text(), plain.places_text(), plain.closures_text()) else panic("refused")
  for cell, ground in today.terrain.cells {
    expect plain.cost(cell) == if ground is :land(minutes) { some(Int(minutes)) } else { none }
  }
}
