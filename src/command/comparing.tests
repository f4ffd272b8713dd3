// The table that compares today with the usual, for closed roads and shut depots.
import server/scenarios { read_file, run_command }
import /src/jobs { Job }
import /src/main { compared, grid, marks, with_tool }

test "closed roads make addresses later, move them or lose them" with scenarios {
  terrain = """
    1 1 1 1 1 1 1
    1 1 ~ 1 ^ ^ 9
    1 1 2 1 ~ 1 1
    ~ ~ ~ 1 ~ ~ ~
    1 ~ 1 1 ~ ~ ~
    """

  listed = """
    depot 1 1 Mill Yard
    depot 7 3 Quarry Road
    address 2 2 Bakery
    address 4 1 Ferry Inn
    address 7 1 High Tor
    address 3 5 Sheepfold
    address 3 1 Toll House
    address 1 5 Heron Island
    """

  today = "close 3 1 3 1 Mill Bridge\nclose 5 4 3 4 Ford\n"
  with_tool(() => {
    expect compared(terrain, listed, today) == [
      "Address       Depot            Minutes  Usual depot  Usual minutes  Change",
      "Bakery        Mill Yard              2  Mill Yard                2  same",
      "Ferry Inn     Mill Yard              8  Mill Yard                3  later",
      "High Tor      Quarry Road           10  Mill Yard                6  moved",
      "Sheepfold     -            unreachable  Mill Yard                8  lost",
      "Toll House    -            unreachable  Mill Yard                2  lost",
      "Heron Island  -            unreachable  -              unreachable  same",
      "",
      "2 lost, 1 moved, 1 later, 2 same",
    ]
  })
}

test "a name shuts every depot that has exactly that name" with scenarios {
  terrain = "1 2 3 4 5 6 7\n"
  listed = """
    depot 1 1 West
    depot 3 1 North Gate
    depot 5 1 North Gate
    depot 7 1 North Gate Annex
    address 3 1 Gatehouse
    address 4 1 Chapel
    address 5 1 Forge
    address 6 1 School
    """

  today = "# both yards\r\n\r\nshut\tNorth   Gate \r\nshut North Gate\r\n"
  with_tool(() => {
    expect compared(terrain, listed, today) == [
      "Address    Depot             Minutes  Usual depot  Usual minutes  Change",
      "Gatehouse  West                    5  North Gate               0  moved",
      "Chapel     West                    9  North Gate               4  moved",
      "Forge      North Gate Annex       11  North Gate               0  moved",
      "School     North Gate Annex        6  North Gate               6  moved",
      "",
      "0 lost, 4 moved, 0 later, 0 same",
    ]
  })
}

test "with every depot shut, everything is unreachable" with scenarios {
  terrain = "1 1 1 ~\n"
  listed = """
    depot 1 1 Mill Yard
    address 1 1 Office
    address 3 1 Hill Farm
    address 4 1 Barge
    """

  today = "close 1 1 1 1 Flood\n"
  with_tool(() => {
    expect compared(terrain, listed, today) == [
      "Address    Depot      Minutes  Usual depot  Usual minutes  Change",
      "Office     -      unreachable  Mill Yard                0  lost",
      "Hill Farm  -      unreachable  Mill Yard                2  lost",
      "Barge      -      unreachable  -              unreachable  same",
      "",
      "2 lost, 0 moved, 0 later, 1 same",
    ]
  })
}

test "another depot is a move, even with the same name and minutes" with scenarios {
  terrain = "1 2 1 2 1 4\n"
  listed = """
    depot 1 1 Yard
    depot 5 1 Yard
    depot 5 1 Annex
    address 2 1 Bakery
    address 3 1 Chapel
    address 6 1 Forge
    """

  today = "slow 2 1 2 1 1 Market\n"
  with_tool(() => {
    expect compared(terrain, listed, today) == [
      "Address  Depot  Minutes  Usual depot  Usual minutes  Change",
      "Bakery   Yard         3  Yard                     2  later",
      "Chapel   Yard         3  Yard                     3  moved",
      "Forge    Yard         4  Yard                     4  same",
      "",
      "0 lost, 1 moved, 1 later, 1 same",
    ]
  })
}

test "an empty closures file changes nothing, and is still compared" with scenarios {
  with_tool(() => {
    expect run_command("grid marks -o usual.svg").exit_code == 0
    expect compared(grid, marks, "").last() == "0 lost, 0 moved, 0 later, 5 same"
    expect read_file("map.svg") == read_file("usual.svg")
    expect compared(grid, "depot 1 1 West", "\u{feff}# None\rshut West\r") == [
      "Address  Depot  Minutes  Usual depot  Usual minutes  Change",
      "",
      "0 lost, 0 moved, 0 later, 0 same",
    ]
  })
}

fn served_by(job: Job, nearest: (Int, Int)?) -> Text {
  (minutes, depot) = nearest else return "- unreachable"
  "{job.depot_name(depot)} {minutes}"
}

test "the comparison matches the model at every cell" (job: Job) with scenarios {
  usual = job.sample.nearest()
  var expected: List<Text> = ["Address Depot Minutes Usual depot Usual minutes Change"]
  for cell, today in job.nearest() {
    change = match (usual[cell], today) {
      (some(_), none) => "lost"
      (some((_, before)), some((_, now))) if now != before => "moved"
      (some((before, _)), some((now, _))) if now > before => "later"
      else => "same"
    }

    expected.push("A{cell} {served_by(job, today)} {served_by(job, usual[cell])} {change}")
  }

  counts = ["lost", "moved", "later", "same"].map(
    change => "{expected.count(row => row.ends_with(change))} {change}"
  )
  with_tool(() => {
    lines = compared(job.terrain_text(), job.places_everywhere(), job.closures_text())
    expect lines.map(line => line.words().list().join(" ")) == expected + ["", counts.join(", ")]
    expect not lines.any(line => line.ends_with(" "))
  })
}

test "the usual columns are the plain table's, and today is never sooner" (job: Job)
    with scenarios {
  with_tool(() => {
    lines = compared(job.terrain_text(), job.places_everywhere(), job.closures_text())
    plain = run_command("grid marks -o map.svg").stdout.lines()
    for at in 1..=job.sample.cell_count() {
      [name, _, today, depot, usual, _] = lines[at].words().list() else panic("not six columns")
      expect plain[at].words().list() == [name, depot, usual]
      if today.to_int() is some(now) { expect usual.to_int() is some(before) and before <= now }
    }
  })
}
