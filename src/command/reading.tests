// Reading the terrain and the places, and refusing bad ones.
import server/scenarios { CommandResult, read_file, run_command, write_file }
import /src/main { answer_for, grid, marks, marsh, refusal, served, with_tool, write_files }

test "reads files that were saved on Windows" with scenarios {
  with_tool(() => {
    write_file("grid", "\u{feff}" + grid.replace("\n", "\r\n"))
    write_file("marks", "\u{feff}" + marks.replace("\n", "\r\n"))
    expect run_command("grid marks -o map.svg") == CommandResult { stdout: served }
  })
}

test "a CR alone ends a line" with scenarios {
  with_tool(() => {
    write_file("grid", grid.replace("\n", "\r"))
    write_file("marks", marks.replace("\n", "\r"))
    expect run_command("grid marks -o map.svg") == CommandResult { stdout: served }

    write_file("bad", "1 2\r3 4\r\n5")
    expect run_command("bad marks -o map.svg")
      == refusal("bad: line 3: this row has 1 cell, but the first has 2")
  })
}

test "a comment may follow a byte-order mark, and a name may have a #" with scenarios {
  lines = [
    "\u{feff}# round",
    "depot 1 1 Mill Yard",
    "address 2 1 Lot #4",
    "address 1 2 Bakery",
    "address 2 2 Eyrie",
    "address 3 1 Houseboat",
    "address 3 2 Heron Island",
  ]

  with_tool(() => {
    expect answer_for("\u{feff}7 2 ~ 1\r3 ^ 1 ~\r", lines.join("\r")).lines() == [
      "Address       Depot          Minutes",
      "Lot #4        Mill Yard            2",
      "Bakery        Mill Yard            3",
      "Eyrie         -          unreachable",
      "Houseboat     -          unreachable",
      "Heron Island  -          unreachable",
    ]
  })
}

test "tabs that shift nothing are ignored, as are any in the places file" with scenarios {
  with_tool(() => {
    write_file("grid", "  1\t 2 \t~\t\t\n   \n3   14\t5\t\t\n\t\t\t\t\n")
    write_file("marks", "depot\t\t1\t1\tMill Yard\n\t\naddress\t3\t2\t\tHill Farm\n")
    expect run_command("grid marks -o map.svg")
      == CommandResult { stdout: "Address    Depot      Minutes\nHill Farm  Mill Yard       21\n" }
  })
}

test "an empty cell that would shift others is refused" with scenarios {
  with_tool(() => {
    write_file("marks", "depot 1 1 Mill Yard\naddress 1 2 Hill Farm\n")
    for (text, place) in [
      ("1\t\t1\t1\n1\t1\t\t1\n1\t1\t\t1\n", "line 1, cell 2"),
      ("1\t2\t\r\n \t3\t4\r\n", "line 2, cell 1"),
      ("1\t1\n\n\t\n1\t1\n5\t5\n", "line 3, cell 1"),
      ("1 2 3\n1 2\t \t3\n", "line 2, cell 3"),
    ] {
      write_file("grid", text)
      expect run_command("grid marks -o map.svg") == refusal("grid: {place}: this cell is empty")
      expect read_file("map.svg") is none
    }
  })
}

test "bad input is refused with its file and line" with scenarios {
  with_tool(() => {
    expect run_command("nothing marks -o map.svg") == refusal("nothing: no such file or folder")
    write_file("bad", "1 2\n3")
    expect run_command("bad marks -o map.svg")
      == refusal("bad: line 2: this row has 1 cell, but the first has 2")
    write_file("bad", "depot 7 1 Far")
    expect run_command("grid bad -o map.svg")
      == refusal("bad: line 1: the map only has columns 1 to 6 and rows 1 to 2")
  })
}

test "comments and blank lines count toward a mistake's line number" with scenarios {
  with_tool(() => {
    write_files([("grid", marsh), ("marks", "# round\n\ndepot 1 1 Mill\naddress 3 2 Farm\n")])
    expect run_command("grid marks -o map.svg")
      == refusal("marks: line 4: the map only has columns 1 to 3 and rows 1 to 1")
    expect read_file("map.svg") is none
  })
}

test "each other mistake in a file has its own message" with scenarios {
  with_tool(() => {
    for (text, message) in [
      ("", "the terrain has no cells"),
      ("1 x", "line 1, cell 2: expected whole minutes, ~ for water or ^ for a cliff"),
      (
        "9223372036854775807\n1",
        "line 2: the costs add up to more than 9223372036854775807 minutes",
      ),
    ] {
      write_file("bad", text)
      expect run_command("bad marks -o map.svg") == refusal("bad: {message}")
    }

    for (text, message) in [
      ("address 1 1 Farm", "there is no depot"),
      ("depot 1 1", "line 1: expected depot or address, then a column, a row and a name"),
      ("depot 1 1 Yard\ndepot 5 1 Raft", "line 2: a depot can't be on water or a cliff"),
    ] {
      write_file("bad", text)
      expect run_command("grid bad -o map.svg") == refusal("bad: {message}")
    }

    expect read_file("map.svg") is none
  })
}
