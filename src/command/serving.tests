// The table of which depot serves each address.
import server/scenarios { CommandResult, run_command, write_file }
import /src/main { answer_for, served, with_tool }
import /src/samples { Sample }

test "prints which depot serves each address" with scenarios {
  with_tool(() => {
    expect run_command("grid marks -o map.svg") == CommandResult { stdout: served }
  })
}

test "a tie goes to the first depot, but never by way of another's cell" with scenarios {
  listed = """
    depot 3 1 Mill Yard
    depot 1 1 West
    depot 1 1 Annex
    depot 5 1 Quay
    address 1 1 Office
    address 2 1 Bakery
    address 4 1 Chapel
    address 5 1 Forge
    address 6 1 Hill Farm
    """

  with_tool(() => {
    expect answer_for("1 1 1 0 0 2\n", listed).lines() == [
      "Address    Depot      Minutes",
      "Office     West             0",
      "Bakery     Mill Yard        1",
      "Chapel     Mill Yard        0",
      "Forge      Quay             0",
      "Hill Farm  Quay             2",
    ]
  })
}

test "a name can't send control codes to the terminal" with scenarios {
  with_tool(() => {
    write_file("marks", "depot 1 1 A\u{1b}\naddress 1 1 B\u{7}")
    expect run_command("grid marks -o map.svg").stdout
      == "Address  Depot  Minutes\nB\u{fffd}       A\u{fffd}           0\n"
  })
}

test "the largest time that a terrain allows is printed and drawn" with scenarios {
  with_tool(() => {
    listed = "depot 1 1 Yard\naddress 2 1 Far"
    answer = answer_for("0 9223372036854775807", listed, options: "-w 1 -n 9223372036854775807")
    expect answer.lines()[1..] == ["Far      Yard   9223372036854775807"]
    expect answer.svg.contains(">9223372036854775806+ min<")
  })
}

test "the table matches the model at every cell" (sample: Sample) with scenarios {
  var listed = "", expected: List<Text> = ["Address Depot Minutes"]
  for depot, cell in sample.depots() {
    listed.add("depot {cell % sample.width + 1} {cell / sample.width + 1} D{depot}\n")
  }

  for cell, nearest in sample.nearest() {
    listed.add("address {cell % sample.width + 1} {cell / sample.width + 1} A{cell}\n")
    expected.push(match nearest {
      some((minutes, depot)) => "A{cell} D{depot} {minutes}"
      none => "A{cell} - unreachable"
    })
  }

  with_tool(() => {
    lines = answer_for(sample.terrain_text(), listed).lines()
    expect lines.map(line => line.words().list().join(" ")) == expected
  })
}
