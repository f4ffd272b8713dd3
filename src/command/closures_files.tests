// Reading one closures file or several, and refusing bad ones.
import server/scenarios { read_file, run_command, write_file }
import /src/jobs { Job }
import /src/main {
  answer_for, compared, grid, marks, marsh, mill_and_farm, refusal, with_tool, write_files,
}

const expected_closure = "expected close COLUMN ROW COLUMN ROW NAME, slow COLUMN ROW COLUMN ROW MINUTES NAME, crawl COLUMN ROW COLUMN ROW MINUTES NAME or shut NAME"

test "bad closures are refused with their file, and leave the files alone" with scenarios {
  with_tool(() => {
    write_file("grid", "1 1 1\n")
    write_file("marks", "depot 1 1 Mill Yard\naddress 3 1 Hill Farm\n")
    for (text, message) in [
      (
        "# today\nslow 1 1 3 1 2 Snow\nshut Hill Farm\nclose 1 1 4 1 Flood\n",
        "line 3: no depot has this name",
      ),
      ("close 1 1 4 1 Flood", "line 1: the map only has columns 1 to 3 and rows 1 to 1"),
      ("\r\nopen Mill Yard", "line 2: {expected_closure}"),
      ("crawl 1 1 2 1 5 Road works\n\ncrawl 2 1 3 1 Market\n", "line 3: {expected_closure}"),
      (
        "crawl 1 1 2 1 5 Road works\ncrawl 2 1 3 2 5 Market\n",
        "line 2: the map only has columns 1 to 3 and rows 1 to 1",
      ),
      (
        "crawl 2 1 3 1 4611686018427387904 Road works\n",
        "with these delays, the costs add up to more than 9223372036854775807 minutes",
      ),
      (
        "slow 2 1 3 1 4611686018427387903 Snow\n",
        "with these delays, the costs add up to more than 9223372036854775807 minutes",
      ),
    ] {
      write_file("today", text)
      expect run_command("grid marks -o map.svg -c today") == refusal("today: {message}")
    }

    expect run_command("grid marks -o map.svg -c nothing")
      == refusal("nothing: no such file or folder")
    write_file("today", "close 2 1 2 1 Bridge\n")
    expect run_command("grid marks -o {each("today", "./today")} -c today")
      == refusal("today: the picture would overwrite an input")
    expect read_file("map.svg") is none and read_file("today") == "close 2 1 2 1 Bridge\n"
  })
}

test "if a crawl's minutes are left out, a number that begins its name is taken for them"
    with scenarios {
  with_tool(() => {
    expect compared(marsh, mill_and_farm, "crawl 2 1 2 1 12 High Street\n")[1]
      == "Farm     Mill        13  Mill                    10  later"
  })
}

test "the order of the closures changes nothing" (job: Job) with scenarios {
  lines = job.closures_text().lines().map(line => "{line}")
  with_tool(() => {
    table_lines = compared(job.terrain_text(), job.places_text(), lines.join("\n"))
    saved = read_file("map.svg")
    write_file("today", lines.reversed().join("\n"))
    expect run_command("grid marks -o map.svg -c today").stdout.lines().map(line => "{line}")
      == table_lines
    expect read_file("map.svg") == saved
  })
}

test "a second closures file doesn't reopen the first one's bridge" with scenarios {
  with_tool(() => {
    write_files([("grid", marsh), ("marks", mill_and_farm)])
    write_files([("first", "close 2 1 2 1 Bridge\n"), ("second", "slow 2 1 2 1 3 Snow\n")])
    options = each("-c first -c second", "-c second -c first")
    expect run_command("grid marks -o map.svg {options}").stdout.lines()[1]
      == "Farm     -      unreachable  Mill                    10  lost"

    expect run_command("grid marks -o first {options}")
      == refusal("first: the picture would overwrite an input")
    expect read_file("first") == "close 2 1 2 1 Bridge\n"
  })
}

test "each closures file has its own line endings, and needs none at its end" with scenarios {
  listed = """
    depot 1 1 Mill Yard
    depot 4 1 North Gate
    address 2 1 Bakery
    address 3 1 Chapel
    address 5 1 Forge
    address 7 1 Hill Farm
    """

  with_tool(() => {
    write_files([
      ("grid", "1 1 1 1 1 1 1\n"),
      ("marks", listed),
      ("weather", "crawl 2 1 3 1 4 Fog\nslow 2 1 2 1 3 Snow"),
      ("roads", "close 6 1 6 1 Bridge\r\ncrawl 3 1 3 1 6 Road works\r\nslow 2 1 2 1 3 Snow\r\n"),
      ("depots", "\u{feff}shut North Gate\n"),
    ])

    outcome = run_command("grid marks -o map.svg -c weather --closures roads -c depots")
    expect outcome.exit_code == 0
    expect outcome.stdout.lines() == [
      "Address    Depot          Minutes  Usual depot  Usual minutes  Change",
      "Bakery     Mill Yard           10  Mill Yard                1  later",
      "Chapel     Mill Yard           16  North Gate               1  moved",
      "Forge      Mill Yard           18  North Gate               1  moved",
      "Hill Farm  -          unreachable  North Gate               3  lost",
      "",
      "1 lost, 2 moved, 1 later, 0 same",
    ]
  })
}

test "a file that's given twice counts twice, and huge minutes off open land are fine"
    with scenarios {
  listed = "depot 1 1 Mill Yard\naddress 2 1 Bakery\naddress 3 1 Chapel\naddress 4 1 Forge\n"
  today = """
    slow 2 1 2 1 3 Snow
    crawl 1 1 4 1 0 Survey
    slow 5 1 5 1 99999999999999999999 Ice
    crawl 4 1 5 1 99999999999999999999 Regatta
    close 4 1 4 1 Slip
    """

  with_tool(() => {
    expect answer_for("1 2 0 1 ~\n", listed, today, options: "-c today").lines() == [
      "Address  Depot          Minutes  Usual depot  Usual minutes  Change",
      "Bakery   Mill Yard            8  Mill Yard                2  later",
      "Chapel   Mill Yard            8  Mill Yard                2  later",
      "Forge    -          unreachable  Mill Yard                3  lost",
      "",
      "1 lost, 0 moved, 2 later, 0 same",
    ]
  })
}

test "a bad line is refused with its own file's name and line number" with scenarios {
  with_tool(() => {
    write_files([
      ("grid", marsh),
      ("marks", mill_and_farm),
      ("weather", "# Monday\n\nslow 2 1 2 1 3 Snow\n"),
      ("roads", "close 2 1 2 1 Bridge\nclose 9 1 9 1 Ford\n"),
      ("depots", ""),
    ])

    expect run_command("grid marks -o map.svg -c weather -c roads -c depots")
      == refusal("roads: line 2: the map only has columns 1 to 3 and rows 1 to 1")
    expect run_command("grid marks -o map.svg -c nothing -c weather")
      == refusal("nothing: no such file or folder")
    expect read_file("map.svg") is none
  })
}

test "the limit on total cost is for all the closures files together" with scenarios {
  with_tool(() => {
    write_files([
      ("grid", marsh),
      ("marks", mill_and_farm),
      ("first", "slow 2 1 2 1 4611686018427387904 Snow\n"),
      ("second", "slow 3 1 3 1 4611686018427387904 Ice\n"),
      ("third", "close 3 1 3 1 Slip\n"),
    ])

    expect run_command("grid marks -o map.svg -c first -c second") == refusal(
      "first, second: with these delays, the costs add up to more than 9223372036854775807 minutes"
    )
    expect run_command("grid marks -o map.svg -c first -c second -c third").exit_code == 0
  })
}

// Each of a job's lines goes to any of the files, so some may be empty, and their order varies.
type Dealt = first | second | third

test "closures in several files are as good as in one, and none is overwritten" (
  job: Job,
  deal: [Dealt; 5],
  has_last_newline: Bool,
  out: Dealt,
) with scenarios {
  var texts: List<Text> = ["", "", ""]
  for at, line in job.closures_text().lines() { texts[Int(deal[at])].add("{line}\n") }
  with_tool(() => {
    write_file("grid", job.terrain_text())
    write_file("marks", job.places_everywhere())
    write_file("today", job.closures_text())
    for file in Dealt.all {
      text = texts[Int(file)]
      write_file(file.name, if has_last_newline { text[..] } else { text.trim_suffix("\n") })
    }

    together = run_command("grid marks -o together.svg -c today")
    expect together.exit_code == 0
    options = "-c first -c second -c third"
    expect run_command("grid marks -o apart.svg {options}") == together
    expect read_file("apart.svg") == read_file("together.svg")

    before = read_file(out.name)
    expect run_command("grid marks -o {out.name} {options}")
      == refusal("{out.name}: the picture would overwrite an input")
    expect read_file(out.name) == before
  })
}
