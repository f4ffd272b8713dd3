// The options, and the bands and colors that they give.
import server/scenarios { CommandResult, read_file, run_command }
import /src/main { answer_for, grid, marks, served, with_tool }

// The number of shades in the picture. No option may change the table.
fn shade_count(options: Str) -> Int {
  answer = answer_for(grid, marks, options: options)
  expect answer.printed == served
  answer.svg.count("<path fill")
}

// The colors of the regions in the picture of this terrain, which has a depot in its first cell.
fn region_colors(terrain: Str, options: Str) -> List<Text> {
  page = answer_for(terrain, "depot 1 1 Mill Yard\naddress 4 1 Hill Farm", options: options).page()
  paths = page.shapes.filter(shape => shape.kind is :path)
  paths.map(path => path.attributes["fill"]).filter(fill => fill != "none")
}

test "by default the lines are at 20, 40 and 60 minutes" with scenarios {
  with_tool(() => {
    page = answer_for("0 19 1 19 1 19 1 999", "depot 1 1 Yard").page()
    expect page.shapes.map(shape => shape.words).filter(words => words.ends_with(" min"))
      == ["0–19 min", "20–39 min", "40–59 min", "60+ min"]
  })
}

test "the options set the bands" with scenarios {
  // The times are 0, 5, 10, 20 and 30, and there are three unreachable shades.
  with_tool(() => {
    expect shade_count("") == 2 + 3
    expect shade_count("--band-width 5") == 4 + 3
    expect shade_count("-w 5 -n 9223372036854775807") == 5 + 3
    expect shade_count("-w 9223372036854775807") == 1 + 3
    expect shade_count("--bands 1") == 1 + 3
  })
}

test "other repeated options take the last value" with scenarios {
  with_tool(() => {
    expect shade_count("-w 1 -n 1 -w 5 -n 4") == 4 + 3
    expect run_command("grid marks -o early.svg -o late.svg") == CommandResult { stdout: served }
    expect read_file("early.svg") is none and read_file("late.svg") is not none
  })
}

test "with up to 10 bands asked for, a band's color doesn't depend on the map" with scenarios {
  with_tool(() => {
    expect region_colors("1 20 20 20", "-n 10") == ["#fff3b8", "#fee2a2", "#fed087", "#fdbb63"]
    expect region_colors("1 40 20 60", "-n 10") == ["#fff3b8", "#fed087", "#fdbb63", "#ec7263"]
  })
}

test "with many bands asked for, the colors spread over those on the map" with scenarios {
  with_tool(() => {
    for (terrain, minutes) in [("1 20 20 20", "60"), ("1 20 5000 20", "5040")] {
      expect region_colors(terrain, "-n 1000") == ["#fff3b8", "#fdbb63", "#ec7263", "#a04a86"]
      expect run_command("grid marks -o map.svg -n 1000").stdout
        == "Address    Depot      Minutes\nHill Farm  Mill Yard  {minutes.pad_start(7)}\n"
    }

    expect region_colors("1 20 20 20", "-n 11") == ["#fff3b8", "#fdbb63", "#ec7263", "#a04a86"]
  })
}
