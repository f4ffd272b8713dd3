// Saving the picture, which mustn't harm an input or be left half written.
import server/scenarios { CommandResult, check_all_or_nothing, read_file, run_command, write_file }
import /src/main { grid, marks, refusal, with_tool }

test "a refused run leaves the files alone" with scenarios {
  with_tool(() => {
    write_file("map.svg", "old")
    for arguments in ["grid marks -w 0", "grid marks -n 0", "grid marks -w 1.5", "marks grid"] {
      expect run_command("{arguments} -o map.svg").exit_code == 2
    }

    for input in ["grid", "./marks"] {
      expect run_command("grid marks -o {input}")
        == refusal("{input}: the picture would overwrite an input")
    }

    expect read_file("map.svg") == "old"
      and read_file("grid") == grid
      and read_file("marks") == marks
  })
}

test "a picture that can't be saved is an error" with scenarios {
  with_tool(() => {
    expect run_command("grid marks -o nowhere/map.svg") == CommandResult {
      exit_code: 3,
      stderr: "isochrone: nowhere/map.svg: no such file or folder\n",
    }
  })
}

test "a crash or a failing disk leaves the old picture or the whole new one" with scenarios {
  with_tool(() => {
    write_file("map.svg", "old")
    check_all_or_nothing("grid marks -o map.svg")
  })
}
