// What the tests in command/ share. They run the real main on a simulated machine.
import server/scenarios { CommandResult, read_file, run_command, write_file }
import ./jobs { Job }
import ./svg_reader { Page }

pub const grid = """
  5 10 10 30 ~ 1
  5  ^ 10 10 ~ ~
  """

pub const marks = """
  depot 1 1 West
  depot 4 2 East
  address 2 1 Orchard
  address 3 1 Hill farm
  address 4 2 Next door
  address 6 1 Island
  address 5 2 Houseboat
  """

pub const served = """
  Address    Depot      Minutes
  Orchard    West            10
  Hill farm  West            20
  Next door  East             0
  Island     -      unreachable
  Houseboat  -      unreachable

  """

pub const marsh = "1 9 1\n"
pub const mill_and_farm = "depot 1 1 Mill\naddress 3 1 Farm\n"

pub fn with_tool(scene: fn()) {
  scenarios.run(main, autostart: false, files: [("grid", grid), ("marks", marks)], scene)
}

pub fn refusal(message: Str) -> CommandResult {
  CommandResult { exit_code: 2, stderr: "isochrone: {message}\n" }
}

pub fn write_files(files: [(Str, Str)]) {
  for (name, text) in files { write_file(name, text) }
}

// What a run that succeeded has printed and saved.
pub data Answer { printed: Text, svg: Text }

pub fn Answer.lines(self) -> List<Text> { @printed.lines().map(line => "{line}") }
pub fn Answer.page(self) -> Page { svg_reader.read(@svg) }

// Saves the texts as grid, marks and today, and expects a run on them to succeed.
pub fn answer_for(
  terrain: Str,
  listed: Str,
  today: Str? = none,
  options: Str = "",
  closures_option: Str = "-c",
) -> Answer {
  write_files([("grid", terrain), ("marks", listed)])
  var arguments = "grid marks -o map.svg {options}"
  if today is some(text) {
    write_file("today", text)
    arguments.add(" {closures_option} today")
  }

  outcome = run_command(arguments)
  expect outcome.exit_code == 0 and outcome.stderr == ""
  Answer { printed: outcome.stdout, svg: read_file("map.svg") else panic("no picture was saved") }
}

// The lines of the table that compares today with the usual, by either spelling of the option.
pub fn compared(terrain: Str, listed: Str, today: Str) -> List<Text> {
  answer = answer_for(terrain, listed, today, closures_option: each("-c", "--closures"))
  expect answer.printed.ends_with("same\n")
  answer.lines()
}

pub fn answer_for_job(job: Job) -> Answer {
  today = if job.closure_picks.is_empty() { none } else { some(job.closures_text()) }
  options = "-w {job.band_width} -n {job.band_count}"
  answer_for(job.terrain_text(), job.places_text(), today, options)
}

// How far right of its marker's center a label starts, and how far below it.
pub fn label_offset(page: Page, words: Str) -> (F64, F64) {
  [marker, label] = page.shapes.filter(shape => shape.words == words) else panic("no label")
  (x, y) = marker.frame().center()
  (label.frame().left - x, (label.frame().center().1 - y).round())
}
