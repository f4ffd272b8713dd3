// These tests run the real main on a simulated machine.
import server/scenarios { CommandResult, check_all_or_nothing, read_file, run_command, write_file }
import ./jobs { Closure, Job, Sea }
import ./picture_checks { check_picture }
import ./samples { Sample, flat_land }
import ./svg_reader { Page }

pub const grid = """
  5 10 10 30 ~ 1
  5  ^ 10 10 ~ ~
  """

pub const marks = """
  depot 1 1 West
  depot 4 2 East
  address 2 1 Orchard
  address 3 1 Hill farm
  address 4 2 Next door
  address 6 1 Island
  address 5 2 Houseboat
  """

pub const served = """
  Address    Depot      Minutes
  Orchard    West            10
  Hill farm  West            20
  Next door  East             0
  Island     -      unreachable
  Houseboat  -      unreachable

  """

pub const marsh = "1 9 1\n"
pub const mill_and_farm = "depot 1 1 Mill\naddress 3 1 Farm\n"

pub fn with_tool(scene: fn()) {
  scenarios.run(main, autostart: false, files: [("grid", grid), ("marks", marks)], scene)
}

pub fn refusal(message: Str) -> CommandResult {
  CommandResult { exit_code: 2, stderr: "isochrone: {message}\n" }
}

pub fn write_files(files: [(Str, Str)]) {
  for (name, text) in files { write_file(name, text) }
}

// What a run that succeeded has printed and saved.
pub data Answer { printed: Text, svg: Text }

pub fn Answer.lines(self) -> List<Text> { @printed.lines().map(line => "{line}") }
pub fn Answer.page(self) -> Page { svg_reader.read(@svg) }

// Saves the texts as grid, marks and today, and expects a run on them to succeed.
pub fn answer_for(
  terrain: Str,
  listed: Str,
  today: Str? = none,
  options: Str = "",
  closures_option: Str = "-c",
) -> Answer {
  write_files([("grid", terrain), ("marks", listed)])
  var arguments = "grid marks -o map.svg {options}"
  if today is some(text) {
    write_file("today", text)
    arguments.add(" {closures_option} today")
  }

  outcome = run_command(arguments)
  expect outcome.exit_code == 0 and outcome.stderr == ""
  Answer { printed: outcome.stdout, svg: read_file("map.svg") else panic("no picture was saved") }
}

// The lines of the table that compares today with the usual, by either spelling of the option.
pub fn compared(terrain: Str, listed: Str, today: Str) -> List<Text> {
  answer = answer_for(terrain, listed, today, closures_option: each("-c", "--closures"))
  expect answer.printed.ends_with("same\n")
  answer.lines()
}

fn answer_to(job: Job) -> Answer {
  today = if job.closure_picks.is_empty() { none } else { some(job.closures_text()) }
  options = "-w {job.band_width} -n {job.band_count}"
  answer_for(job.terrain_text(), job.places_text(), today, options)
}

fn check_job(job: Job) { with_tool(() => check_picture(job, answer_to(job).svg)) }

test "the saved picture shows the example, at each size of cell" with scenarios {
  job = Job.example(each(Sea.all))
  expect Set.of(job.shades()).size == 4 + 3
  check_job(job)
}

test "the saved picture shows what the model says" (job: Job) with scenarios {
  usual = Job { ..job, closure_picks: [], has_namesakes: false }
  check_job(usual)
}

test "the saved picture shows the example's closures, at each size of cell" with scenarios {
  job = Job {
    ..Job.example(each(Sea.all)),
    closure_picks: [:slow(0, 8, 2), :crawl(1, 13, 4), :close(10, 15), :block(21), :shut(1)],
  }

  expect job.shades().has(:closed) and job.shades()[22] == :cut_off
  check_job(job)
}

test "the saved picture shows what the model says of today" (job: Job) with scenarios {
  check_job(job)
}

// Random jobs seldom have several rectangles on the same cells, so this adds three to their others.
test "the saved picture names each of the rectangles on the same cells" (
  job: Job,
  corners: (u8, u8),
  is_closed_last: Bool,
) with scenarios {
  (a, b) = corners
  twins: List<Closure> = [:close(a, b), :crawl(b, a, 5), :slow(a, b, 3)]
  picks = (if is_closed_last { twins.reversed() } else { twins }) + job.closure_picks
  shared = Job { ..job, closure_picks: picks }
  check_job(shared)
}

test "the saved picture labels each place that has room" with scenarios {
  with_tool(() => {
    page = answer_to(Job.example(:absent)).page()
    labels = page.shapes.filter(shape => shape.kind is :text).map(text => text.words)
    expect labels.last_items(9).join("; ")
      == "D0; D1; A0, 13 min; A1, 4 min; A2, unreachable; A3, unreachable; A4, 11 min; A5, 6 min; A6, 0 min"
  })
}

test "a legend of many bands wraps, and the map makes room for it" with scenarios {
  job = Job { ..Job.example(:absent), band_width: 1, band_count: 20 }
  expect Set.of(job.shades()).size > 10
  check_job(job)
}

test "a depot can be seen among the houses around it" with scenarios {
  houses = ["49 3", "50 3", "51 3", "49 4", "51 4", "49 5", "50 5", "51 5"]
  listed = "depot 50 4 Yard\n" + houses.map(house => "address {house} House\n").join("")
  with_tool(() => {
    page = answer_for(flat_land(300, 8), listed).page()
    depot = page.shapes.first_where(shape => shape.words == "Yard") else panic("no marker")
    nearby =
      page.shapes.filter(shape => shape.words != "" and shape.frame().overlaps(depot.frame()))
    expect nearby.last()?.words == "Yard"
  })
}

test "addresses on the cells of shut depots don't cover the open one between them" with scenarios {
  listed = """
    depot 50 5 Mill Yard
    depot 49 5 West
    depot 51 5 East
    address 49 5 Bakery
    address 51 5 Forge
    """

  with_tool(() => {
    answer = answer_for(flat_land(250, 10), listed, "shut West\nshut East\n")
    page = answer.page()
    depot = page.shapes.first_where(shape => shape.words == "Mill Yard") else panic("no marker")
    (x, y) = depot.frame().center()
    for across in -5..=5 {
      expect svg_reader.color_at(page.shapes, (x + F64(across), y)) == "black"
    }

    expect svg_reader.tooltip_at(page.shapes, (x - 7.5, y)) == "Bakery, 1 min"
    expect answer.lines() == [
      "Address  Depot      Minutes  Usual depot  Usual minutes  Change",
      "Bakery   Mill Yard        1  West                     0  moved",
      "Forge    Mill Yard        1  East                     0  moved",
      "",
      "0 lost, 2 moved, 0 later, 0 same",
    ]
  })
}

test "a name in capitals doesn't cover the next marker" with scenarios {
  with_tool(() => {
    page =
      answer_for(flat_land(50, 8), "depot 2 2 WOODHAM COMMON WAREHOUSE\naddress 13 2 Farm").page()
    farm = page.shapes.first_where(shape => shape.kind is :circle) else panic("no marker")
    texts = page.shapes.filter(shape => shape.kind is :text)
    expect texts.any(text => text.words == "WOODHAM COMMON WAREHOUSE")
    expect not texts.any(text => text.frame().overlaps(farm.frame()))
  })
}

test "a depot's name may run into the margin, but not off the page" with scenarios {
  // The depot's center is 556 pixels from the page's left edge, and 492 from its right.
  with_tool(() => {
    for (length, is_shown) in [(49, true), (50, false)] {
      name = "D".repeat(length)
      page = answer_for(flat_land(125, 8), "depot 67 4 {name}").page()
      expect page.shapes.any(shape => shape.kind is :text and shape.words == name) == is_shown
    }
  })
}

test "a depot in a town has its name on the picture" with scenarios {
  listed = """
    depot 50 3 Mill Yard
    address 48 2 Bakery
    address 52 2 Chapel
    address 48 4 Forge
    address 52 4 School
    """

  with_tool(() => {
    answer = answer_for(flat_land(100, 5), listed)
    expect answer.lines() == [
      "Address  Depot      Minutes",
      "Bakery   Mill Yard        3",
      "Chapel   Mill Yard        3",
      "Forge    Mill Yard        3",
      "School   Mill Yard        3",
    ]

    expect answer.page().shapes.any(shape => shape.kind is :text and shape.words == "Mill Yard")
  })
}

// How far right of its marker's center a label starts, and how far below it.
fn label_offset(page: Page, words: Str) -> (F64, F64) {
  [marker, label] = page.shapes.filter(shape => shape.words == words) else panic("no label")
  (x, y) = marker.frame().center()
  (label.frame().left - x, (label.frame().center().1 - y).round())
}

test "a reached address's label isn't level with an unreachable one's circle" with scenarios {
  terrain = "{"~ ".repeat(60)}\n".repeat(3) + flat_land(60, 5)
  listed = "depot 20 8 Mill Yard\naddress 3 4 Bakery\naddress 5 4 Forge\naddress 3 3 Houseboat\n"
  with_tool(() => {
    answer = answer_for(terrain, listed)
    expect label_offset(answer.page(), "Bakery, 21 min") == (10, 16)
    expect answer.lines() == [
      "Address    Depot          Minutes",
      "Bakery     Mill Yard           21",
      "Forge      Mill Yard           19",
      "Houseboat  -          unreachable",
    ]
  })
}

test "an open depot's name isn't level with a shut one's square" with scenarios {
  listed = "depot 3 4 Mill Yard\ndepot 3 3 North Gate\naddress 5 4 Forge\n"
  with_tool(() => {
    page = answer_for(flat_land(60, 8), listed, "shut North Gate").page()
    expect label_offset(page, "Mill Yard") == (10, 16)
  })
}

// What pointing shows at each pixel inside a rectangle of cells, on a map that's 100 cells wide.
fn tooltips_within(page: Page, left: Int, top: Int, right: Int, bottom: Int) -> List<Text> {
  map = (page.shapes.first_where(shape => shape.kind is :path) else panic("there's no map")).frame()
  var shown = List<Text>()
  for y in (top - 1) * 10..bottom * 10 {
    for x in (left - 1) * 10..right * 10 {
      point = (map.left + F64(x) + 0.5, map.top + F64(y) + 0.5)
      shown.push_unique(svg_reader.tooltip_at(page.shapes, point))
    }
  }

  shown
}

const yard_and_farm = "depot 2 5 Mill Yard\naddress 40 5 Farm\n"

test "a closed bridge says so, under road works with the same corners" with scenarios {
  lines: List<Text> = ["crawl 85 4 80 2 5 Road works", "close 80 2 85 4 Bridge"]
  with_tool(() => {
    page =
      answer_for(flat_land(100, 10), yard_and_farm, each(lines, lines.reversed()).join("\n")).page()
    expect tooltips_within(page, 80, 2, 85, 4) == ["Bridge, closed\nRoad works, 5 min a cell"]
  })
}

test "a rectangle's tooltip shows through a label" with scenarios {
  today = "crawl 85 4 80 2 5 Road works\nclose 80 2 85 4 Bridge\ncrawl 5 5 7 5 5 Market\n"
  with_tool(() => {
    answer = answer_for(flat_land(100, 10), yard_and_farm, today)
    page = answer.page()
    expect label_offset(page, "Mill Yard") == (10, 0)
    expect tooltips_within(page, 5, 5, 7, 5) == ["Market, 5 min a cell"]
    expect answer.lines()[1] == "Farm     Mill Yard       40  Mill Yard               38  later"
  })
}

test "a rectangle's tooltip shows through a route, but not a marker" with scenarios {
  with_tool(() => {
    page = answer_for(flat_land(100, 10), yard_and_farm, "slow 30 1 40 10 0 Fog").page()
    expect tooltips_within(page, 30, 5, 32, 5) == ["Fog, +0 min"]
    expect tooltips_within(page, 40, 5, 40, 5) == ["Fog, +0 min", "Farm, 38 min"]
  })
}
