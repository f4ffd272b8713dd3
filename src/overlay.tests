import ./closures as closure_lists
import ./places as place_lists
import ./plans
import ./samples { flat_land }
import ./terrain as terrains
import ./typesetting

fn drawn(marks: Str, grid: Str = "1 9 1 ~\n1 1 1 ~", today: Str = "") -> Text {
  terrain = terrains.parse(grid)
  places = place_lists.parse(marks, terrain)
  closures = closure_lists.parse(today, terrain, places.depots)
  planned = plans.plan(terrain, places.depots, closures) else panic("the delays are small")
  layout = Layout { cell_size: 10, width: 400, margin: 24 }
  draw(planned.terrain, places, planned.arrivals, layout, closures).xml()
}

test "places are marked on their cells, with their names and times" {
  markup = drawn("depot 1 1 Yard\naddress 3 2 Farm\naddress 4 1 Boat")
  expect markup.contains(`<rect x="-1" y="-1" width="12" height="12"`)
  expect markup.contains(`<circle cx="25" cy="15"`) and markup.contains(`<circle cx="35" cy="5"`)
  expect markup.contains(`<text x="15" y="-7" text-anchor="start" font-weight="bold">Yard<`)
  expect markup.contains(
    `<text x="35" y="35" text-anchor="start" font-weight="normal">Farm, 3 min<`
  )
  expect markup.contains(">Boat, unreachable</text>")
}

test "a place in a crowd keeps its marker and tooltip" {
  markup = drawn("depot 1 1 Yard" + "\naddress 1 1 Flat".repeat(9))
  expect markup.count("<title>Flat, 0 min</title></circle>") == 9
  expect markup.count("Flat, 0 min</text>") == 2 and markup.contains(">Yard</text>")
}

test "a crowded depot leaves a later one its only free room" {
  // The spot that Yard would like best overlaps the one free spot of Dock, between the two.
  houses = ["3 1", "3 3", "3 5", "5 1", "5 5", "11 1", "11 3", "11 5"]
  marks = "depot 1 3 Yard\ndepot 9 3 Dock" + houses.map(house => "\naddress {house} A").join("")
  markup = drawn(marks, flat_land(11, 5))
  expect markup.contains(`<text x="75" y="29" text-anchor="end" font-weight="bold">Dock<`)
  expect markup.contains(">Yard</text>")
}

test "a depot that's shut, by name or by a closure, is hollow and says so" {
  markup = drawn("depot 1 1 North Gate", today: each("shut North Gate", "close 1 1 2 2 Flood"))
  expect markup.contains(`fill="white" stroke="black"><title>North Gate (shut)</title></rect>`)
  expect markup.contains(`font-weight="bold">North Gate (shut)</text>`)
}

test "a rectangle's tooltip has its name and its effect" {
  today = "slow 4 1 4 2 099999999999999999999 Ice & <snow>\nclose 2 1 3 1 Mill Bridge"
  markup = drawn("depot 1 1 Yard", today: today)
  expect markup.contains("<title>Ice &amp; &lt;snow&gt;, +99999999999999999999 min</title>")
  expect markup.contains("<title>Mill Bridge, closed</title>")
}

test "a crawl's tooltip has its pace, even where it changes nothing" {
  today = "crawl 1 1 2 1 05 Road works\ncrawl 4 1 4 2 099999999999999999999 Regatta"
  markup = drawn("depot 1 1 Yard", today: today)
  expect markup.contains("<title>Road works, 5 min a cell</title>")
  expect markup.contains("<title>Regatta, 99999999999999999999 min a cell</title>")
}

test "a shared tooltip has each line, even a repeated one, and closed ones first" {
  today = "slow 2 1 3 2 3 Snow\nclose 3 1 2 2 Weir\ncrawl 2 2 3 1 5 Fog\nslow 2 1 3 2 3 Snow"
  expect drawn("depot 1 1 Yard", today: today)
    .contains("<title>Weir, closed\nFog, 5 min a cell\nSnow, +3 min\nSnow, +3 min</title>")
}

test "a route leads to the depot, or to the route that it joins" {
  markup = drawn("depot 1 1 Yard\naddress 2 2 A\naddress 3 1 B\naddress 1 2 C\naddress 4 1 D")
  expect markup.contains(`d="M15 15L5 15L5 5M25 5L25 15L15 15"`)
}

test "a name can't add markup or break the file" {
  expect drawn("depot 1 1 <b>A&B\u{1}").contains(">&lt;b&gt;A&amp;B\u{fffd}<")
}

// The address's label and its tooltip both end with its time, which reads from left to right.
fn check_time_is_readable(name: Str) {
  markup = drawn("depot 1 1 Yard\naddress 2 1 {name}")
  captions =
    markup.split('<').filter_map(element => (element.cut('>').1 else "").strip_suffix(", 9 min"))
  expect captions.size == 2 and captions.all(typesetting.ends_left_to_right)
}

test "a name that runs from right to left doesn't take the minutes with it" {
  check_time_is_readable(each("חוות הגליל 7", "مزرعة 12", "Ab\u{202e}c"))
}

test "nor does it take a rectangle's delay, or reverse the word shut" {
  name = each("חוות הגליל 7", "Ab\u{202e}c")
  markup = drawn("depot 1 1 {name}", today: "shut {name}\nslow 1 1 1 1 3 {name}")
  texts = markup.split('<').map(element => "{element.cut('>').1 else ""}")
  names = texts.filter_map(
    text => (text.strip_suffix(", +3 min") else text.strip_suffix(" (shut)")).map(
      start => "{start}"
    )
  )
  expect names.size == 3 and names.all(start => typesetting.ends_left_to_right(start))
}

// Letters and digits of both directions, and every code that changes the direction.
const turning_characters = "a 7,אم٣\u{61c}\u{200e}\u{200f}\u{202a}\u{202b}\u{202c}\u{202d}\u{202e}\u{2066}\u{2067}\u{2068}\u{2069}"

test "no name changes how the time after it reads" (start: Text, picks: List<u8>) {
  characters = turning_characters.char_list()
  end = picks.first_items(6).map(pick => "{characters[Int(pick) % characters.size]}").join("")
  check_time_is_readable("A{start.first_bytes(8).replace("\n", " ")}{end}")
}
