// Generated towns, where places crowd each other, and the labels that their pictures have to show.
import ./bands { Bands }
import ./closures { Closures }
import ./picture
import ./picture_checks { check_no_label_strays, points_to }
import ./places { Place, Places }
import ./plans
import ./samples { flat_land }
import ./svg_reader { Frame, Page, Shape }
import ./terrain as terrains
import ./typesetting

const town_columns = 30
const town_rows = 12

// These give cells of 33, 13, 10 and 4 pixels.
table Plain | columns: Size {
  small     | 30
  medium    | 75
  large     | 100
  huge      | 260
}

type Side = left | middle | right
type Spacing = Int where 1 <= it <= 7

// There's a house on every `spacing`th cell, and each pick chooses a depot's cell.
data Town { plain: Plain, side: Side, spacing: Spacing, depot_picks: [u16; 8] }

fn Town.cell(self, pick: Int) -> Size {
  first_column = (@plain.columns - town_columns) * Int(@side) / 2
  Size(pick / town_columns % town_rows * @plain.columns + first_column + pick % town_columns)
}

fn Town.houses(self) -> List<Place> {
  List.filled_by(town_columns * town_rows / @spacing, at => Place {
    name: "A{at}",
    cell: @cell(at * @spacing),
  })
}

fn Town.page(self, depot_names: [Text], addresses: List<Place>, shut: [Text] = []) -> Page {
  terrain = terrains.parse(flat_land(@plain.columns, town_rows))
  depots = List.filled_by(depot_names.size, at => Place {
    name: depot_names[at],
    cell: @cell(Int(@depot_picks[at])),
  })

  closures = Closures { shut_names: Set.of(shut) }
  today = plans.plan(terrain, depots, closures) else panic("there are no delays")
  bands = Bands { width: 20, count: 1 }
  svg_reader.read(
    picture.svg(terrain, Places { depots, addresses }, today.arrivals, bands, closures)
  )
}

fn label_of(page: Page, name: Str) -> Shape? {
  page.shapes.first_where(shape => shape.kind is :text and shape.words == name)
}

// A label's length is a generous guess, which gives each of the narrow characters in " (shut)" 8
// pixels. This is how much of that room they leave empty.
fn unused_room(words: Str) -> F64 {
  if words.ends_with(" (shut)") { 7 * 8 - typesetting.width(" (shut)", 13) } else { 0 }
}

fn reserved_frame(shape: Shape) -> Frame {
  frame = shape.frame()
  if shape.kind is not :text { return frame }
  if shape.attributes["text-anchor"] == "start" {
    Frame { ..frame, right: frame.right + unused_room(shape.words) }
  } else {
    Frame { ..frame, left: frame.left - unused_room(shape.words) }
  }
}

// The spots on the page that point to a depot, and are clear of these shapes. Each has a few pixels
// to spare, for the label's halo and a wider font.
fn clear_spots(page: Page, depot: Shape, obstacles: [Shape]) -> List<Frame> {
  (x, y) = depot.frame().center()
  width = typesetting.width(depot.words, 13) + unused_room(depot.words)
  frames = obstacles.map(reserved_frame).filter(frame => frame != depot.frame())
  var spots = List<Frame>()
  for middle in [y - 16, y, y + 16] {
    for left in [x + 10, x - 10 - width] {
      spot = Frame { left, top: middle - 6, right: left + width, bottom: middle + 6 }
      padded = Frame {
        left: left - 11,
        top: middle - 12,
        right: spot.right + 11,
        bottom: middle + 12,
      }

      if page.frame.contains(padded) and not frames.any(frame => frame.overlaps(padded)) {
        spots.push(spot)
      }
    }
  }

  spots.filter(spot => points_to(spot, depot, obstacles.filter(shape => shape.kind is :rect)))
}

fn check_labels(page: Page, depot_names: [Text]) {
  check_no_label_strays(page)
  of_depots = page.shapes.filter(shape => depot_names.has(shape.words))
  circles = page.shapes.filter(shape => shape.kind is :circle)
  for depot in of_depots.filter(shape => shape.kind is :rect) {
    others = of_depots.filter(shape => shape.words != depot.words)
    label = label_of(page, depot.words) else {
      expect clear_spots(page, depot, others).is_empty()
      continue
    }

    expect label.outline.any(side => side.distance_to(depot.frame().center()) < 20)
    if circles.any(circle => circle.frame().overlaps(label.frame())) {
      expect clear_spots(page, depot, others + circles).is_empty()
    }
  }

  // Only a depot's label touches anything, and then it's on top of a circle and stands out from it.
  marks = page.shapes.filter(shape => shape.words != "")
  frames = marks.map(mark => mark.frame())
  for at, label in marks {
    if label.kind is not :text { continue }
    expect page.frame.contains(frames[at])
    for other, mark in marks {
      if other == at or not frames[other].overlaps(frames[at]) { continue }
      expect depot_names.has(label.words) and mark.kind is :circle and other < at
      expect label.attributes["fill"] == "black" and label.attributes["stroke"] == "white"
      expect label.line_width >= 6 and label.attributes["stroke-opacity"] == "1"
      expect label.attributes["paint-order"] == "stroke"
      expect label.attributes["pointer-events"] == "none"  // The circle's tooltip still works.
    }
  }
}

type DepotCount = Int where 1 <= it <= 8

test "only other depots or the page's edge keep a depot from being named" (
  town: Town,
  count: DepotCount,
) {
  names = List.filled_by(count, at => "D{at}")
  check_labels(town.page(names, town.houses()), names)
}

test "among scattered houses, each label is nearest its own marker" (
  town: Town,
  count: DepotCount,
  house_picks: [u16; 24],
) {
  names = List.filled_by(count, at => "D{at}")
  houses = List.filled_by(24, at => Place { name: "A{at}", cell: town.cell(Int(house_picks[at])) })
  check_labels(town.page(names, houses), names)
}

test "addresses never cost the only depot its name, however long it is" (town: Town, length: u8) {
  name = "D".repeat(Int(length) / 2 + 1)
  expect (label_of(town.page([name], town.houses()), name) is none)
    == (label_of(town.page([name], []), name) is none)
}

test "a shut depot is named by the same rules, and takes no room from an open one" (
  town: Town,
  shut_count: DepotCount,
) {
  names = List.filled_by(8, at => "D{at}")
  shut = names[..shut_count]
  page = town.page(names, town.houses(), shut)
  check_labels(page, names.map(name => if shut.has(name) { "{name} (shut)" } else { name }))

  // These names are too long to be shown, so the open depots have only the squares to avoid.
  too_long = names.map(name => if shut.has(name) { name.repeat(99) } else { name })
  unnamed = town.page(too_long, town.houses(), too_long[..shut_count])
  for name in names[shut_count..] {
    expect label_of(page, name).map(label => label.frame())
      == label_of(unnamed, name).map(label => label.frame())
  }
}

test "addresses never cost the only depot its name when it's shut" (town: Town, length: u8) {
  name = "D".repeat(Int(length) / 2 + 1)
  expect (label_of(town.page([name], town.houses(), [name]), "{name} (shut)") is none)
    == (label_of(town.page([name], [], [name]), "{name} (shut)") is none)
}

test "a shut depot keeps off all the room that another's label has reserved" {
  town = Town { plain: :medium, side: :right, spacing: 1, depot_picks: [0, 0, 6, 0, 0, 0, 0, 0] }
  names = List.filled_by(8, at => "D{at}")
  page = town.page(names, town.houses(), names[..6])
  check_labels(page, names[..6].map(name => "{name} (shut)") + copy names[6..])
  expect label_of(page, "D2 (shut)") is not none
}
