// The tooltips that pointing at a rectangle shows.
import server/scenarios
import /src/main { answer_for, label_offset, with_tool }
import /src/samples { flat_land }
import /src/svg_reader { Page }

const yard_and_farm = "depot 2 5 Mill Yard\naddress 40 5 Farm\n"

// What pointing shows at each pixel inside a rectangle of cells, on a map that's 100 cells wide.
fn tooltips_within(page: Page, left: Int, top: Int, right: Int, bottom: Int) -> List<Text> {
  map = (page.shapes.first_where(shape => shape.kind is :path) else panic("there's no map")).frame()
  var shown = List<Text>()
  for y in (top - 1) * 10..bottom * 10 {
    for x in (left - 1) * 10..right * 10 {
      point = (map.left + F64(x) + 0.5, map.top + F64(y) + 0.5)
      shown.push_unique(svg_reader.tooltip_at(page.shapes, point))
    }
  }

  shown
}

test "a closed bridge says so, under road works with the same corners" with scenarios {
  lines: List<Text> = ["crawl 85 4 80 2 5 Road works", "close 80 2 85 4 Bridge"]
  with_tool(() => {
    page =
      answer_for(flat_land(100, 10), yard_and_farm, each(lines, lines.reversed()).join("\n")).page()
    expect tooltips_within(page, 80, 2, 85, 4) == ["Bridge, closed\nRoad works, 5 min a cell"]
  })
}

test "a rectangle's tooltip shows through a label" with scenarios {
  today = "crawl 85 4 80 2 5 Road works\nclose 80 2 85 4 Bridge\ncrawl 5 5 7 5 5 Market\n"
  with_tool(() => {
    answer = answer_for(flat_land(100, 10), yard_and_farm, today)
    page = answer.page()
    expect label_offset(page, "Mill Yard") == (10, 0)
    expect tooltips_within(page, 5, 5, 7, 5) == ["Market, 5 min a cell"]
    expect answer.lines()[1] == "Farm     Mill Yard       40  Mill Yard               38  later"
  })
}

test "a rectangle's tooltip shows through a route, but not a marker" with scenarios {
  with_tool(() => {
    page = answer_for(flat_land(100, 10), yard_and_farm, "slow 30 1 40 10 0 Fog").page()
    expect tooltips_within(page, 30, 5, 32, 5) == ["Fog, +0 min"]
    expect tooltips_within(page, 40, 5, 40, 5) == ["Fog, +0 min", "Farm, 38 min"]
  })
}
