// Markers that crowd each other, and where their labels go.
import server/scenarios
import /src/jobs { Job }
import /src/main { answer_for, answer_for_job, label_offset, with_tool }
import /src/samples { flat_land }
import /src/svg_reader

test "a depot can be seen among the houses around it" with scenarios {
  houses = ["49 3", "50 3", "51 3", "49 4", "51 4", "49 5", "50 5", "51 5"]
  listed = "depot 50 4 Yard\n" + houses.map(house => "address {house} House\n").join("")
  with_tool(() => {
    page = answer_for(flat_land(300, 8), listed).page()
    depot = page.shapes.first_where(shape => shape.words == "Yard") else panic("no marker")
    nearby =
      page.shapes.filter(shape => shape.words != "" and shape.frame().overlaps(depot.frame()))
    expect nearby.last()?.words == "Yard"
  })
}

test "addresses on the cells of shut depots don't cover the open one between them" with scenarios {
  listed = """
    depot 50 5 Mill Yard
    depot 49 5 West
    depot 51 5 East
    address 49 5 Bakery
    address 51 5 Forge
    """

  with_tool(() => {
    answer = answer_for(flat_land(250, 10), listed, "shut West\nshut East\n")
    page = answer.page()
    depot = page.shapes.first_where(shape => shape.words == "Mill Yard") else panic("no marker")
    (x, y) = depot.frame().center()
    for across in -5..=5 {
      expect svg_reader.color_at(page.shapes, (x + F64(across), y)) == "black"
    }

    expect svg_reader.tooltip_at(page.shapes, (x - 7.5, y)) == "Bakery, 1 min"
    expect answer.lines() == [
      "Address  Depot      Minutes  Usual depot  Usual minutes  Change",
      "Bakery   Mill Yard        1  West                     0  moved",
      "Forge    Mill Yard        1  East                     0  moved",
      "",
      "0 lost, 2 moved, 0 later, 0 same",
    ]
  })
}

test "the saved picture labels each place that has room" with scenarios {
  with_tool(() => {
    page = answer_for_job(Job.example(:absent)).page()
    labels = page.shapes.filter(shape => shape.kind is :text).map(text => text.words)
    expect labels.last_items(9).join("; ")
      == "D0; D1; A0, 13 min; A1, 4 min; A2, unreachable; A3, unreachable; A4, 11 min; A5, 6 min; A6, 0 min"
  })
}

test "a name in capitals doesn't cover the next marker" with scenarios {
  with_tool(() => {
    page =
      answer_for(flat_land(50, 8), "depot 2 2 WOODHAM COMMON WAREHOUSE\naddress 13 2 Farm").page()
    farm = page.shapes.first_where(shape => shape.kind is :circle) else panic("no marker")
    texts = page.shapes.filter(shape => shape.kind is :text)
    expect texts.any(text => text.words == "WOODHAM COMMON WAREHOUSE")
    expect not texts.any(text => text.frame().overlaps(farm.frame()))
  })
}

test "a depot's name may run into the margin, but not off the page" with scenarios {
  // The depot's center is 556 pixels from the page's left edge, and 492 from its right.
  with_tool(() => {
    for (length, is_shown) in [(49, true), (50, false)] {
      name = "D".repeat(length)
      page = answer_for(flat_land(125, 8), "depot 67 4 {name}").page()
      expect page.shapes.any(shape => shape.kind is :text and shape.words == name) == is_shown
    }
  })
}

test "a depot in a town has its name on the picture" with scenarios {
  listed = """
    depot 50 3 Mill Yard
    address 48 2 Bakery
    address 52 2 Chapel
    address 48 4 Forge
    address 52 4 School
    """

  with_tool(() => {
    answer = answer_for(flat_land(100, 5), listed)
    expect answer.lines() == [
      "Address  Depot      Minutes",
      "Bakery   Mill Yard        3",
      "Chapel   Mill Yard        3",
      "Forge    Mill Yard        3",
      "School   Mill Yard        3",
    ]

    expect answer.page().shapes.any(shape => shape.kind is :text and shape.words == "Mill Yard")
  })
}

test "a reached address's label isn't level with an unreachable one's circle" with scenarios {
  terrain = "{"~ ".repeat(60)}\n".repeat(3) + flat_land(60, 5)
  listed = "depot 20 8 Mill Yard\naddress 3 4 Bakery\naddress 5 4 Forge\naddress 3 3 Houseboat\n"
  with_tool(() => {
    answer = answer_for(terrain, listed)
    expect label_offset(answer.page(), "Bakery, 21 min") == (10, 16)
    expect answer.lines() == [
      "Address    Depot          Minutes",
      "Bakery     Mill Yard           21",
      "Forge      Mill Yard           19",
      "Houseboat  -          unreachable",
    ]
  })
}

test "an open depot's name isn't level with a shut one's square" with scenarios {
  listed = "depot 3 4 Mill Yard\ndepot 3 3 North Gate\naddress 5 4 Forge\n"
  with_tool(() => {
    page = answer_for(flat_land(60, 8), listed, "shut North Gate").page()
    expect label_offset(page, "Mill Yard") == (10, 16)
  })
}
