// What delays and crawls do to the minutes.
import server/scenarios
import /src/main { compared, marsh, mill_and_farm, with_tool }

test "delays add up, and closing beats slowing" with scenarios {
  terrain = "1 1 1 1 1\n1 ~ 1 1 1\n"
  listed = """
    depot 1 1 Mill Yard
    address 1 1 Office
    address 3 1 Chapel
    address 5 1 Hill Farm
    address 2 2 Barge
    address 4 2 Forge
    """

  today = """
    close 4 2 4 2 Slip
    slow 1 2 3 1 3 Snow
    slow 4 1 3 2 10 Road works
    slow 5 1 5 2 0 Fog
    """

  with_tool(() => {
    expect compared(terrain, listed, today) == [
      "Address    Depot          Minutes  Usual depot  Usual minutes  Change",
      "Office     Mill Yard            0  Mill Yard                0  same",
      "Chapel     Mill Yard           18  Mill Yard                2  later",
      "Hill Farm  Mill Yard           30  Mill Yard                4  later",
      "Barge      -          unreachable  -              unreachable  same",
      "Forge      -          unreachable  Mill Yard                4  lost",
      "",
      "1 lost, 0 moved, 2 later, 2 same",
    ]
  })
}

test "each cell under a crawl takes at least the crawl's minutes" with scenarios {
  terrain = "1 1 2 1 5 1\n"
  listed = """
    depot 1 1 Mill Yard
    address 2 1 Bakery
    address 3 1 Chapel
    address 4 1 Forge
    address 5 1 School
    address 6 1 Hill Farm
    """

  today = "crawl 3 1 5 1 5 Road works\n"
  with_tool(() => {
    expect compared(terrain, listed, today) == [
      "Address    Depot      Minutes  Usual depot  Usual minutes  Change",
      "Bakery     Mill Yard        1  Mill Yard                1  same",
      "Chapel     Mill Yard        6  Mill Yard                3  later",
      "Forge      Mill Yard       11  Mill Yard                4  later",
      "School     Mill Yard       16  Mill Yard                9  later",
      "Hill Farm  Mill Yard       17  Mill Yard               10  later",
      "",
      "0 lost, 0 moved, 4 later, 1 same",
    ]
  })
}

test "a crawl can move an address to another depot" with scenarios {
  terrain = """
    1 1 1 1 1 1 1
    2 2 2 2 ^ ^ 4
    """

  listed = """
    depot 1 1 Mill Yard
    depot 7 2 Quarry Road
    address 3 1 Market Hall
    address 4 1 Forge
    address 5 1 Ferry Inn
    address 2 2 Bakery
    """

  today = "# Saturday\r\ncrawl\t3 1  2 1 6 Street   market\r\n"
  with_tool(() => {
    expect compared(terrain, listed, today) == [
      "Address      Depot        Minutes  Usual depot  Usual minutes  Change",
      "Market Hall  Quarry Road       10  Mill Yard                2  moved",
      "Forge        Quarry Road        4  Mill Yard                3  moved",
      "Ferry Inn    Quarry Road        3  Quarry Road              3  same",
      "Bakery       Mill Yard          4  Mill Yard                3  later",
      "",
      "0 lost, 2 moved, 1 later, 1 same",
    ]
  })
}

test "where crawls overlap, the slowest counts" with scenarios {
  terrain = "1 1 2 1 2 1\n"
  listed = """
    depot 1 1 Mill Yard
    address 2 1 Bakery
    address 3 1 Chapel
    address 4 1 Forge
    address 5 1 School
    address 6 1 Hill Farm
    """

  today = """
    crawl 3 1 4 1 7 Convoy
    crawl 2 1 5 1 4 Road works
    crawl 2 1 5 1 4 Road works
    """

  with_tool(() => {
    expect compared(terrain, listed, today) == [
      "Address    Depot      Minutes  Usual depot  Usual minutes  Change",
      "Bakery     Mill Yard        4  Mill Yard                1  later",
      "Chapel     Mill Yard       11  Mill Yard                3  later",
      "Forge      Mill Yard       18  Mill Yard                4  later",
      "School     Mill Yard       22  Mill Yard                6  later",
      "Hill Farm  Mill Yard       23  Mill Yard                7  later",
      "",
      "0 lost, 0 moved, 5 later, 0 same",
    ]
  })
}

test "a crawl that's quicker than the land makes no address sooner" with scenarios {
  listed = "depot 1 1 Mill Yard\naddress 2 1 Marsh End\naddress 3 1 Hill Farm\n"
  with_tool(() => {
    expect compared("1 9 1\n", listed, "crawl 2 1 3 1 5 Road works\n") == [
      "Address    Depot      Minutes  Usual depot  Usual minutes  Change",
      "Marsh End  Mill Yard        9  Mill Yard                9  same",
      "Hill Farm  Mill Yard       14  Mill Yard               10  later",
      "",
      "0 lost, 0 moved, 1 later, 1 same",
    ]
  })
}

test "delays go on top of a crawl" with scenarios {
  terrain = "1 2 1 2 1\n"
  listed = """
    depot 1 1 Mill Yard
    address 2 1 Bakery
    address 3 1 Chapel
    address 4 1 Forge
    address 5 1 School
    """

  today = """
    slow 3 1 5 1 3 Snow
    crawl 2 1 4 1 5 Road works
    slow 4 1 4 1 1 Ice
    """

  with_tool(() => {
    expect compared(terrain, listed, today) == [
      "Address  Depot      Minutes  Usual depot  Usual minutes  Change",
      "Bakery   Mill Yard        5  Mill Yard                2  later",
      "Chapel   Mill Yard       13  Mill Yard                3  later",
      "Forge    Mill Yard       22  Mill Yard                5  later",
      "School   Mill Yard       26  Mill Yard                6  later",
      "",
      "0 lost, 0 moved, 4 later, 0 same",
    ]
  })
}

test "delays go on top of the usual minutes or the crawl's, whichever are more" with scenarios {
  listed = """
    depot 1 1 Mill
    address 2 1 Marsh End
    address 3 1 Chapel
    address 4 1 Forge
    address 5 1 School
    address 6 1 Farm
    """

  today = "slow 2 1 5 1 3 Snow\ncrawl 2 1 6 1 5 Works\n"
  with_tool(() => {
    expect compared("1 9 7 5 2 9\n", listed, today) == [
      "Address    Depot  Minutes  Usual depot  Usual minutes  Change",
      "Marsh End  Mill        12  Mill                     9  later",
      "Chapel     Mill        22  Mill                    16  later",
      "Forge      Mill        30  Mill                    21  later",
      "School     Mill        38  Mill                    23  later",
      "Farm       Mill        47  Mill                    32  later",
      "",
      "0 lost, 0 moved, 5 later, 0 same",
    ]
  })
}

test "road works don't cancel the snow" with scenarios {
  today = "slow 2 1 2 1 3 Snow\n" + each("", "crawl 2 1 2 1 5 Works\n")
  with_tool(() => {
    expect compared(marsh, mill_and_farm, today)[1]
      == "Farm     Mill        13  Mill                    10  later"
  })
}

test "closing beats a crawl, and water and cliffs stay as they are" with scenarios {
  terrain = """
    1 1 ~ 1
    2 ^ ~ ~
    1 2 1 1
    """

  listed = """
    depot 1 1 Mill Yard
    address 1 1 Gatehouse
    address 2 1 Bakery
    address 3 1 Houseboat
    address 4 1 Heron Island
    address 2 3 Chapel
    address 4 3 Hill Farm
    """

  today = """
    close 3 3 3 3 Ford
    crawl 1 3 4 1 3 Fog
    """

  with_tool(() => {
    expect compared(terrain, listed, today) == [
      "Address       Depot          Minutes  Usual depot  Usual minutes  Change",
      "Gatehouse     Mill Yard            0  Mill Yard                0  same",
      "Bakery        Mill Yard            3  Mill Yard                1  later",
      "Houseboat     -          unreachable  -              unreachable  same",
      "Heron Island  -          unreachable  -              unreachable  same",
      "Chapel        Mill Yard            9  Mill Yard                5  later",
      "Hill Farm     -          unreachable  Mill Yard                7  lost",
      "",
      "1 lost, 0 moved, 2 later, 3 same",
    ]
  })
}
