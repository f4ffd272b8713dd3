import ./closures as closure_lists
import ./places as place_lists
import ./terrain as terrains

test "blank lines and comments are skipped, but counted" {
  found = Entries.new("# Monday\n\nshut\tLot   #4 \n \t\n  # Tuesday\n depot").list()
  expect found.map(entry => (entry.line, entry.words.join("|")))
    == [(3, "shut|Lot|#4"), (6, "depot")]
}

type Near = Int where -1 <= it <= 4

test "a place and a closure that are written alike are read alike" (
  column: Near,
  row: Near,
  name: Text,
) {
  terrain = terrains.parse("1 1 1\n1 1 1")
  above = each("", "\n  # A comment\n\t\n")
  corner = "{column}{each(" ", " \t")}{row}"
  words = "A{name.replace("\n", " ")}"
  places_text = "{above}depot {corner} {words}"
  closures_text = "{above}close {corner} {corner} {words}"
  if not (1 <= column <= 3 and 1 <= row <= 2) {
    line = above.count("\n") + 1
    expect place_lists.parse(places_text, terrain) fails OffTheMap { line, columns: 3, rows: 2 }
    expect closure_lists.parse(closures_text, terrain, []) fails OffTheMap {
      line,
      columns: 3,
      rows: 2,
    }

    return
  }

  depot = place_lists.parse(places_text, terrain).depots[0]
  zone = closure_lists.parse(closures_text, terrain, []).zones[0]
  expect zone.name == depot.name and zone.area.top * 3 + zone.area.left == depot.cell
}
