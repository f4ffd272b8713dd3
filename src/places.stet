// The depots and addresses that are marked on a terrain, and the file that they're read from.
import ./terrain { Terrain }

pub data Place { name: Text, cell: Size }
pub data Places { depots: List<Place>, addresses: List<Place> }

pub type PlacesError =
  | no_depot
  | bad_line(line: Int)
  | off_the_map(line: Int, columns: Int, rows: Int)
  | impassable_depot(line: Int)

pub fn PlacesError.message(self) -> Text {
  match self {
    :no_depot => "there is no depot"
    :bad_line(line) => "line {line}: expected depot or address, then a column, a row and a name"
    :off_the_map(line, columns, rows) =>
      "line {line}: the map only has columns 1 to {columns} and rows 1 to {rows}"
    :impassable_depot(line) => "line {line}: a depot can't be on water or a cliff"
  }
}

type Kind = depot | address

// Reads lines such as "depot 12 30 Mill Yard". Columns and rows count from 1 at the top left.
pub fn parse(text: Str, terrain: Terrain) -> Places {
  claim if succeeds {
    result.depots.size >= 1
      and (every depot in result.depots { terrain.is_land(depot.cell) })
      and every address in result.addresses { address.cell < terrain.cells.size }
  }

  var depots = List<Place>(), addresses = List<Place>()
  for index, entry in text.lines() {
    if entry.is_blank() or entry.trim().starts_with("#") { continue }
    (kind, place) = parse_entry(entry, index + 1, terrain)
    match kind {
      :depot => {
        if terrain.cells[place.cell] is not :land(_) {
          fail PlacesError.impassable_depot(index + 1)
        }

        depots.push(place)
      }
      :address => addresses.push(place)
    }
  }

  if depots.is_empty() { fail PlacesError.no_depot }
  Places { depots, addresses }
}

fn parse_entry(entry: Str, line: Int, terrain: Terrain) -> (Kind, Place) {
  words = entry.words().list()
  if words.size < 4 { fail PlacesError.bad_line(line) }
  kind = Kind.from_name(words[0]) else fail PlacesError.bad_line(line)
  column = words[1].to_int() else fail PlacesError.bad_line(line)
  row = words[2].to_int() else fail PlacesError.bad_line(line)

  cell = terrain.numbered_cell(column, row)
    else fail PlacesError.off_the_map(line, terrain.width, terrain.height)
  (kind, Place { name: words[3..].join(" "), cell })
}
