// The depots and addresses that are marked on a terrain, and the file that they're read from.
import ./entries { Entries, Entry }
import ./terrain { Terrain }

pub data Place { name: Text, cell: Size }
pub data Places { depots: List<Place>, addresses: List<Place> }

pub type PlacesError = no_depot | bad_line(line: Int) | impassable_depot(line: Int)

pub PlacesError is Shown {
  fn text(self) -> Text {
    match self {
      :no_depot => "there is no depot"
      :bad_line(line) => "line {line}: expected depot or address, then a column, a row and a name"
      :impassable_depot(line) => "line {line}: a depot can't be on water or a cliff"
    }
  }
}

type Kind = depot | address

// Reads lines such as "depot 12 30 Mill Yard".
pub fn parse(text: Str, terrain: Terrain) -> Places {
  claim if succeeds {
    result.depots.size >= 1
      and (every depot in result.depots { terrain.is_land(depot.cell) })
      and every address in result.addresses { address.cell < terrain.cells.size }
  }

  var depots = List<Place>(), addresses = List<Place>()
  for entry in Entries.new(text) {
    (kind, place) = parse_entry(entry, terrain)
    match kind {
      :depot => {
        if terrain.cells[place.cell] is not :land(_) {
          fail PlacesError.impassable_depot(entry.line)
        }

        depots.push(place)
      }
      :address => addresses.push(place)
    }
  }

  if depots.is_empty() { fail PlacesError.no_depot }
  Places { depots, addresses }
}

fn parse_entry(entry: Entry, terrain: Terrain) -> (Kind, Place) {
  if entry.words.size < 4 { fail PlacesError.bad_line(entry.line) }
  kind = Kind.from_name(entry.words[0]) else fail PlacesError.bad_line(entry.line)
  cell = entry.cell(1, terrain) else fail PlacesError.bad_line(entry.line)
  (kind, Place { name: entry.name(3), cell })
}
