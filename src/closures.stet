// The closed roads, slow going and shut depots of one day, and the files that they're read from.
import ./areas { Area }
import ./places { Place }
import ./terrain { Terrain }

// Minutes keep their digits, since those that cover no open land may be too large for a u64.
pub type Effect = close | slow(minutes: u64, digits: Text) | crawl(minutes: u64, digits: Text)

pub data Zone { name: Text, area: Area, effect: Effect }
pub data Closures { zones: List<Zone> = [], shut_names: Set<Text> = Set() }

// `today` is the terrain with these closures on it.
pub fn Closures.shuts(self, depot: Place, today: Terrain) -> Bool {
  @shut_names.has(depot.name) or today.cells[depot.cell] is :closed
}

// The closures of several files, as if their lines were in one.
pub fn joined(parts: [Closures]) -> Closures {
  claim result.zones == parts.flat_map(part => part.zones)
  claim every name: Text {
    result.shut_names.has(name) == any part in parts { part.shut_names.has(name) }
  }

  var whole = Closures {}
  for part in parts {
    whole.zones.extend(part.zones)
    whole.shut_names.add_all(part.shut_names)
  }

  whole
}

pub type ClosuresError =
  | bad_line(line: Int)
  | off_the_map(line: Int, columns: Int, rows: Int)
  | unknown_depot(line: Int)

pub fn ClosuresError.message(self) -> Text {
  match self {
    :bad_line(line) => "line {line}: expected close COLUMN ROW COLUMN ROW NAME, slow COLUMN ROW COLUMN ROW MINUTES NAME, crawl COLUMN ROW COLUMN ROW MINUTES NAME or shut NAME"
    :off_the_map(line, columns, rows) =>
      "line {line}: the map only has columns 1 to {columns} and rows 1 to {rows}"
    :unknown_depot(line) => "line {line}: no depot has this name"
  }
}

// Reads lines such as "close 41 15 43 16 Mill Bridge", "slow 1 1 20 9 3 Snow", "crawl 17 14 30 18 5
// Road works" and "shut North Gate".
pub fn parse(text: Str, terrain: Terrain, depots: [Place]) -> Closures {
  depot_names = Set.of(depots.map(depot => depot.name))
  var closures = Closures {}
  for index, entry in text.lines() {
    if entry.is_blank() or entry.trim().starts_with("#") { continue }
    line = index + 1
    words = entry.words().list()
    match words {
      ["close", _, _, _, _, _, ..] => {
        area = parse_area(words[1..5], line, terrain)
        closures.zones.push(Zone { name: words[5..].join(" "), area, effect: :close })
      }
      ["slow" | "crawl", _, _, _, _, _, _, ..] => {
        (minutes, digits) = parse_minutes(words[5], line)
        effect: Effect = if words[0] == "slow" {
          :slow(minutes, digits)
        } else {
          :crawl(minutes, digits)
        }

        area = parse_area(words[1..5], line, terrain)
        closures.zones.push(Zone { name: words[6..].join(" "), area, effect })
      }
      ["shut", _, ..] => {
        name = words[1..].join(" ")
        if not depot_names.has(name) { fail ClosuresError.unknown_depot(line) }
        closures.shut_names.add(name)
      }
      else => fail ClosuresError.bad_line(line)
    }
  }

  closures
}

// Takes the column and row of one corner, and then of the opposite one.
fn parse_area(words: [Str], line: Int, terrain: Terrain) -> Area {
  first = parse_corner(words[0], words[1], line, terrain)
  second = parse_corner(words[2], words[3], line, terrain)
  areas.between(terrain, first, second)
}

fn parse_corner(column_word: Str, row_word: Str, line: Int, terrain: Terrain) -> Size {
  column = column_word.to_int() else fail ClosuresError.bad_line(line)
  row = row_word.to_int() else fail ClosuresError.bad_line(line)
  terrain.numbered_cell(column, row)
    else fail ClosuresError.off_the_map(line, terrain.width, terrain.height)
}

// Returns the minutes, and their digits without leading zeros.
fn parse_minutes(word: Str, line: Int) -> (u64, Text) {
  if not word.bytes.all(byte => byte.is_digit()) { fail ClosuresError.bad_line(line) }
  match word.to_u64() {
    some(minutes) => (minutes, "{minutes}")

    // The largest u64 has the same effect, since it's also more than a whole terrain may cost.
    none => (u64.max_value(), word[word.bytes.skip(0, "0")..])
  }
}
