// The closed roads, slow going and shut depots of one day, and the files that they're read from.
import ./areas { Area }
import ./entries { Entries, Entry }
import ./places { Place }
import ./terrain { Terrain }

// Minutes keep their digits, since those that cover no open land may be too large for a u64.
pub type Effect = close | slow(minutes: u64, digits: Text) | crawl(minutes: u64, digits: Text)

pub data Zone { name: Text, area: Area, effect: Effect }
pub data Closures { zones: List<Zone> = [], shut_names: Set<Text> = Set() }

// `today` is the terrain with these closures on it.
pub fn Closures.shuts(self, depot: Place, today: Terrain) -> Bool {
  @shut_names.has(depot.name) or today.cells[depot.cell] is :closed
}

// The closures of several files, as if their lines were in one.
pub fn joined(parts: [Closures]) -> Closures {
  claim result.zones == parts.flat_map(part => part.zones)
  claim every name: Text {
    result.shut_names.has(name) == any part in parts { part.shut_names.has(name) }
  }

  var whole = Closures {}
  for part in parts {
    whole.zones.extend(part.zones)
    whole.shut_names.add_all(part.shut_names)
  }

  whole
}

pub type ClosuresError = bad_line(line: Int) | unknown_depot(line: Int)

pub ClosuresError is Shown {
  fn text(self) -> Text {
    match self {
      :bad_line(line) => "line {line}: expected close COLUMN ROW COLUMN ROW NAME, slow COLUMN ROW COLUMN ROW MINUTES NAME, crawl COLUMN ROW COLUMN ROW MINUTES NAME or shut NAME"
      :unknown_depot(line) => "line {line}: no depot has this name"
    }
  }
}

// Reads lines such as "close 41 15 43 16 Mill Bridge", "slow 1 1 20 9 3 Snow", "crawl 17 14 30 18 5
// Road works" and "shut North Gate".
pub fn parse(text: Str, terrain: Terrain, depots: [Place]) -> Closures {
  depot_names = Set.of(depots.map(depot => depot.name))
  var closures = Closures {}
  for entry in Entries.new(text) {
    match entry.words {
      ["close", _, _, _, _, _, ..] => {
        area = parse_area(entry, terrain)
        closures.zones.push(Zone { name: entry.name(5), area, effect: :close })
      }
      ["slow" | "crawl", _, _, _, _, _, _, ..] => {
        (minutes, digits) = parse_minutes(entry.words[5], entry.line)
        effect: Effect = if entry.words[0] == "slow" {
          :slow(minutes, digits)
        } else {
          :crawl(minutes, digits)
        }

        area = parse_area(entry, terrain)
        closures.zones.push(Zone { name: entry.name(6), area, effect })
      }
      ["shut", _, ..] => {
        name = entry.name(1)
        if not depot_names.has(name) { fail ClosuresError.unknown_depot(entry.line) }
        closures.shut_names.add(name)
      }
      else => fail ClosuresError.bad_line(entry.line)
    }
  }

  closures
}

// After the entry's kind come the column and row of one corner, and then of the opposite one.
fn parse_area(entry: Entry, terrain: Terrain) -> Area {
  first = entry.cell(1, terrain) else fail ClosuresError.bad_line(entry.line)
  second = entry.cell(3, terrain) else fail ClosuresError.bad_line(entry.line)
  areas.between(terrain, first, second)
}

// Returns the minutes, and their digits without leading zeros.
fn parse_minutes(word: Str, line: Int) -> (u64, Text) {
  if not word.bytes.all(byte => byte.is_digit()) { fail ClosuresError.bad_line(line) }
  match word.to_u64() {
    some(minutes) => (minutes, "{minutes}")

    // The largest u64 has the same effect, since it's also more than a whole terrain may cost.
    none => (u64.max_value(), word[word.bytes.skip(0, "0")..])
  }
}
