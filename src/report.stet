// The table of which depot serves each address, and of how closures change that.
import unicode
import ./places { Place, Places }
import ./plans { Plan }
import ./travel { Arrival }

pub fn address_table(places: Places, arrivals: [Arrival?]) -> Text {
  unicode.format_table(table_rows(places, arrivals), [:left, :left, :right])
}

// In the order that they're counted in.
type Change = lost | moved | later | same

// Today's answer beside the usual one, and then a count of the changes.
pub fn comparison(places: Places, usual: [Arrival?], today: Plan) -> Text {
  changes = places.addresses.map(address => change_at(address.cell, places.depots, usual, today))
  rows = comparison_rows(places, usual, today, changes)
  counts = Change.all.map(kind => "{changes.count(change => change == kind)} {kind.name}")
  unicode.format_table(rows, [:left, :left, :right, :left, :right, :left])
    + "\n{counts.join(", ")}\n"
}

// A name and a cell are enough to tell depots apart. Two that share both are always shut together,
// and the second never serves anything.
fn change_at(cell: Size, depots: [Place], usual: [Arrival?], today: Plan) -> Change {
  before = usual[cell] else return :same
  now = today.arrivals[cell] else return :lost
  if today.open_depots[now.depot] != depots[before.depot] { return :moved }
  if now.minutes > before.minutes { :later } else { :same }
}

fn comparison_rows(
  places: Places,
  usual: [Arrival?],
  today: Plan,
  changes: [Change],
) -> List<List<Text>> {
  require changes.size == places.addresses.size

  claim result.size == 1 + places.addresses.size
  claim every at in 0..changes.size {
    result[1 + at].size == 6
      and result[1 + at][..3]
        == table_rows(Places { ..places, depots: today.open_depots }, today.arrivals)[1 + at]
      and result[1 + at][3..5] == table_rows(places, usual)[1 + at][1..]
      and result[1 + at][5] == changes[at].name
  }

  usual_rows = table_rows(places, usual)
  today_rows = table_rows(Places { ..places, depots: today.open_depots }, today.arrivals)
  var rows: List<List<Text>> = [today_rows[0] + ["Usual depot", "Usual minutes", "Change"]]
  for at, change in changes {
    invariant rows.size == 1 + at
    invariant every done in 0..at {
      rows[1 + done].size == 6
        and rows[1 + done][..3] == today_rows[1 + done]
        and rows[1 + done][3..5] == usual_rows[1 + done][1..]
        and rows[1 + done][5] == changes[done].name
    }

    (now, before) = (today_rows[1 + at], usual_rows[1 + at])
    rows.push([now[0], now[1], now[2], before[1], before[2], change.name])
  }

  rows
}

fn table_rows(places: Places, arrivals: [Arrival?]) -> List<List<Text>> {
  claim result.size == 1 + places.addresses.size
  claim every at, address in places.addresses {
    is_row_for(result[1 + at], address, places.depots, arrivals[address.cell])
  }

  var rows: List<List<Text>> = [["Address", "Depot", "Minutes"]]
  for address in places.addresses {
    rows.push(match arrivals[address.cell] {
      some(arrival) => [address.name, places.depots[arrival.depot].name, "{arrival.minutes}"]
      none => [address.name, "-", "unreachable"]
    })
  }

  rows
}

// The row names the address, and either the depot that serves it and its time, or says that it's
// unreachable.
spec fn is_row_for(row: [Text], address: Place, depots: [Place], arrival: Arrival?) -> Bool {
  row.size == 3 and row[0] == address.name and match arrival {
    some(reached) => reached.depot < depots.size
      and row[1] == depots[reached.depot].name
      and row[2] == "{reached.minutes}"
    none => row[1] == "-" and row[2] == "unreachable"
  }
}
