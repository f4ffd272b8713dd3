// The table of which depot serves each address.
import unicode
import ./places { Place, Places }
import ./travel { Arrival }

pub fn address_table(places: Places, arrivals: [Arrival?]) -> Text {
  unicode.format_table(table_rows(places, arrivals), [:left, :left, :right])
}

fn table_rows(places: Places, arrivals: [Arrival?]) -> List<List<Text>> {
  claim result.size == 1 + places.addresses.size
  claim every at, address in places.addresses {
    is_row_for(result[1 + at], address, places.depots, arrivals[address.cell])
  }

  var rows: List<List<Text>> = [["Address", "Depot", "Minutes"]]
  for address in places.addresses {
    rows.push(match arrivals[address.cell] {
      some(arrival) => [address.name, places.depots[arrival.depot].name, "{arrival.minutes}"]
      none => [address.name, "-", "unreachable"]
    })
  }

  rows
}

// The row names the address, and either the depot that serves it and its time, or says that it's
// unreachable.
spec fn is_row_for(row: [Text], address: Place, depots: [Place], arrival: Arrival?) -> Bool {
  row.size == 3 and row[0] == address.name and match arrival {
    some(reached) => reached.depot < depots.size
      and row[1] == depots[reached.depot].name
      and row[2] == "{reached.minutes}"
    none => row[1] == "-" and row[2] == "unreachable"
  }
}
