// The table of which depot serves each address.
import unicode
import ./places { Places }
import ./travel { Arrival }

pub fn address_table(places: Places, arrivals: [Arrival?]) -> Text {
  var rows: List<List<Text>> = [["Address", "Depot", "Minutes"]]
  for address in places.addresses {
    rows.push(match arrivals[address.cell] {
      some(arrival) => [address.name, places.depots[arrival.depot].name, "{arrival.minutes}"]
      none => [address.name, "-", "unreachable"]
    })
  }

  unicode.format_table(rows, [:left, :left, :right])
}
