// The words that the picture shows for places and rectangles, in their labels and tooltips.
import ./closures { Zone }
import ./places { Place }
import ./travel { Arrival }

pub fn of_shut_depot(depot: Place) -> Text { "{ending_left_to_right(depot.name)} (shut)" }

pub fn of_address(address: Place, arrival: Arrival?) -> Text {
  name = ending_left_to_right(address.name)
  match arrival {
    some(reached) => "{name}, {reached.minutes} min"
    none => "{name}, unreachable"
  }
}

// A line for each zone. Closed ones come first, since closing beats the others.
pub fn of_zones(zones: [Zone]) -> Text {
  lines = zones.map(zone => (zone.effect is not :close, of_zone(zone))).sorted()
  lines.map(((_, line)) => line).join("\n")
}

fn of_zone(zone: Zone) -> Text {
  name = ending_left_to_right(zone.name)
  match zone.effect {
    :close => "{name}, closed"
    :slow(_, digits) => "{name}, +{digits} min"
    :crawl(_, digits) => "{name}, {digits} min a cell"
  }
}

// A number after a Hebrew or Arabic name would be shown on its left, unless a left-to-right mark
// comes between them. Codes that force a direction would outlast the mark, so they're left out.
fn ending_left_to_right(name: Str) -> Text {
  if name.bytes.is_ascii() { return name }
  var shown = ""
  for character in name.chars {
    if character is '\u{202a}'..='\u{202e}' | '\u{2066}'..='\u{2069}' { continue }
    shown.push_char(character)
  }

  shown + "\u{200e}"
}
