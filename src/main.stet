import cli
import io
import system
import ./bands { Bands, Positive }
import ./closures as closure_lists { Closures }
import ./picture
import ./places as place_lists { Place, Places }
import ./plans { Plan }
import ./report
import ./terrain as terrains { Terrain }
import ./travel { Arrival }

// Draws a map of travel times from the nearest depot, and prints which depot serves each address.
data Options {
  terrain: cli.File,  // a row on each line: minutes to cross each cell, ~ for water, ^ for a cliff
  places: cli.File,  // lines of "depot COLUMN ROW NAME" and "address COLUMN ROW NAME"
  out: cli.File,  // where to save the picture, as SVG
  band_width: Positive = 20,  // the minutes in each band
  bands: Positive = 4,  // how many bands there are. The last holds all later times
  closures: List<cli.File>,  // today's closed roads, slow going and shut depots
}

Options is cli.Cli {
  terrain as "TERRAIN",
  places as "PLACES",
  out as "-o --out FILE",
  band_width as "-w --band-width MINUTES",
  bands as "-n --bands COUNT",
  closures as "-c --closures FILE"
}

// Each case holds the message for the user.
type Failure = bad_input(Text) | lost_output(Text)

// Spreadsheets and some editors begin a file with a byte-order mark. Some end lines with a CR
// alone, which would pass for a space and make the whole map one row.
fn read_input(path: Path) -> Text {
  text = io.read_text(path) catch e { fail Failure.bad_input(e.unquoted()) }
  text.trim_prefix("\u{feff}").replace("\r\n", "\n").replace("\r", "\n")
}

fn read_terrain(file: cli.File) -> Terrain {
  text = read_input(file.path())
  terrains.parse(text) catch e { fail Failure.bad_input("{file}: {e}") }
}

fn read_places(file: cli.File, terrain: Terrain) -> Places {
  text = read_input(file.path())
  place_lists.parse(text, terrain) catch e { fail Failure.bad_input("{file}: {e}") }
}

fn read_closures(files: [cli.File], terrain: Terrain, depots: [Place]) -> Closures {
  // Each file's own text is parsed, in turn.
  claim before closure_lists.parse(text, _, _) {
    closure_lists.parse.calls.size < files.size
      and last read_input(path) returned read
      and read == text
      and identical(path, files[closure_lists.parse.calls.size].path())
  }

  // The result has all that was read from each file, and nothing else.
  claim if succeeds {
    closure_lists.parse.calls.size == files.size
      and any closure_lists.joined(parts) returned whole {
        identical(result, whole)
          and identical(parts, closure_lists.parse.calls.filter_map(call => call.result))
      }
  }

  var parts = List<Closures>()
  for file in files {
    invariant identical(parts, closure_lists.parse.calls.filter_map(call => call.result))

    text = read_input(file.path())
    part = closure_lists.parse(text, terrain, depots) catch e {
      fail Failure.bad_input("{file}: {e}")
    }

    parts.push(part)
  }

  closure_lists.joined(parts)
}

// Each input, and the name to report if the picture would overwrite it. There may be many closures
// files, so the message says which one is at stake. For the other two, it names the output.
fn inputs_and_names(options: Options) -> List<(cli.File, cli.File)> {
  [(options.terrain, options.out), (options.places, options.out)]
    + options.closures.map(file => (file, file))
}

fn save_picture(options: Options, svg: Str) {
  for (input, name) in inputs_and_names(options) {
    is_output = io.is_same_file(options.out.path(), input.path()) catch e {
      fail Failure.lost_output(e.unquoted())
    }

    if is_output {
      fail Failure.bad_input("{name}: the picture would overwrite an input")
    }
  }

  io.save(options.out.path(), svg) catch e { fail Failure.lost_output(e.unquoted()) }
}

fn print_table(text: Str) {
  io.with_stdout(add => add(text)) catch e { fail Failure.lost_output(e.unquoted()) }
}

fn run(options: Options) {
  // Today is only ever planned from all the closures files that were given.
  claim before plans.plan(_, _, closures) { were_read_from(options.closures, closures) }

  // The tables and the picture show all the places that were read, with the right times.
  claim before report.address_table(listed, times) {
    any place_lists.parse(_, ground) returned _ { are_usual_times(ground, listed, times) }
  }

  claim before report.comparison(listed, times, today) {
    any plans.plan(ground, _, closures) returned _ {
      are_usual_times(ground, listed, times) and is_todays_plan(ground, listed, closures, today)
    }
  }

  claim before picture.svg(drawn, marked, times, bands, closures) {
    bands.width == options.band_width
      and bands.count == options.bands
      and if options.closures.is_empty() {
        are_usual_times(drawn, marked, times)
      } else {
        are_todays_times(drawn, marked, closures, times)
      }
  }

  terrain = read_terrain(options.terrain)
  places = read_places(options.places, terrain)
  usual = travel.arrivals(terrain, places.depots.map(depot => depot.cell))
  bands = Bands { width: options.band_width, count: options.bands }
  if options.closures.is_empty() {
    save_picture(options, picture.svg(terrain, places, usual, bands))
    print_table(report.address_table(places, usual))
    return
  }

  closures = read_closures(options.closures, terrain, places.depots)
  today = plans.plan(terrain, places.depots, closures) else {
    names = options.closures.map(file => "{file}").join(", ")
    fail Failure.bad_input(
      "{names}: with these delays, the costs add up to more than {Int.max_value()} minutes"
    )
  }

  save_picture(options, picture.svg(today.terrain, places, today.arrivals, bands, closures))
  print_table(report.comparison(places, usual, today))
}

fn main() -> u8 {
  options = cli.read<Options>("isochrone") catch e { return cli.report(e) }
  run(options) catch failure {
    return match failure {
      :bad_input(message) => io.report(2, "isochrone: {system.unquoted_line(message)}")
      :lost_output(message) => io.report(3, "isochrone: {system.unquoted_line(message)}")
    }
  }

  0
}

// These places were read for this terrain.
spec fn were_parsed(terrain: Terrain, places: Places) -> Bool {
  any place_lists.parse(_, ground) returned parsed { ground == terrain and parsed == places }
}

// These times were found from the depots that were read, with no closures.
spec fn are_usual_times(terrain: Terrain, places: Places, times: [Arrival?]) -> Bool {
  were_parsed(terrain, places) and any travel.arrivals(searched, starts) returned found {
    searched == terrain
      and starts == places.depots.map(depot => depot.cell)
      and identical(times, found)
  }
}

// This plan was made from the usual terrain, the depots that were read and these closures.
spec fn is_todays_plan(usual: Terrain, places: Places, closures: Closures, today: Plan) -> Bool {
  were_parsed(usual, places) and any plans.plan(changed, depots, given) returned planned {
    changed == usual
      and depots == places.depots
      and identical(given, closures)
      and planned is some(same)
      and identical(same, today)
  }
}

// This terrain and these times are those of such a plan.
spec fn are_todays_times(
  terrain: Terrain,
  places: Places,
  closures: Closures,
  times: [Arrival?],
) -> Bool {
  any plans.plan(usual, _, _) returned planned {
    planned is some(today)
      and is_todays_plan(usual, places, closures, today)
      and terrain == today.terrain
      and identical(times, today.arrivals)
  }
}

spec fn were_read_from(files: [cli.File], closures: Closures) -> Bool {
  any read_closures(given, _, _) returned read {
    identical(given, files) and identical(closures, read)
  }
}
