import cli
import io
import system
import ./bands { Bands, Positive }
import ./closures as closure_lists { Closures }
import ./picture
import ./places as place_lists { Place }
import ./plans
import ./report
import ./terrain as terrains { Terrain }
import ./travel

// Draws a map of travel times from the nearest depot, and prints which depot serves each address.
data Options {
  terrain: cli.File,  // a row on each line: minutes to cross each cell, ~ for water, ^ for a cliff
  places: cli.File,  // lines of "depot COLUMN ROW NAME" and "address COLUMN ROW NAME"
  out: cli.File,  // where to save the picture, as SVG
  band_width: Positive = 20,  // the minutes in each band
  bands: Positive = 4,  // how many bands there are. The last holds all later times
  closures: List<cli.File>,  // today's closed roads, slow going and shut depots
}

Options is cli.Cli {
  terrain as "TERRAIN",
  places as "PLACES",
  out as "-o --out FILE",
  band_width as "-w --band-width MINUTES",
  bands as "-n --bands COUNT",
  closures as "-c --closures FILE"
}

// Each case holds the message for the user.
type Failure = bad_input(Text) | lost_output(Text)

// Spreadsheets and some editors begin a file with a byte-order mark. Some end lines with a CR
// alone, which would pass for a space and make the whole map one row.
fn read_input(path: Path) -> Text {
  text = io.read_text(path) catch e { fail Failure.bad_input(e.unquoted()) }
  text.trim_prefix("\u{feff}").replace("\r\n", "\n").replace("\r", "\n")
}

fn read_closures(files: [cli.File], terrain: Terrain, depots: [Place]) -> Closures {
  // Each file's own text is parsed, in turn.
  claim before closure_lists.parse(text, _, _) {
    closure_lists.parse.calls.size < files.size
      and last read_input(path) returned read
      and read == text
      and identical(path, files[closure_lists.parse.calls.size].path())
  }

  // The result has all that was read from each file, and nothing else.
  claim if succeeds {
    closure_lists.parse.calls.size == files.size
      and any closure_lists.joined(parts) returned whole {
        identical(result, whole)
          and identical(parts, closure_lists.parse.calls.filter_map(call => call.result))
      }
  }

  var parts = List<Closures>()
  for file in files {
    invariant identical(parts, closure_lists.parse.calls.filter_map(call => call.result))

    text = read_input(file.path())
    part = closure_lists.parse(text, terrain, depots) catch e {
      fail Failure.bad_input("{file}: {e.message()}")
    }

    parts.push(part)
  }

  closure_lists.joined(parts)
}

fn would_overwrite(options: Options, input: Path) -> Bool {
  io.is_same_file(options.out.path(), input) catch e { fail Failure.lost_output(e.unquoted()) }
}

fn save_picture(options: Options, svg: Str) {
  if would_overwrite(options, options.terrain.path())
      or would_overwrite(options, options.places.path()) {
    fail Failure.bad_input("{options.out}: the picture would overwrite an input")
  }

  for file in options.closures {
    if would_overwrite(options, file.path()) {
      fail Failure.bad_input("{file}: the picture would overwrite an input")
    }
  }

  io.save(options.out.path(), svg) catch e { fail Failure.lost_output(e.unquoted()) }
}

fn print_table(text: Str) {
  io.with_stdout(add => add(text)) catch e { fail Failure.lost_output(e.unquoted()) }
}

fn run(options: Options) {
  // The table and the picture both show all the places that were read, with the times from their
  // depots.
  claim before report.address_table(listed, times) {
    any place_lists.parse(_, ground) returned parsed {
      listed == parsed and any travel.arrivals(searched, starts) returned found {
        searched == ground
          and starts == listed.depots.map(depot => depot.cell)
          and identical(times, found)
      }
    }
  }

  claim before picture.svg(drawn, marked, times, _, _) {
    if options.closures.is_empty() {
      any place_lists.parse(_, ground) returned parsed {
        drawn == ground
          and marked == parsed
          and any travel.arrivals(searched, starts) returned found {
            searched == ground
              and starts == marked.depots.map(depot => depot.cell)
              and identical(times, found)
          }
      }
    }
  }

  // Today is only ever planned from all the closures files that were given.
  claim before plans.plan(_, _, closures) {
    any read_closures(files, _, _) returned read {
      identical(files, options.closures) and identical(closures, read)
    }
  }

  // With closures, the usual times are the same as without, and today's are planned from the same
  // terrain and depots.
  claim before report.comparison(listed, times, today) {
    any place_lists.parse(_, ground) returned parsed {
      listed == parsed
        and (any travel.arrivals(searched, starts) returned found {
          searched == ground
            and starts == listed.depots.map(depot => depot.cell)
            and identical(times, found)
        })
        and any plans.plan(changed, depots, _) returned planned {
          changed == ground
            and depots == parsed.depots
            and planned is some(same)
            and identical(same, today)
        }
    }
  }

  claim before picture.svg(drawn, marked, times, _, shown) {
    if not options.closures.is_empty() {
      any place_lists.parse(_, ground) returned parsed {
        marked == parsed and any plans.plan(changed, depots, closures) returned planned {
          changed == ground
            and depots == parsed.depots
            and identical(closures, shown)
            and planned is some(today)
            and drawn == today.terrain
            and identical(times, today.arrivals)
        }
      }
    }
  }

  // The picture has the bands that the options ask for.
  claim before picture.svg(_, _, _, shown, _) {
    shown.width == options.band_width and shown.count == options.bands
  }

  terrain_text = read_input(options.terrain.path())
  terrain = terrains.parse(terrain_text) catch e {
    fail Failure.bad_input("{options.terrain}: {e.message()}")
  }

  places_text = read_input(options.places.path())
  places = place_lists.parse(places_text, terrain) catch e {
    fail Failure.bad_input("{options.places}: {e.message()}")
  }

  usual = travel.arrivals(terrain, places.depots.map(depot => depot.cell))
  bands = Bands { width: options.band_width, count: options.bands }
  if options.closures.is_empty() {
    save_picture(options, picture.svg(terrain, places, usual, bands))
    print_table(report.address_table(places, usual))
    return
  }

  closures = read_closures(options.closures, terrain, places.depots)
  today = plans.plan(terrain, places.depots, closures) else {
    names = options.closures.map(file => "{file}").join(", ")
    fail Failure.bad_input(
      "{names}: with these delays, the costs add up to more than {Int.max_value()} minutes"
    )
  }

  save_picture(options, picture.svg(today.terrain, places, today.arrivals, bands, closures))
  print_table(report.comparison(places, usual, today))
}

fn main() -> u8 {
  options = cli.read<Options>("isochrone") catch e { return cli.report(e) }
  run(options) catch failure {
    return match failure {
      :bad_input(message) => io.report(2, "isochrone: {system.unquoted_line(message)}")
      :lost_output(message) => io.report(3, "isochrone: {system.unquoted_line(message)}")
    }
  }

  0
}
