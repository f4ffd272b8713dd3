// Today's travel times, on the terrain and from the depots that the closures leave.
import ./areas { Layer }
import ./closures { Closures, Zone }
import ./places { Place }
import ./terrain { Ground, Minutes, Terrain }
import ./travel { Arrival, is_route, route_minutes }

// An arrival's depot is a position in `open_depots`, which keep the order that they were listed in.
pub data Plan { terrain: Terrain, open_depots: List<Place>, arrivals: List<Arrival?> }

// Returns none if the delays and crawls make the open land cost more than a terrain may.
pub fn plan(usual: Terrain, depots: [Place], closures: Closures) -> Plan? {
  proved require every depot in depots { usual.is_land(depot.cell) }

  claim if result is some(today) { is_changed_by(closures.zones, usual, today.terrain) }
  claim if result is some(today) {
    today.open_depots == depots.filter(depot => is_open(depot, closures, usual))
  }

  // So all that's proved of the search holds for today's terrain and the open depots.
  claim if result is some(today) {
    identical(
      today.arrivals,
      travel.arrivals(today.terrain, today.open_depots.map(depot => depot.cell)),
    )
  }

  // No route enters a closed cell, or starts at a shut depot.
  claim if result is some(today) {
    every cell in 0..today.arrivals.size {
      if today.arrivals[cell] is some(arrival) {
        arrival.depot < today.open_depots.size
          and arrival.route.first() == today.open_depots[arrival.depot].cell
          and not closures.shut_names.has(today.open_depots[arrival.depot].name)
          and every step in arrival.route { not is_closed(closures.zones, usual, step) }
      }
    }
  }

  terrain = try changed_terrain(usual, closures.zones)
  open_depots = depots.filter(depot => not closures.shuts(depot, terrain))
  arrivals = travel.arrivals(terrain, open_depots.map(depot => depot.cell))
  Plan { terrain, open_depots, arrivals }
}

fn changed_terrain(usual: Terrain, zones: [Zone]) -> Terrain? {
  claim if result is some(today) { is_changed_by(zones, usual, today) }

  closings = areas.totals(usual, zones.map(closing_layer))
  delays = areas.totals(usual, zones.map(delay_layer))

  // A day without crawls doesn't pay for another number on every cell.
  crawls = zones.filter_map(crawl_layer)
  paces = if crawls.is_empty() { none } else { some(areas.peaks(usual, crawls)) }

  var cells = copy usual.cells
  for cell, ground in usual.cells {
    // The prover finds this by itself, but it's why the claim holds: each cell is settled in turn.
    invariant every done in 0..cell { is_ground_after(zones, usual, done, cells[done]) }

    :land(cost) = ground else continue
    proof closing_is_closed(zones, usual, cell)
    cells[cell] = if closings[cell] > 0 {
      :closed
    } else {
      pace = if paces is some(found) { found[cell] } else { none }
      proof peak_is_pace(zones, crawls, usual, cell, areas.level(pace))
      prove delays[cell] == delay_at(zones, usual, cell)
      :land(try Minutes.of(minutes_today(cost, pace, delays[cell])))
    }
  }

  usual.with_cells(cells)
}

// A crawl's pace takes the place of the usual minutes if it's slower, and the delay goes on top.
fn minutes_today(usual: Minutes, pace: u64?, delay: i128) -> i128 {
  max(i128(usual), i128(pace else 0)) + delay
}

fn closing_layer(zone: Zone) -> Layer {
  Layer { area: zone.area, amount: if zone.effect is :close { 1 } else { 0 } }
}

fn delay_layer(zone: Zone) -> Layer {
  Layer { area: zone.area, amount: if zone.effect is :slow(minutes, _) { minutes } else { 0 } }
}

fn crawl_layer(zone: Zone) -> Layer? {
  :crawl(minutes, _) = zone.effect else return none
  Layer { area: zone.area, amount: minutes }
}

// Whether the cell is in any rectangle that's closed.
spec fn is_closed(zones: [Zone], map: Terrain, cell: Int) -> Bool {
  any zone in zones {
    zone.effect is :close and zone.area.covers(cell % map.width, cell / map.width)
  }
}

spec fn delay_at(zones: [Zone], map: Terrain, cell: Int) -> Int {
  zones.sum(
    zone => if zone.effect is :slow(minutes, _)
        and zone.area.covers(cell % map.width, cell / map.width) {
      Int(minutes)
    } else {
      0
    }
  )
}

// The minutes of the slowest crawl over the cell, or -1 if there's none.
spec fn pace_at(zones: [Zone], map: Terrain, cell: Int) -> Int {
  claim result >= -1
  claim every zone in zones { pace_of(zone, map, cell) <= result }
  claim result == -1 or any zone in zones { pace_of(zone, map, cell) == result }

  last = zones.last() else return -1
  max(pace_at(zones[..zones.size - 1], map, cell), pace_of(last, map, cell))
}

spec fn pace_of(zone: Zone, map: Terrain, cell: Int) -> Int {
  if zone.effect is :crawl(minutes, _) and zone.area.covers(cell % map.width, cell / map.width) {
    Int(minutes)
  } else {
    -1
  }
}

// A cell takes the greater of its usual minutes and its slowest crawl, plus all its delays.
spec fn cost_after(zones: [Zone], usual: Terrain, cell: Int) -> Int {
  max(usual.cost(cell), pace_at(zones, usual, cell)) + delay_at(zones, usual, cell)
}

spec fn is_open(depot: Place, closures: Closures, map: Terrain) -> Bool {
  not closures.shut_names.has(depot.name) and not is_closed(closures.zones, map, depot.cell)
}

// Land is closed or else slowed by the crawls and delays over it, and other ground stays as it is.
spec fn is_ground_after(zones: [Zone], usual: Terrain, cell: Int, ground: Ground) -> Bool {
  if not usual.is_land(cell) {
    0 <= cell < usual.cells.size and ground == usual.cells[cell]
  } else if is_closed(zones, usual, cell) {
    ground is :closed
  } else {
    ground is :land(minutes) and minutes == cost_after(zones, usual, cell)
  }
}

spec fn is_changed_by(zones: [Zone], usual: Terrain, today: Terrain) -> Bool {
  today.width == usual.width
    and today.cells.size == usual.cells.size
    and every cell in 0..usual.cells.size { is_ground_after(zones, usual, cell, today.cells[cell]) }
}

// Nothing is reached sooner than usual, or reached only today.
pub proof fn today_is_never_sooner(
  usual: Terrain,
  depots: [Place],
  closures: Closures,
  cell: Size,
) {
  require every depot in depots { usual.is_land(depot.cell) }
  require cell < usual.cells.size

  claim if plan(usual, depots, closures) is some(today) and today.arrivals[cell] is some(now) {
    travel.arrivals(usual, depots.map(depot => depot.cell))[cell] is some(before)
      and before.minutes <= now.minutes
  }

  if plan(usual, depots, closures) is some(today) and today.arrivals[cell] is some(now) {
    starts = depots.map(depot => depot.cell)
    route_is_no_slower(usual, today.terrain, now.route)
    travel.search_is_unbeaten(usual, starts, now.route)
  }
}

// Adding lines anywhere among the closures makes nothing sooner, and reaches nothing new.
pub proof fn more_closures_are_never_sooner(
  usual: Terrain,
  depots: [Place],
  fewer: Closures,
  more: Closures,
  added: [Zone],
  at: Size,
  cell: Size,
) {
  require every depot in depots { usual.is_land(depot.cell) }
  require cell < usual.cells.size
  require at <= fewer.zones.size and more.zones == fewer.zones[..at] + added + fewer.zones[at..]
  require every name in fewer.shut_names { more.shut_names.has(name) }

  claim if plan(usual, depots, fewer) is some(without)
      and plan(usual, depots, more) is some(with_them)
      and with_them.arrivals[cell] is some(now) {
    without.arrivals[cell] is some(before) and before.minutes <= now.minutes
  }

  if plan(usual, depots, fewer) is some(without)
      and plan(usual, depots, more) is some(with_them)
      and with_them.arrivals[cell] is some(now) {
    prove every step in now.route {
      without.terrain.is_land(step) and without.terrain.cost(step) <= with_them.terrain.cost(step)
    } by {
      more_zones_ease_no_cell(usual, fewer.zones, more.zones, added, at, step)
    }

    route_is_no_slower(without.terrain, with_them.terrain, now.route)
    depot = with_them.open_depots[now.depot]
    prove without.open_depots.has(depot)
    travel.search_is_unbeaten(
      without.terrain,
      without.open_depots.map(open => open.cell),
      now.route,
    )
  }
}

// Wherever a crawl is put in the file, it changes no cell outside its rectangle.
pub proof fn crawl_stays_in_its_area(
  usual: Terrain,
  zones: [Zone],
  others: [Zone],
  at: Size,
  cell: Size,
) {
  require at < zones.size and zones[at].effect is :crawl(_, _)
  require others == zones[..at] + zones[at + 1..]
  require cell < usual.cells.size
  require not zones[at].area.covers(cell % usual.width, cell / usual.width)

  claim if changed_terrain(usual, zones) is some(with_it)
      and changed_terrain(usual, others) is some(without_it) {
    with_it.cells[cell] == without_it.cells[cell]
  }
}

proof fn closing_is_closed(zones: [Zone], map: Terrain, cell: Size) {
  claim (areas.total_at(zones.map(closing_layer), cell % map.width, cell / map.width) > 0)
    == is_closed(zones, map, cell)
}

proof fn peak_is_pace(zones: [Zone], crawls: [Layer], map: Terrain, cell: Size, peak: Int) {
  require crawls == zones.filter_map(crawl_layer)
  require areas.is_peak(peak, -1, crawls, cell % map.width, cell / map.width)

  claim peak == pace_at(zones, map, cell)
}

proof fn more_zones_ease_no_cell(
  usual: Terrain,
  fewer: [Zone],
  more: [Zone],
  added: [Zone],
  at: Size,
  cell: Size,
) {
  require at <= fewer.size and more == fewer[..at] + added + fewer[at..]

  claim if is_closed(fewer, usual, cell) { is_closed(more, usual, cell) }
  claim cost_after(fewer, usual, cell) <= cost_after(more, usual, cell)
}

// A route can be driven on another terrain where each of its cells is land that costs no more, and
// it takes no longer there.
proof fn route_is_no_slower(easier: Terrain, harder: Terrain, route: [Size]) {
  require is_route(harder, route)
  require easier.width == harder.width and easier.cells.size == harder.cells.size
  require every cell in route {
    easier.is_land(cell) and easier.cost(cell) <= harder.cost(cell)
  }

  claim is_route(easier, route) and route_minutes(easier, route) <= route_minutes(harder, route)
}
