// Today's travel times, on the terrain and from the depots that the closures leave.
part proofs/plans

import ./areas { Layer }
import ./closures { Closures, Zone }
import ./places { Place }
import ./terrain { Ground, Minutes, Terrain }
import ./travel { Arrival, is_route, route_minutes }

// An arrival's depot is a position in `open_depots`, which keep the order that they were listed in.
pub data Plan { terrain: Terrain, open_depots: List<Place>, arrivals: List<Arrival?> }

// Returns none if the delays and crawls make the open land cost more than a terrain may.
pub fn plan(usual: Terrain, depots: [Place], closures: Closures) -> Plan? {
  proved require every depot in depots { usual.is_land(depot.cell) }

  claim if result is some(today) { is_changed_by(closures.zones, usual, today.terrain) }
  claim if result is some(today) {
    today.open_depots == depots.filter(depot => is_open(depot, closures, usual))
  }

  // So all that's proved of the search holds for today's terrain and the open depots.
  claim if result is some(today) {
    identical(
      today.arrivals,
      travel.arrivals(today.terrain, today.open_depots.map(depot => depot.cell)),
    )
  }

  // No route enters a closed cell, or starts at a shut depot.
  claim if result is some(today) {
    every cell in 0..today.arrivals.size {
      if today.arrivals[cell] is some(arrival) {
        arrival.depot < today.open_depots.size
          and arrival.route.first() == today.open_depots[arrival.depot].cell
          and not closures.shut_names.has(today.open_depots[arrival.depot].name)
          and every step in arrival.route { not is_closed(closures.zones, usual, step) }
      }
    }
  }

  terrain = try changed_terrain(usual, closures.zones)
  open_depots = depots.filter(depot => not closures.shuts(depot, terrain))
  arrivals = travel.arrivals(terrain, open_depots.map(depot => depot.cell))
  Plan { terrain, open_depots, arrivals }
}

fn changed_terrain(usual: Terrain, zones: [Zone]) -> Terrain? {
  claim if result is some(today) { is_changed_by(zones, usual, today) }

  closings = areas.totals(usual, zones.filter_map(closing_layer))
  delays = areas.totals(usual, zones.filter_map(delay_layer))

  // A day without crawls doesn't pay for another number on every cell.
  crawls = zones.filter_map(crawl_layer)
  paces = if crawls.is_empty() { List<u64>() } else { areas.peaks(usual, crawls) }

  var cells = copy usual.cells
  for cell, ground in usual.cells {
    // The prover finds this by itself, but it's why the claim holds: each cell is settled in turn.
    invariant every done in 0..cell { is_ground_after(zones, usual, done, cells[done]) }

    :land(cost) = ground else continue
    proof closing_is_closed(zones, usual, cell)
    cells[cell] = if closings[cell] > 0 {
      :closed
    } else {
      pace = if crawls.is_empty() { 0 } else { paces[cell] }
      proof peak_is_pace(zones, crawls, usual, cell, pace)
      proof total_is_delay(zones, usual, cell)
      :land(try Minutes.of(minutes_today(cost, pace, delays[cell])))
    }
  }

  usual.with_cells(cells)
}

// A crawl's pace takes the place of the usual minutes if it's slower, and the delay goes on top. So
// a pace of 0 stands for no crawl.
fn minutes_today(usual: Minutes, pace: u64, delay: i128) -> i128 {
  max(i128(usual), i128(pace)) + delay
}

fn closing_layer(zone: Zone) -> Layer? {
  if zone.effect is not :close { return none }
  Layer { area: zone.area, amount: 1 }
}

fn delay_layer(zone: Zone) -> Layer? {
  :slow(minutes, _) = zone.effect else return none
  Layer { area: zone.area, amount: minutes }
}

fn crawl_layer(zone: Zone) -> Layer? {
  :crawl(minutes, _) = zone.effect else return none
  Layer { area: zone.area, amount: minutes }
}

// Whether the cell is in any rectangle that's closed.
spec fn is_closed(zones: [Zone], map: Terrain, cell: Int) -> Bool {
  any zone in zones {
    zone.effect is :close and zone.area.covers(cell % map.width, cell / map.width)
  }
}

spec fn delay_at(zones: [Zone], map: Terrain, cell: Int) -> Int {
  zones.sum(
    zone => if zone.effect is :slow(minutes, _)
        and zone.area.covers(cell % map.width, cell / map.width) {
      Int(minutes)
    } else {
      0
    }
  )
}

// The minutes of the slowest crawl over the cell, or 0 if there's none.
spec fn pace_at(zones: [Zone], map: Terrain, cell: Int) -> Int {
  claim result >= 0
  claim every zone in zones { pace_of(zone, map, cell) <= result }
  claim result == 0 or any zone in zones { pace_of(zone, map, cell) == result }

  last = zones.last() else return 0
  max(pace_at(zones[..zones.size - 1], map, cell), pace_of(last, map, cell))
}

spec fn pace_of(zone: Zone, map: Terrain, cell: Int) -> Int {
  if zone.effect is :crawl(minutes, _) and zone.area.covers(cell % map.width, cell / map.width) {
    Int(minutes)
  } else {
    0
  }
}

// A cell takes the greater of its usual minutes and its slowest crawl, plus all its delays.
spec fn cost_after(zones: [Zone], usual: Terrain, cell: Int) -> Int {
  max(usual.cost(cell), pace_at(zones, usual, cell)) + delay_at(zones, usual, cell)
}

spec fn is_open(depot: Place, closures: Closures, map: Terrain) -> Bool {
  not closures.shut_names.has(depot.name) and not is_closed(closures.zones, map, depot.cell)
}

// Land is closed or else slowed by the crawls and delays over it, and other ground stays as it is.
spec fn is_ground_after(zones: [Zone], usual: Terrain, cell: Int, ground: Ground) -> Bool {
  if not usual.is_land(cell) {
    0 <= cell < usual.cells.size and ground == usual.cells[cell]
  } else if is_closed(zones, usual, cell) {
    ground is :closed
  } else {
    ground is :land(minutes) and minutes == cost_after(zones, usual, cell)
  }
}

spec fn is_changed_by(zones: [Zone], usual: Terrain, today: Terrain) -> Bool {
  today.width == usual.width
    and today.cells.size == usual.cells.size
    and every cell in 0..usual.cells.size { is_ground_after(zones, usual, cell, today.cells[cell]) }
}
