// That closures make nothing sooner and a crawl stays in its rectangle, and the lemmas that these
// and the plan's own claims need.
part of plans

// Nothing is reached sooner than usual, or reached only today.
pub proof fn today_is_never_sooner(
  usual: Terrain,
  depots: [Place],
  closures: Closures,
  cell: Size,
) {
  require every depot in depots { usual.is_land(depot.cell) }
  require cell < usual.cells.size

  claim if plan(usual, depots, closures) is some(today) and today.arrivals[cell] is some(now) {
    travel.arrivals(usual, depots.map(depot => depot.cell))[cell] is some(before)
      and before.minutes <= now.minutes
  }

  if plan(usual, depots, closures) is some(today) and today.arrivals[cell] is some(now) {
    starts = depots.map(depot => depot.cell)
    route_is_no_slower(usual, today.terrain, now.route)
    travel.search_is_unbeaten(usual, starts, now.route)
  }
}

// Adding lines anywhere among the closures makes nothing sooner, and reaches nothing new.
pub proof fn more_closures_are_never_sooner(
  usual: Terrain,
  depots: [Place],
  fewer: Closures,
  more: Closures,
  added: [Zone],
  at: Size,
  cell: Size,
) {
  require every depot in depots { usual.is_land(depot.cell) }
  require cell < usual.cells.size
  require at <= fewer.zones.size and more.zones == fewer.zones[..at] + added + fewer.zones[at..]
  require every name in fewer.shut_names { more.shut_names.has(name) }

  claim if plan(usual, depots, fewer) is some(without)
      and plan(usual, depots, more) is some(with_them)
      and with_them.arrivals[cell] is some(now) {
    without.arrivals[cell] is some(before) and before.minutes <= now.minutes
  }

  if plan(usual, depots, fewer) is some(without)
      and plan(usual, depots, more) is some(with_them)
      and with_them.arrivals[cell] is some(now) {
    prove every step in now.route {
      without.terrain.is_land(step) and without.terrain.cost(step) <= with_them.terrain.cost(step)
    } by {
      more_zones_ease_no_cell(usual, fewer.zones, more.zones, added, at, step)
    }

    route_is_no_slower(without.terrain, with_them.terrain, now.route)
    depot = with_them.open_depots[now.depot]
    prove without.open_depots.has(depot)
    travel.search_is_unbeaten(
      without.terrain,
      without.open_depots.map(open => open.cell),
      now.route,
    )
  }
}

// Wherever a crawl is put in the file, it changes no cell outside its rectangle.
pub proof fn crawl_stays_in_its_area(
  usual: Terrain,
  zones: [Zone],
  others: [Zone],
  at: Size,
  cell: Size,
) {
  require at < zones.size and zones[at].effect is :crawl(_, _)
  require others == zones[..at] + zones[at + 1..]
  require cell < usual.cells.size
  require not zones[at].area.covers(cell % usual.width, cell / usual.width)

  claim if changed_terrain(usual, zones) is some(with_it)
      and changed_terrain(usual, others) is some(without_it) {
    with_it.cells[cell] == without_it.cells[cell]
  }
}

proof fn closing_is_closed(zones: [Zone], map: Terrain, cell: Size) {
  claim (areas.total_at(zones.filter_map(closing_layer), cell % map.width, cell / map.width) > 0)
    == is_closed(zones, map, cell)
}

proof fn total_is_delay(zones: [Zone], map: Terrain, cell: Size) {
  claim areas.total_at(zones.filter_map(delay_layer), cell % map.width, cell / map.width)
    == delay_at(zones, map, cell)

  if zones.size > 0 { total_is_delay(zones[..zones.size - 1], map, cell) }
}

proof fn peak_is_pace(zones: [Zone], crawls: [Layer], map: Terrain, cell: Size, peak: Int) {
  require crawls == zones.filter_map(crawl_layer)
  require areas.is_peak(peak, 0, crawls, cell % map.width, cell / map.width)

  claim peak == pace_at(zones, map, cell)
}

proof fn more_zones_ease_no_cell(
  usual: Terrain,
  fewer: [Zone],
  more: [Zone],
  added: [Zone],
  at: Size,
  cell: Size,
) {
  require at <= fewer.size and more == fewer[..at] + added + fewer[at..]

  claim if is_closed(fewer, usual, cell) { is_closed(more, usual, cell) }
  claim cost_after(fewer, usual, cell) <= cost_after(more, usual, cell)
}

// A route can be driven on another terrain where each of its cells is land that costs no more, and
// it takes no longer there.
proof fn route_is_no_slower(easier: Terrain, harder: Terrain, route: [Size]) {
  require is_route(harder, route)
  require easier.width == harder.width and easier.cells.size == harder.cells.size
  require every cell in route {
    easier.is_land(cell) and easier.cost(cell) <= harder.cost(cell)
  }

  claim is_route(easier, route) and route_minutes(easier, route) <= route_minutes(harder, route)
}
