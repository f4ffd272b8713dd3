// What the search's loops keep true, and the inductions that lead from there to its claims.
part of travel

// A way that takes these minutes from this depot is no quicker, and wouldn't win a tie. A depot
// keeps its own cell in any tie.
spec fn is_as_good(arrival: Arrival, minutes: Int, depot: Int) -> Bool {
  arrival.minutes < minutes
    or (arrival.minutes == minutes and (arrival.depot <= depot or arrival.previous is none))
}

spec fn is_served_by_at_most(arrival: Arrival?, depot: Int) -> Bool {
  arrival is some(reached) and reached.depot <= depot
}

// If this cell is reached, so is the land beside it, and a step from here is no better.
spec fn has_no_shortcut_from(terrain: Terrain, found: [Arrival?], cell: Int) -> Bool {
  if 0 <= cell < found.size and found[cell] is some(here) {
    every other in 0..found.size {
      if terrain.are_adjacent(cell, other) and terrain.is_land(other) {
        found[other] is some(there)
          and is_as_good(there, here.minutes + terrain.cost(other), here.depot)
      }
    }
  } else {
    true
  }
}

// The step into each reached cell began with this visit or one that comes no later.
spec fn were_entered_by(terrain: Terrain, found: [Arrival?], visit: Visit) -> Bool {
  every cell in 0..found.size {
    if found[cell] is some(arrival) {
      is_as_good(arrival, visit.minutes + terrain.cost(cell), visit.depot)
    }
  }
}

spec fn is_unpaid_where_unreached(terrain: Terrain, found: [Arrival?], unpaid: [Ground]) -> Bool {
  unpaid.size == found.size == terrain.cells.size and every cell in 0..found.size {
    found[cell] is not none or unpaid[cell] == terrain.cells[cell]
  }
}

spec fn is_queued(cell: Int, visits: [Visit]) -> Bool {
  any visit in visits { visit.cell == cell }
}

spec fn route_to(found: [Arrival?], cell: Int) -> [Size] {
  if 0 <= cell < found.size and found[cell] is some(arrival) { arrival.route } else { [] }
}

spec fn is_recorded(visit: Visit, found: [Arrival?]) -> Bool {
  visit.cell < found.size
    and found[visit.cell] is some(arrival)
    and arrival.minutes == visit.minutes
    and arrival.depot == visit.depot
}

proof fn every_time_has_a_route(terrain: Terrain, depots: [Size], found: [Arrival?], cell: Size) {
  require is_chained(terrain, depots, found), cell < found.size
  require every depot in depots { depot < found.size and is_start(found[depot]) }
  decreases route_to(found, cell).size

  claim can_be_driven(terrain, depots, found, cell)

  if found[cell]?.previous is some(previous) {
    every_time_has_a_route(terrain, depots, found, previous)
  }
}

proof fn no_route_is_quicker(terrain: Terrain, depots: [Size], found: [Arrival?], route: [Size]) {
  require found.size == terrain.cells.size
  require every cell in depots { cell < found.size and is_start(found[cell]) }
  require every cell in 0..found.size { has_no_shortcut_from(terrain, found, cell) }
  require is_route(terrain, route), depots.has(route[0])
  decreases route.size

  claim is_no_quicker(terrain, found, route)

  if route.size > 1 {
    no_route_is_quicker(terrain, depots, found, route[..route.size - 1])
  }
}

// The search's own claim is about routes that fit in memory. This one also covers an arrival's
// `route`, which only proofs have.
pub proof fn search_is_unbeaten(terrain: Terrain, depots: [Size], route: [Size]) {
  require every cell in depots { terrain.is_land(cell) }
  require is_route(terrain, route), depots.has(route[0])

  claim is_no_quicker(terrain, arrivals(terrain, depots), route)

  no_route_is_quicker(terrain, depots, arrivals(terrain, depots), route)
}

proof fn no_route_wins_a_tie(
  terrain: Terrain,
  depots: [Size],
  found: [Arrival?],
  route: [Size],
  depot: Size,
) {
  require found.size == terrain.cells.size, is_chained(terrain, depots, found)
  require every cell in 0..found.size { has_no_shortcut_from(terrain, found, cell) }
  require is_route(terrain, route), enters_no_free_depot(terrain, depots, route)
  require is_start(found[route[0]]), is_served_by_at_most(found[route[0]], depot)
  decreases route.size

  claim wins_no_tie(terrain, found, route, depot)

  if route.size > 1 {
    no_route_wins_a_tie(terrain, depots, found, route[..route.size - 1], depot)
  }
}
