// What the search's loops keep true, and the two inductions that lead from there to its claims.
part of travel

// If this cell is reached, so is the land beside it, and no later than by a step from here.
spec fn has_no_shortcut_from(terrain: Terrain, found: [Arrival?], cell: Int) -> Bool {
  if 0 <= cell < found.size and found[cell] is some(here) {
    every other in 0..found.size {
      if terrain.are_adjacent(cell, other) and terrain.is_land(other) {
        found[other] is some(there) and there.minutes <= here.minutes + terrain.cost(other)
      }
    }
  } else {
    true
  }
}

// The step into each reached cell began no later than this.
spec fn were_entered_by(terrain: Terrain, found: [Arrival?], minutes: Int) -> Bool {
  every cell in 0..found.size {
    if found[cell] is some(arrival) { arrival.minutes <= minutes + terrain.cost(cell) }
  }
}

spec fn is_queued(cell: Int, visits: [Visit]) -> Bool {
  any visit in visits { visit.cell == cell }
}

spec fn route_to(found: [Arrival?], cell: Int) -> [Size] {
  if 0 <= cell < found.size and found[cell] is some(arrival) { arrival.route } else { [] }
}

spec fn is_recorded(visit: Visit, found: [Arrival?]) -> Bool {
  visit.cell < found.size
    and found[visit.cell] is some(arrival)
    and arrival.minutes == visit.minutes
    and arrival.depot == visit.depot
}

proof fn every_time_has_a_route(terrain: Terrain, depots: [Size], found: [Arrival?], cell: Size) {
  require is_chained(terrain, depots, found), cell < found.size
  decreases route_to(found, cell).size

  claim can_be_driven(terrain, depots, found, cell)

  if found[cell]?.previous is some(previous) {
    every_time_has_a_route(terrain, depots, found, previous)
  }
}

proof fn no_route_is_quicker(terrain: Terrain, depots: [Size], found: [Arrival?], route: [Size]) {
  require found.size == terrain.cells.size
  require every cell in depots { cell < found.size and is_start(found[cell]) }
  require every cell in 0..found.size { has_no_shortcut_from(terrain, found, cell) }
  require is_route(terrain, route), depots.has(route[0])
  decreases route.size

  claim is_no_quicker(terrain, found, route)

  if route.size > 1 {
    no_route_is_quicker(terrain, depots, found, route[..route.size - 1])
  }
}
