// Travel times from the nearest depot, by Dijkstra's algorithm.
part proofs/travel

import ./terrain { Ground, Minutes, Terrain, total_cost }

// The quickest way to a cell. `depot` is a position in the list of depots, and `previous` is the
// cell before this one on the way, which a depot doesn't have.
pub data Arrival {
  minutes: Minutes,
  depot: Size,
  previous: Size?,
  route: ProofOnly<List<Size>>,  // The whole chain, which shows that it can't go round in a circle.
}

// Returns each cell's arrival, or none if no depot can reach it. `depots` are cells of land.
pub fn arrivals(terrain: Terrain, depots: [Size]) -> List<Arrival?> {
  require every cell in depots {
    cell < terrain.cells.size and terrain.cells[cell] is :land(_)
  }

  proved require every cell in depots { terrain.is_land(cell) }  // So no input can fail that guard.

  claim result.size == terrain.cells.size
  claim every cell in depots { is_start(result[cell]) }
  claim is_chained(terrain, depots, result)
  claim every cell in 0..result.size { has_no_shortcut_from(terrain, result, cell) }
  claim terminates
  claim never panics

  // Nobody is promised a time that can't be driven.
  claim every cell in 0..result.size { can_be_driven(terrain, depots, result, cell) } by {
    every_time_has_a_route(terrain, depots, result, cell)
  }

  // No depot can get anywhere sooner, or reach a cell that's called unreachable.
  claim every route: List<Size> {
    if is_route(terrain, route) and depots.has(route[0]) { is_no_quicker(terrain, result, route) }
  } by {
    no_route_is_quicker(terrain, depots, result, route)
  }

  // Of depots that are equally near, the one that's listed first serves the cell.
  claim every depot in 0..depots.size {
    every route: List<Size> {
      if is_route(terrain, route)
          and route[0] == depots[depot]
          and enters_no_free_depot(terrain, depots, route) {
        wins_no_tie(terrain, result, route, depot)
      }
    }
  } by {
    no_route_wins_a_tie(terrain, depots, result, route, depot)
  }

  var found: List<Arrival?> = List.filled(terrain.cells.size, none), frontier = Heap<Visit>()
  for depot, cell in depots {
    invariant every other in 0..found.size { found[other] is none or is_start(found[other]) }
    invariant every earlier in 0..depot { is_served_by_at_most(found[depots[earlier]], earlier) }
    invariant every other in 0..found.size {
      found[other] is none or is_served_by_at_most(found[other], depot)
    }

    invariant is_heap(frontier.items(), is_sooner)
    invariant every other in 0..found.size {
      found[other] is none or is_queued(other, frontier.items())
    }

    if found[cell] is not none { continue }
    found[cell] = Arrival { minutes: 0, depot, previous: none, route: proof_only([cell]) }
    frontier.push(Visit { minutes: 0, depot, cell }, is_sooner)
  }

  // The terrain, with each cell that has been paid for made free. None is paid for twice, so no
  // time can be more than the terrain's total cost, which fits in an Int.
  spec var unpaid = terrain.cells

  // A cell costs the same from every side, and visits come in order of time. So the first way into
  // a cell is the quickest, and no arrival is ever revised.
  while frontier.pop(is_sooner) is some(visit) {
    invariant found.size == terrain.cells.size and is_chained(terrain, depots, found)
    invariant every depot in 0..depots.size { is_served_by_at_most(found[depots[depot]], depot) }
    invariant every queued in frontier.items() { is_recorded(queued, found) }
    invariant is_heap(frontier.items(), is_sooner)
    invariant is_unpaid_where_unreached(terrain, found, unpaid)
    invariant every queued in frontier.items() {
      queued.minutes + total_cost(unpaid) <= total_cost(terrain.cells)
    }

    // Any shortcut that's left starts at a cell that's still to be visited.
    invariant every other in 0..found.size {
      has_no_shortcut_from(terrain, found, other) or is_queued(other, frontier.items())
    }

    // No visit that's still to come can improve on a time that has been given, or win a tie.
    invariant every queued in frontier.items() { were_entered_by(terrain, found, queued) }
    decreases found.count(arrival => arrival is none) + frontier.size

    neighbors = terrain.neighbors(visit.cell)
    spec work_left = found.count(arrival => arrival is none) + frontier.size
    for side, neighbor in neighbors {
      invariant found.size == terrain.cells.size and is_chained(terrain, depots, found)
      invariant every queued in frontier.items() { is_recorded(queued, found) }
      invariant is_recorded(visit, found)
      invariant every other in 0..found.size {
        other == visit.cell
          or has_no_shortcut_from(terrain, found, other)
          or is_queued(other, frontier.items())
      }

      invariant were_entered_by(terrain, found, visit)
      invariant every queued in frontier.items() { not is_sooner(queued, visit) }
      invariant every tried in 0..side {
        if neighbors[tried] is some(other) and terrain.is_land(other) { found[other] is not none }
      }

      invariant found.count(arrival => arrival is none) + frontier.size == work_left
      invariant is_unpaid_where_unreached(terrain, found, unpaid)
      invariant visit.minutes + total_cost(unpaid) <= total_cost(terrain.cells)

      cell = neighbor else continue
      :land(cost) = terrain.cells[cell] else continue
      if found[cell] is not none { continue }
      spec unpaid[cell] = :land(0)
      minutes = visit.minutes + cost
      found[cell] = Arrival {
        minutes,
        depot: visit.depot,
        previous: visit.cell,
        route: proof_only(route_to(found, visit.cell) + [cell]),
      }

      frontier.push(Visit { minutes, depot: visit.depot, cell }, is_sooner)
    }
  }

  found
}

// A cell that has been reached, and whose neighbors are still to be tried.
data Visit { minutes: Minutes, depot: Size, cell: Size }

// A tie goes to the depot that's listed first.
fn is_sooner(a: Visit, b: Visit) -> Bool {
  a.minutes < b.minutes or (a.minutes == b.minutes and a.depot < b.depot)
}

// A route goes over land, from each cell to one beside it.
pub spec fn is_route(terrain: Terrain, route: [Size]) -> Bool {
  route.size >= 1
    and (every cell in route { terrain.is_land(cell) })
    and every at in 1..route.size { terrain.are_adjacent(route[at - 1], route[at]) }
}

pub spec fn route_minutes(terrain: Terrain, route: [Size]) -> Int {
  if route.size == 0 { 0 } else { route[1..].sum(cell => terrain.cost(cell)) }
}

pub spec fn is_start(arrival: Arrival?) -> Bool {
  arrival is some(start) and start.minutes == 0 and start.previous is none
}

// Each arrival is on land, and is either its depot's own or one step on from its predecessor's.
pub spec fn is_chained(terrain: Terrain, depots: [Size], found: [Arrival?]) -> Bool {
  every cell in 0..found.size {
    if found[cell] is some(arrival) {
      terrain.is_land(cell) and arrival.depot < depots.size and match arrival.previous {
        none => depots[arrival.depot] == cell and arrival.minutes == 0 and arrival.route == [cell]
        some(previous) => previous < found.size
          and found[previous] is some(before)
          and terrain.are_adjacent(previous, cell)
          and arrival.minutes == before.minutes + terrain.cost(cell)
          and arrival.minutes >= before.minutes
          and arrival.depot == before.depot
          and arrival.route == before.route + [cell]
      }
    }
  }
}

// If the cell has a time, its chain is a route that starts at the depot that's named, takes exactly
// that long and enters no other depot's cell.
pub spec fn can_be_driven(terrain: Terrain, depots: [Size], found: [Arrival?], cell: Int) -> Bool {
  if 0 <= cell < found.size and found[cell] is some(arrival) {
    is_route(terrain, arrival.route)
      and arrival.depot < depots.size
      and arrival.route[0] == depots[arrival.depot]
      and arrival.route[arrival.route.size - 1] == cell
      and route_minutes(terrain, arrival.route) == arrival.minutes
      and every at in 1..arrival.route.size { not depots.has(arrival.route[at]) }
  } else {
    true
  }
}

// The cell where the route ends has a time, and the route doesn't beat it.
pub spec fn is_no_quicker(terrain: Terrain, found: [Arrival?], route: [Size]) -> Bool {
  route.last() is some(end)
    and end < found.size
    and found[end] is some(arrival)
    and arrival.minutes <= route_minutes(terrain, route)
}

// A depot serves what's behind it, even if another can cross its cell for nothing. So a route that
// does so has no part in a tie.
pub spec fn enters_no_free_depot(terrain: Terrain, depots: [Size], route: [Size]) -> Bool {
  every at in 1..route.size { terrain.cost(route[at]) > 0 or not depots.has(route[at]) }
}

// The cell where this depot's route ends is reached sooner, or else it's served by this depot or
// one that's listed before it.
pub spec fn wins_no_tie(terrain: Terrain, found: [Arrival?], route: [Size], depot: Int) -> Bool {
  route.last() is some(end)
    and end < found.size
    and found[end] is some(arrival)
    and (arrival.minutes < route_minutes(terrain, route)
      or (arrival.minutes == route_minutes(terrain, route) and arrival.depot <= depot))
}
