// Travel times from the nearest depot, by Dijkstra's algorithm.
import ./terrain { Minutes, Terrain }

// The quickest way to a cell. `depot` is a position in the list of depots, and `previous` is the
// cell before this one on the way, which a depot doesn't have.
pub data Arrival {
  minutes: Minutes,
  depot: Size,
  previous: Size?,
  route: ProofOnly<List<Size>>,  // The whole chain, which shows that it can't go round in a circle.
}

// Returns each cell's arrival, or none if no depot can reach it. `depots` are cells of land.
pub fn arrivals(terrain: Terrain, depots: [Size]) -> List<Arrival?> {
  require every cell in depots {
    cell < terrain.cells.size and terrain.cells[cell] is :land(_)
  }

  claim result.size == terrain.cells.size
  claim every cell in depots { is_start(result[cell]) }
  claim is_chained(terrain, depots, result)

  var found: List<Arrival?> = List.filled(terrain.cells.size, none), frontier = Heap<Visit>()
  for depot, cell in depots {
    invariant found.size == terrain.cells.size and is_chained(terrain, depots, found)
    invariant every other in 0..found.size { found[other] is none or is_start(found[other]) }
    invariant every earlier in 0..depot { is_start(found[depots[earlier]]) }
    invariant every queued in frontier.items() { is_recorded(queued, found) }

    if found[cell] is not none { continue }
    found[cell] = Arrival { minutes: 0, depot, previous: none, route: proof_only([cell]) }
    frontier.push(Visit { minutes: 0, depot, cell }, is_sooner)
  }

  // A cell costs the same from every side, and visits come in order of time. So the first way into
  // a cell is the quickest, and no arrival is ever revised.
  while frontier.pop(is_sooner) is some(visit) {
    invariant found.size == terrain.cells.size and is_chained(terrain, depots, found)
    invariant every start in depots { is_start(found[start]) }
    invariant every queued in frontier.items() { is_recorded(queued, found) }

    for neighbor in terrain.neighbors(visit.cell) {
      invariant found.size == terrain.cells.size and is_chained(terrain, depots, found)
      invariant every start in depots { is_start(found[start]) }
      invariant every queued in frontier.items() { is_recorded(queued, found) }
      invariant is_recorded(visit, found)

      cell = neighbor else continue
      :land(cost) = terrain.cells[cell] else continue
      if found[cell] is not none { continue }
      minutes = visit.minutes + cost
      found[cell] = Arrival {
        minutes,
        depot: visit.depot,
        previous: visit.cell,
        route: proof_only(route_to(found, visit.cell) + [cell]),
      }

      frontier.push(Visit { minutes, depot: visit.depot, cell }, is_sooner)
    }
  }

  found
}

// A cell that has been reached, and whose neighbors are still to be tried.
data Visit { minutes: Minutes, depot: Size, cell: Size }

// A tie goes to the depot that's listed first.
fn is_sooner(a: Visit, b: Visit) -> Bool {
  a.minutes < b.minutes or (a.minutes == b.minutes and a.depot < b.depot)
}

// Every time can be driven: the chain of predecessors is a route from the depot that's named, and
// it takes exactly that long. Times never decrease along it.
pub proof fn every_time_has_a_route(
  terrain: Terrain,
  depots: [Size],
  found: [Arrival?],
  cell: Size,
) {
  require is_chained(terrain, depots, found), cell < found.size
  decreases route_to(found, cell).size

  claim if found[cell] is some(arrival) {
    is_route(terrain, arrival.route)
      and arrival.route[0] == depots[arrival.depot]
      and arrival.route[arrival.route.size - 1] == cell
      and route_minutes(terrain, arrival.route) == arrival.minutes
  }

  claim if found[cell] is some(arrival) and arrival.previous is some(previous) {
    found[previous] is some(before) and before.minutes <= arrival.minutes
  }

  if found[cell]?.previous is some(previous) {
    every_time_has_a_route(terrain, depots, found, previous)
  }
}

// A route goes over land, from each cell to one beside it.
pub spec fn is_route(terrain: Terrain, route: [Size]) -> Bool {
  route.size >= 1
    and (every cell in route { terrain.is_land(cell) })
    and every at in 1..route.size { terrain.are_adjacent(route[at - 1], route[at]) }
}

pub spec fn route_minutes(terrain: Terrain, route: [Size]) -> Int {
  if route.size == 0 { 0 } else { route[1..].sum(cell => terrain.cost(cell)) }
}

pub spec fn is_start(arrival: Arrival?) -> Bool {
  arrival is some(start) and start.minutes == 0 and start.previous is none
}

// Each arrival is on land, and is either its depot's own or one step on from its predecessor's.
pub spec fn is_chained(terrain: Terrain, depots: [Size], found: [Arrival?]) -> Bool {
  every cell in 0..found.size {
    if found[cell] is some(arrival) {
      terrain.is_land(cell) and arrival.depot < depots.size and match arrival.previous {
        none => depots[arrival.depot] == cell and arrival.minutes == 0 and arrival.route == [cell]
        some(previous) => previous < found.size
          and found[previous] is some(before)
          and terrain.are_adjacent(previous, cell)
          and arrival.minutes == before.minutes + terrain.cost(cell)
          and arrival.depot == before.depot
          and arrival.route == before.route + [cell]
      }
    }
  }
}

spec fn route_to(found: [Arrival?], cell: Int) -> [Size] {
  if 0 <= cell < found.size and found[cell] is some(arrival) { arrival.route } else { [] }
}

spec fn is_recorded(visit: Visit, found: [Arrival?]) -> Bool {
  visit.cell < found.size
    and found[visit.cell] is some(arrival)
    and arrival.minutes == visit.minutes
    and arrival.depot == visit.depot
}
