// Travel times from the nearest depot, by Dijkstra's algorithm.
import ./terrain { Minutes, Terrain }

// The quickest way to a cell. `depot` is a position in the list of depots, and `previous` is the
// cell before this one on the way, which a depot doesn't have.
pub data Arrival { minutes: Minutes, depot: Size, previous: Size? }

// Returns each cell's arrival, or none if no depot can reach it. `depots` are cells of land.
pub fn arrivals(terrain: Terrain, depots: [Size]) -> List<Arrival?> {
  require every cell in depots {
    cell < terrain.cells.size and terrain.cells[cell] is :land(_)
  }

  var found: List<Arrival?> = List.filled(terrain.cells.size, none), frontier = Heap<Visit>()
  for depot, cell in depots {
    if found[cell] is not none { continue }
    found[cell] = Arrival { minutes: 0, depot, previous: none }
    frontier.push(Visit { minutes: 0, depot, cell }, is_sooner)
  }

  // A cell costs the same from every side, and visits come in order of time. So the first way into
  // a cell is the quickest, and no arrival is ever revised.
  while frontier.pop(is_sooner) is some(visit) {
    for neighbor in terrain.neighbors(visit.cell) {
      cell = neighbor else continue
      :land(cost) = terrain.cells[cell] else continue
      if found[cell] is not none { continue }
      minutes = visit.minutes + cost
      found[cell] = Arrival { minutes, depot: visit.depot, previous: visit.cell }
      frontier.push(Visit { minutes, depot: visit.depot, cell }, is_sooner)
    }
  }

  found
}

// A cell that has been reached, and whose neighbors are still to be tried.
data Visit { minutes: Minutes, depot: Size, cell: Size }

// A tie goes to the depot that's listed first.
fn is_sooner(a: Visit, b: Visit) -> Bool {
  a.minutes < b.minutes or (a.minutes == b.minutes and a.depot < b.depot)
}
