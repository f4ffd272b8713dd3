// Today's travel times, on the terrain and from the depots that the closures leave.
import ./areas { Layer }
import ./closures { Closures, Zone }
import ./places { Place }
import ./terrain { Ground, Minutes, Terrain }
import ./travel { Arrival }

// An arrival's depot is a position in `open_depots`, which keep the order that they were listed in.
pub data Plan { terrain: Terrain, open_depots: List<Place>, arrivals: List<Arrival?> }

// Returns none if the delays make the open land cost more than a terrain may.
pub fn plan(usual: Terrain, depots: [Place], closures: Closures) -> Plan? {
  terrain = try changed_terrain(usual, closures.zones)
  open_depots = depots.filter(depot => not closures.shuts(depot, terrain))
  arrivals = travel.arrivals(terrain, open_depots.map(depot => depot.cell))
  Plan { terrain, open_depots, arrivals }
}

fn changed_terrain(usual: Terrain, zones: [Zone]) -> Terrain? {
  closings = areas.totals(usual, zones.map(closing_layer))
  delays = areas.totals(usual, zones.map(delay_layer))
  var cells = copy usual.cells
  for cell, ground in usual.cells {
    :land(cost) = ground else continue
    cells[cell] = if closings[cell] > 0 {
      :closed
    } else {
      :land(try Minutes.of(cost + delays[cell]))
    }
  }

  usual.with_cells(cells)
}

fn closing_layer(zone: Zone) -> Layer {
  Layer { area: zone.area, amount: if zone.effect is :close { 1 } else { 0 } }
}

fn delay_layer(zone: Zone) -> Layer {
  Layer { area: zone.area, amount: if zone.effect is :slow(minutes, _) { minutes } else { 0 } }
}
