// Turns a border's staircase of cell sides into a smooth curve.
import shading { Vec2, clamp, vec2 }
import ./outline { Corner, Ring }

// Paths are written in whole numbers of these.
pub const units_per_cell = 64

// A corner moves by at most this much of a cell along each axis. That's enough to straighten a
// diagonal staircase, and too little to carry a line over a cell's center.
const max_shift: F32 = 0.25
const smoothing_passes = 8

data Point { x: Int, y: Int }

// Returns SVG path data for the area inside these rings.
//
// The shades on both sides of a border draw it, in opposite directions. So that they meet exactly,
// junctions stay where they are, and nothing here may depend on a ring's direction or its start.
pub fn path(rings: [Ring]) -> Text {
  var path = ""
  for ring in rings { add_ring(edit path, ring) }
  path
}

// The curve passes through each junction, and bends around every other corner from the middle of
// one side to the middle of the next.
fn add_ring(edit path: Text, ring: Ring) {
  points = smoothed(ring)
  start = points[before(ring, 0)].halfway_to(points[0])
  path.add("M{start.x} {start.y}")
  for at, point in points {
    end = point.halfway_to(points[after(ring, at)])
    command = if ring[at].is_junction { "L" } else { "Q" }
    path.add("{command}{point.x} {point.y} {end.x} {end.y}")
  }

  path.add("Z")
}

// Pulls each corner toward its neighbors a few times. Only the shifts are floats, so a large map
// loses no precision.
fn smoothed(ring: Ring) -> List<Point> {
  is_fixed = List.filled_by(ring.size, at => ring[at].is_junction or is_tip(ring, at))
  var shifts = List.filled(ring.size, vec2(0, 0))
  for _ in 0..smoothing_passes {
    shifts = List.filled_by(ring.size, at => {
      if is_fixed[at] { return vec2(0, 0) }
      behind = offset(ring[at], ring[before(ring, at)]) + shifts[before(ring, at)]
      ahead = offset(ring[at], ring[after(ring, at)]) + shifts[after(ring, at)]
      shifts[at].mix((behind + ahead) / 2, 0.5).map(part => clamp(part, -max_shift, max_shift))
    })
  }

  List.filled_by(ring.size, at => Point {
    x: ring[at].x * units_per_cell + to_units(shifts[at].x),
    y: ring[at].y * units_per_cell + to_units(shifts[at].y),
  })
}

// Whether the corner is part of a U-turn around one cell. Smoothing would shrink that cell to a
// dot.
fn is_tip(ring: Ring, at: Size) -> Bool {
  here = turn(ring, at)
  here != 0 and (turn(ring, before(ring, at)) == here or turn(ring, after(ring, at)) == here)
}

// 1 for a right turn and -1 for a left. A junction counts as straight, since the shades that meet
// there turn different ways.
fn turn(ring: Ring, at: Size) -> F32 {
  if ring[at].is_junction { return 0 }
  offset(ring[before(ring, at)], ring[at]).cross(offset(ring[at], ring[after(ring, at)]))
}

fn before(ring: Ring, at: Size) -> Size {
  if at == 0 { ring.size - 1 } else { at - 1 }
}

fn after(ring: Ring, at: Size) -> Size {
  if at + 1 == ring.size { 0 } else { at + 1 }
}

fn offset(from: Corner, to: Corner) -> Vec2 { vec2(F32(to.x - from.x), F32(to.y - from.y)) }

fn to_units(shift: F32) -> Int {
  (shift * F32(units_per_cell)).round().to_int() else panic("a shift is less than a cell")
}

fn Point.halfway_to(self, other: Point) -> Point {
  Point { x: (@x + other.x) / 2, y: (@y + other.y) / 2 }
}
