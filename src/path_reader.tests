// Reads SVG path data back as a viewer would, for tests of what's drawn.

pub data Segment { from: (F64, F64), to: (F64, F64) }

// Understands M, L, Q and Z. A curve becomes four straight pieces.
pub fn segments(path: Str) -> List<Segment> {
  var segments = List<Segment>()
  for ring in path.split('Z') {
    if ring.is_empty() { continue }
    points = ring_points(ring)
    for at, from in points {
      to = points[(at + 1) % points.size]
      if from != to { segments.push(Segment { from, to }) }
    }
  }

  segments
}

fn ring_points(ring: Str) -> List<(F64, F64)> {
  var points = List<(F64, F64)>()
  commands = ring.replace("L", ",L").replace("Q", ",Q")
  for command in commands.split(',') {
    numbers = command[1..].words().map(word => word.to_float() else panic("not a number"))
    if command.starts_with("Q") {
      (x, y) = points[points.size - 1]
      for t in [0.25, 0.5, 0.75, 1.0] {
        points.push((bezier(x, numbers[0], numbers[2], t), bezier(y, numbers[1], numbers[3], t)))
      }
    } else {
      for pair in numbers.chunks(2) { points.push((pair[0], pair[1])) }
    }
  }

  points
}

fn bezier(start: F64, control: F64, end: F64, t: F64) -> F64 {
  (1 - t) * (1 - t) * start + 2 * t * (1 - t) * control + t * t * end
}

// Whether a point is filled, by SVG's default rule, which is that the path winds around it.
pub fn covers(segments: [Segment], x: F64, y: F64) -> Bool {
  var winding = 0
  for segment in segments {
    (x1, y1) = segment.from
    (x2, y2) = segment.to
    if (y1 <= y) == (y2 <= y) { continue }
    if x1 + (y - y1) * (x2 - x1) / (y2 - y1) > x {
      winding += if y2 > y1 { 1 } else { -1 }
    }
  }

  winding != 0
}
