// Reads SVG path data back as a viewer would, for tests of what's drawn.

pub type Point = (F64, F64)
pub data Segment { from: Point, to: Point }

// Understands M, L, Q and Z. A curve becomes four straight pieces.
pub fn segments(path: Str) -> List<Segment> {
  var segments = List<Segment>()
  for stretch in path.split('M') {
    if stretch.is_empty() { continue }
    var points = points_along("M{stretch.trim_suffix("Z")}")
    if stretch.ends_with("Z") { points.push(points[0]) }
    for at in 1..points.size {
      if points[at - 1] != points[at] {
        segments.push(Segment { from: points[at - 1], to: points[at] })
      }
    }
  }

  segments
}

fn points_along(stretch: Str) -> List<Point> {
  var points = List<Point>()
  commands = stretch.replace("L", ",L").replace("Q", ",Q")
  for command in commands.split(',') {
    numbers = command[1..].words().map(word => word.to_float() else panic("not a number"))
    if command.starts_with("Q") {
      (x, y) = points[points.size - 1]
      for t in [0.25, 0.5, 0.75, 1.0] {
        points.push((bezier(x, numbers[0], numbers[2], t), bezier(y, numbers[1], numbers[3], t)))
      }
    } else {
      for pair in numbers.chunks(2) { points.push((pair[0], pair[1])) }
    }
  }

  points
}

fn bezier(start: F64, control: F64, end: F64, t: F64) -> F64 {
  (1 - t) * (1 - t) * start + 2 * t * (1 - t) * control + t * t * end
}

// Whether a point is filled, by SVG's default rule, which is that the path winds around it.
pub fn covers(segments: [Segment], x: F64, y: F64) -> Bool {
  var winding = 0
  for segment in segments {
    (x1, y1) = segment.from
    (x2, y2) = segment.to
    if (y1 <= y) == (y2 <= y) { continue }
    if x1 + (y - y1) * (x2 - x1) / (y2 - y1) > x {
      winding += if y2 > y1 { 1 } else { -1 }
    }
  }

  winding != 0
}

pub fn distance(a: Point, b: Point) -> F64 { ((a.0 - b.0).powi(2) + (a.1 - b.1).powi(2)).sqrt() }

// A fraction of 0 is the segment's start, and 1 is its end.
fn Segment.at(self, fraction: F64) -> Point {
  (@from.0 + fraction * (@to.0 - @from.0), @from.1 + fraction * (@to.1 - @from.1))
}

pub fn Segment.distance_to(self, point: Point) -> F64 {
  along = (point.0 - @from.0) * (@to.0 - @from.0) + (point.1 - @from.1) * (@to.1 - @from.1)
  distance(point, @at((along / distance(@from, @to).powi(2)).clamp(0, 1)))
}

// Positive on one side of the segment's line, and negative on the other.
fn Segment.side_of(self, point: Point) -> F64 {
  (@to.0 - @from.0) * (point.1 - @from.1) - (@to.1 - @from.1) * (point.0 - @from.0)
}

// Where two segments cross or touch, unless they lie along one line.
pub fn Segment.crossing(self, other: Segment) -> Point? {
  (start, end) = (other.side_of(@from), other.side_of(@to))
  if start == end or start * end > 0 or @side_of(other.from) * @side_of(other.to) > 0 {
    return none
  }

  @at(start / (start - end))
}
