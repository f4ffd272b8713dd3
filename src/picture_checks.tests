// What someone who opens a job's picture has to see. These checks know nothing of the picture's
// layout, and find the map by where its shades land on the page.
import ./bands { Shade }
import ./jobs { Job, Rectangle }
import ./path_reader { Point, Segment, distance }
import ./svg_reader { Frame, Kind, Page, Shape, color_at, tooltip_at }

// `regions` are the shapes of the shades, and `map` is the frame around them.
type View { job: Job, page: Page, regions: List<Shape>, map: Frame }

pub fn check_picture(job: Job, svg: Str) {
  page = svg_reader.read(svg)
  regions = page.shapes.filter(is_region)
  view = View { job, page, regions, map: Frame.around(regions.flat_map(region => region.outline)) }
  view.check_layout()
  view.check_shades()
  view.check_contour_lines()
  view.check_markers()
  view.check_nothing_hides_depots()
  view.check_outlines()
  view.check_tooltips()
  view.check_routes()
  view.check_labels()
  check_no_label_strays(page)
  view.check_legend()
  view.check_nothing_hides_text()
}

fn is_region(shape: Shape) -> Bool { shape.kind is :path and shape.attributes["fill"] != "none" }

fn is_route(shape: Shape) -> Bool { shape.kind is :path and shape.attributes["fill"] == "none" }
fn is_outline(shape: Shape) -> Bool { shape.kind is :rect and shape.attributes["fill"] == "none" }

fn is_marker(shape: Shape) -> Bool {
  shape.kind is not :text and shape.words != "" and not is_outline(shape)
}

fn View.cell_size(self) -> F64 { (@map.right - @map.left) / F64(@job.columns()) }

fn View.center(self, cell: Size) -> Point {
  (column, row) = @job.position(cell)
  (@map.left + (F64(column) + 0.5) * @cell_size(), @map.top + (F64(row) + 0.5) * @cell_size())
}

// A map with cells of an odd size puts its marks on whole pixels, just off center.
fn View.cell_at(self, point: Point) -> Size {
  for cell in 0..@job.sample.cell_count() {
    if distance(@center(cell), point) < 0.75 { return cell }
  }

  panic("a mark isn't at the center of a cell")
}

// The shapes that are painted after every shade, and so can be seen.
fn View.marks(self) -> [Shape] {
  last_region = @page.shapes.find_last_where(is_region) else panic("there's no map")
  @page.shapes[last_region + 1..]
}

// Nothing is cut off, and cells are square. They're as large as fits in 1,000 pixels, but from 4 to
// 64 pixels wide.
fn View.check_layout(self) {
  for shape in @page.shapes {
    if not shape.outline.is_empty() { expect @page.frame.contains(shape.frame()) }
  }

  expect @map.bottom - @map.top == @cell_size() * F64(@job.rows())
  expect @cell_size() == F64((1000 / max(@job.columns(), @job.rows())).clamp(4, 64))
}

// Each cell's center shows its shade. Only what has a tooltip, a text or a route may cover it.
fn View.check_shades(self) {
  solid = @page.shapes.filter(shape => shape.words == "" and shape.attributes["fill"] != "none")
  for cell, shade in @job.shades() { expect color_at(solid, @center(cell)) == @job.color(shade) }
}

// The way from a cell to the next crosses a line exactly if their shades differ. The line is crisp,
// and between two bands it has the contour line's color.
fn View.check_contour_lines(self) {
  for region in @regions {
    expect 1 <= region.line_width <= 1.5 and region.attributes["stroke-opacity"] == "1"
    expect not region.attributes.has("stroke-dasharray")
  }

  shades = @job.shades()
  borders = @regions.flat_map(region => region.outline)
  for cell in 0..shades.size {
    for other in 0..cell {
      if not @job.sample.are_adjacent(cell, other) { continue }
      way = Segment { from: @center(cell), to: @center(other) }
      crossings = borders.filter_map(border => border.crossing(way))
      expect crossings.is_empty() == (shades[cell] == shades[other])
      if shades[cell] is :band(_) and shades[other] is :band(_) {
        expect crossings.all(point => color_at(@regions, point) == "#4a1c38")
      }
    }
  }
}

// Each depot has a square on its cell and each address a circle, with the right tooltip.
fn View.check_markers(self) {
  nearest = @job.nearest()
  var expected = List<(Kind, Size, Text)>()
  for depot, cell in @job.sample.depots() {
    expected.push(
      (:rect, cell, @job.depot_name(depot) + if @job.is_shut(depot) { " (shut)" } else { "" })
    )
  }

  for address, cell in @job.addresses() {
    time = if nearest[cell] is some((minutes, _)) { "{minutes} min" } else { "unreachable" }
    expected.push((:circle, cell, "A{address}, {time}"))
  }

  markers = @marks().filter(is_marker)
  found = markers.map(marker => (marker.kind, @cell_at(marker.frame().center()), marker.words))
  expect found.sorted_by(marker => (marker.2, marker.1))
    == expected.sorted_by(marker => (marker.2, marker.1))
  for marker in markers {
    expect 6 <= marker.frame().right - marker.frame().left <= 16
    expect marker.line_width >= 1 and marker.attributes["stroke"] != marker.attributes["fill"]
  }

  // A shut depot's square is hollow, and is painted before any open one's.
  squares = markers.filter(marker => marker.kind is :rect)
  is_open = squares.map(square => not square.words.ends_with(" (shut)"))
  expect is_open.is_sorted()
  for at, square in squares {
    expect square.attributes["fill"] == if is_open[at] { "black" } else { "white" }
  }
}

// An address hides nothing of a depot on another cell, unless a square on its own cell already did.
// One that's on a depot's cell is over the squares there, and is too small to hide them.
fn View.check_nothing_hides_depots(self) {
  markers = @marks().filter(is_marker)
  for at, depot in markers {
    if depot.kind is not :rect { continue }
    for later in at + 1..markers.size {
      above = markers[later].frame()
      if markers[later].kind is :rect or not above.overlaps(depot.frame()) { continue }
      expect not above.contains(depot.frame())
      expect markers[at..later].any(
        square => square.kind is :rect
          and square.frame().center() == above.center()
          and square.frame().contains(above)
      )
    }

    center = depot.frame().center()
    here = markers.filter(marker => marker.frame().center() == center)
    expect (here.last()?.kind == :circle) == @job.addresses().has(@cell_at(center))
  }
}

fn View.frame_of(self, rectangle: Rectangle) -> Frame {
  between =
    Frame.around([Segment { from: @center(rectangle.corners.0), to: @center(rectangle.corners.1) }])
  half = @cell_size() / 2
  Frame {
    left: between.left - half,
    top: between.top - half,
    right: between.right + half,
    bottom: between.bottom + half,
  }
}

fn tooltip_line(rectangle: Rectangle) -> Text {
  match rectangle.going {
    :closed => "{rectangle.name}, closed"
    :delayed(minutes) => "{rectangle.name}, +{minutes} min"
    :paced(minutes) => "{rectangle.name}, {minutes} min a cell"
  }
}

// Whether a tooltip has a line for each rectangle with this frame and no other, closed ones first.
fn View.is_tooltip_for(self, frame: Frame, tooltip: Str) -> Bool {
  lines = tooltip.lines().map(line => "{line}")
  expected = @job.rectangles().filter(other => @frame_of(other) == frame).map(tooltip_line)
  lines.sorted() == expected.sorted()
    and lines.map(line => not line.ends_with(", closed")).is_sorted()
}

fn size_of(frame: Frame) -> F64 { (frame.right - frame.left) * (frame.bottom - frame.top) }

// Each closure's rectangle has a dashed line around its cells, which it shares with any on the same
// cells. It's over the shades and any larger one, and under every marker and label.
fn View.check_outlines(self) {
  outlines = @marks().filter(is_outline)
  var expected = List<Frame>()
  for rectangle in @job.rectangles() { expected.push_unique(@frame_of(rectangle)) }
  expect outlines.size == expected.size
  for frame in expected {
    outline = outlines.first_where(shape => shape.frame() == frame) else panic("no outline")
    expect @is_tooltip_for(frame, outline.words)
    expect outline.line_width >= 1 and outline.attributes["stroke"] == "black"
    expect outline.attributes.has("stroke-dasharray")
      and outline.attributes["pointer-events"] == "all"
  }

  expect outlines.map(outline => -size_of(outline.frame())).is_sorted()
  expect @marks()[..outlines.size].all(is_outline)
}

// Pointing at a marker shows its tooltip, and anywhere else that of the smallest rectangle there,
// whatever else is drawn. This tries the middle of each cell, and halfway to each of its sides.
fn View.check_tooltips(self) {
  markers = @marks().filter(is_marker)
  frames = @job.rectangles().map(rectangle => @frame_of(rectangle))
  step = @cell_size() / 4
  for cell in 0..@job.sample.cell_count() {
    (x, y) = @center(cell)
    around = frames.filter(frame => frame.contains(Frame { left: x, top: y, right: x, bottom: y }))
    smallest = around.filter(frame => around.all(other => size_of(frame) <= size_of(other)))
    for point in [(x, y), (x - step, y), (x + step, y), (x, y - step), (x, y + step)] {
      shown = tooltip_at(@marks(), point)
      match markers.last_where(marker => marker.is_under(point)) {
        some(marker) => expect shown == marker.words
        none if around.is_empty() => expect shown == ""
        none => expect smallest.any(frame => @is_tooltip_for(frame, shown))
      }
    }
  }
}

// The dots lead from each address to the depot that serves it, in the model's time. No step is
// drawn twice, and none that isn't on such a route.
fn View.check_routes(self) {
  var steps = Map<Size, Size>(), followed = Set<Size>()
  for route in @marks().filter(is_route) {
    // The dots are only the round ends of dashes that have next to no length.
    expect route.line_width >= 1 and route.attributes["stroke-linecap"] == "round"
    expect route.attributes["stroke-opacity"].to_float() is some(opacity) and opacity >= 0.5
    expect route.attributes["stroke"] == "black"
    expect route.attributes["stroke-dasharray"].words()
      .all(length => length.to_float() is some(pixels) and pixels <= 8)
    for step in route.outline {
      (from, to) = (@cell_at(step.from), @cell_at(step.to))
      expect @job.sample.are_adjacent(from, to) and not steps.has(from)
      steps[from] = to
    }
  }

  nearest = @job.nearest()
  for address in @job.addresses() {
    (expected_minutes, depot) = nearest[address] else continue
    var cell = address, minutes = 0
    for _ in 0..steps.size {
      next = steps.get(cell) else break
      minutes += @job.cost(cell) else panic("a route crosses water, a cliff or closed land")
      followed.add(cell)
      cell = next
    }

    expect (cell, minutes) == (@job.sample.depots()[depot], expected_minutes)
  }

  expect followed.size == steps.size
}

// A label repeats the tooltip of a marker that's beside it.
fn View.check_labels(self) {
  markers = @marks().filter(is_marker)
  for label in @marks().filter(shape => shape.kind is :text) {
    expect markers.any(
      marker => marker.words == label.words
        and label.outline.any(side => side.distance_to(marker.frame().center()) < 20)
    )
  }
}

// Each label's near end, at mid-height, points to a marker that has its words.
pub fn check_no_label_strays(page: Page) {
  markers = page.shapes.filter(is_marker)
  for label in page.shapes.filter(shape => shape.kind is :text) {
    named = markers.filter(marker => marker.words == label.words)
    expect named.is_empty() or named.any(marker => points_to(label.frame(), marker, markers))
  }
}

// Whether a label in this frame has its near end nearer to `own` than to any marker on another
// cell. For a depot's label, only depots count.
pub fn points_to(label: Frame, own: Shape, markers: [Shape]) -> Bool {
  center = own.frame().center()
  x = if label.left > center.0 { label.left } else { label.right }
  near_end = (x.round(), label.center().1.round())
  markers.all(
    other => other.frame().center() == center
      or (own.kind is :rect and other.kind is :circle)
      or distance(near_end, center) < distance(near_end, other.frame().center())
  )
}

// The legend has the shades that are on the map, and each one's words are just right of its color.
fn View.check_legend(self) {
  swatches = @page.shapes.filter(shape => is_swatch(shape, @page))
  var entries = List<(Text, Text)>(), expected = List<(Text, Text)>()
  for swatch in swatches {
    (x, y) = swatch.frame().center()
    beside = Frame { left: x, top: y, right: swatch.frame().right + 10, bottom: y }
    words = @page.shapes.filter(shape => shape.kind is :text and shape.frame().overlaps(beside))
    entries.push((color_at(@page.shapes, (x, y)) else "", words.map(text => text.words).join("|")))
    expect swatch.frame().bottom < @map.top
  }

  var shades = @job.shades()
  if @job.sea is not :absent { shades.push(:water) }
  for shade in shades {
    expected.push_unique((@job.color(shade), legend_words(shade, @job)))
  }

  expect entries.sorted() == expected.sorted()
}

// Of the other rectangles, one is the background and the rest are markers and outlines.
fn is_swatch(shape: Shape, page: Page) -> Bool {
  shape.kind is :rect and shape.words == "" and shape.frame() != page.frame
}

fn legend_words(shade: Shade, job: Job) -> Text {
  match shade {
    :band(index) if index + 1 == job.band_count => "{index * job.band_width}+ min"
    :band(index) if job.band_width == 1 => "{index} min"
    :band(index) => "{index * job.band_width}–{(index + 1) * job.band_width - 1} min"
    :cut_off => "Unreachable: cut off"
    :water => "Unreachable: water"
    :cliff => "Unreachable: cliff"
    :closed => "Unreachable: closed"
  }
}

// Each text is black on a white page, large enough to read, and clear of the other texts, the
// markers and the swatches. But a depot's label may be painted over addresses' circles.
fn View.check_nothing_hides_text(self) {
  expect color_at(@page.shapes, (1, 1)) == "white"

  small =
    @page.shapes.filter(shape => shape.kind is :text or is_marker(shape) or is_swatch(shape, @page))
  frames = small.map(shape => shape.frame())
  for at, shape in small {
    if shape.kind is not :text { continue }
    expect frames[at].bottom - frames[at].top >= 10 and shape.attributes["fill"] == "black"

    // A halo is behind.
    expect shape.line_width == 0 or shape.attributes["paint-order"] == "stroke"
    names_depot = small.any(marker => marker.kind is :rect and marker.words == shape.words)
    for other, frame in frames {
      if other == at or not frame.overlaps(frames[at]) { continue }
      expect names_depot and small[other].kind is :circle and other < at
    }
  }
}
