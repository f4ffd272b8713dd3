// What someone who opens a job's picture has to see. These checks know nothing of the picture's
// layout, and find the map by where its shades land on the page.
import ./jobs { Job }
import ./palette
import ./path_reader { Point, Segment }
import ./svg_reader { Frame, Page, Shape, color_at }

// `regions` are the shapes of the shades, and `map` is the frame around them.
type View { job: Job, page: Page, regions: List<Shape>, map: Frame }

pub fn check_picture(job: Job, svg: Str) {
  page = svg_reader.read(svg)
  regions = page.shapes.filter(is_region)
  view = View { job, page, regions, map: Frame.around(regions.flat_map(region => region.outline)) }
  view.check_layout()
  view.check_shades()
  view.check_contour_lines()
}

fn is_region(shape: Shape) -> Bool { shape.kind is :path and shape.attributes["fill"] != "none" }

fn View.cell_size(self) -> F64 { (@map.right - @map.left) / F64(@job.columns()) }

fn View.center(self, cell: Size) -> Point {
  (column, row) = @job.position(cell)
  (@map.left + (F64(column) + 0.5) * @cell_size(), @map.top + (F64(row) + 0.5) * @cell_size())
}

// Nothing is cut off, and cells are square. They're as large as fits in 1,000 pixels, but from 4 to
// 64 pixels wide.
fn View.check_layout(self) {
  for shape in @page.shapes {
    if not shape.outline.is_empty() { expect @page.frame.contains(shape.frame()) }
  }

  expect @map.bottom - @map.top == @cell_size() * F64(@job.rows())
  expect @cell_size() == F64((1000 / max(@job.columns(), @job.rows())).clamp(4, 64))
}

// Each cell's center shows its shade. Only what has a tooltip, a text or a route may cover it.
fn View.check_shades(self) {
  solid = @page.shapes.filter(shape => shape.words == "" and shape.attributes["fill"] != "none")
  for cell, shade in @job.shades() {
    expect color_at(solid, @center(cell)) == palette.hex(palette.fill(shade, @job.bands()))
  }
}

// The way from a cell to the next crosses a line exactly if their shades differ. The line is crisp,
// and between two bands it has the contour line's color.
fn View.check_contour_lines(self) {
  for region in @regions {
    expect 1 <= region.line_width <= 1.5 and region.attributes["stroke-opacity"] == "1"
    expect not region.attributes.has("stroke-dasharray")
  }

  shades = @job.shades()
  borders = @regions.flat_map(region => region.outline)
  for cell in 0..shades.size {
    for other in 0..cell {
      if not @job.sample.are_adjacent(cell, other) { continue }
      way = Segment { from: @center(cell), to: @center(other) }
      crossings = borders.filter_map(border => border.crossing(way))
      expect crossings.is_empty() == (shades[cell] == shades[other])
      if shades[cell] is :band(_) and shades[other] is :band(_) {
        expect crossings.all(point => color_at(@regions, point) == "#4a1c38")
      }
    }
  }
}
