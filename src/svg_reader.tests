// Reads an SVG file back as a viewer would, to tell where each shape lands on the page. It panics
// at any element or attribute that it doesn't know, since that one might move or hide a shape.
import ./path_reader { Point, Segment, distance }
import ./typesetting

// Lengths are in pixels, from the page's top left. Later shapes are painted over earlier ones.
pub data Page { frame: Frame, shapes: List<Shape> }
pub data Frame { left: F64, top: F64, right: F64, bottom: F64 }
pub type Kind = rect | circle | path | text

// A circle's outline is the square around it, and a text's is the room that it takes in bold.
pub data Shape {
  kind: Kind,
  outline: List<Segment>,
  line_width: F64,
  attributes: Map<Text, Text>,  // These include the ones that it inherits.
  words: Text,                  // What a text says, or another shape's tooltip.
}

const known_attributes = """
  xmlns viewBox transform x y width height rx cx cy r d fill paint-order font-family font-size
  font-weight text-anchor stroke stroke-width stroke-opacity stroke-dasharray stroke-linecap
  stroke-linejoin pointer-events
  """

const default_attributes =
  ` x="0" y="0" fill="black" stroke="none" stroke-width="1" stroke-opacity="1" text-anchor="start"`

// An element that has been opened, with the transform that leads from its units to the page's.
data Element { name: Text, attributes: Map<Text, Text>, origin: Point, scale: F64 }

pub fn read(svg: Str) -> Page {
  root = Element {
    name: "",
    attributes: attributes_of(default_attributes),
    origin: (0, 0),
    scale: 1,
  }

  var open: List<Element> = [root], shapes = List<Shape>(), frame: Frame? = none
  for piece in svg.trim_prefix("<").split('<') {
    (tag, some(content)) = piece.cut('>') else panic("a tag isn't closed")
    if tag.strip_prefix("/") is some(name) {
      expect open.pop()?.name == name
      continue
    }

    element = open[open.size - 1].child(tag)
    match element.name {
      "svg" => frame = element.page_frame()
      "g" => {}
      "title" => shapes[shapes.size - 1].words = content
      else => shapes.push(element.shape(content, frame else panic("there's no svg element")))
    }

    if not tag.ends_with("/") { open.push(element) }
  }

  expect open.size == 1
  Page { frame: frame else panic("there's no svg element"), shapes }
}

fn attributes_of(tag: Str) -> Map<Text, Text> {
  var attributes = Map<Text, Text>()
  for pair in tag.split('"').list().chunks(2) {
    [before, value] = pair else continue
    name = (before.cut_last(' ').1 else "").trim_suffix("=")
    expect known_attributes.words().has(name) and not attributes.has(name)
    attributes[name] = value
  }

  attributes
}

fn number(text: Str) -> F64 { text.to_float() else panic("not a number") }

fn Element.child(self, tag: Str) -> Element {
  var child = Element { ..self, name: tag.cut(' ').0 }
  for name, value in attributes_of(tag) {
    if name != "transform" {
      child.attributes[name] = value
      continue
    }

    match value.trim_suffix(")").replace("(", " ").words().list() {
      ["translate", x, y] => child.origin = @on_page((number(x), number(y)))
      ["scale", factor] => child.scale = @scale * number(factor)
      else => panic("an unknown transform")
    }
  }

  child
}

fn Element.on_page(self, point: Point) -> Point {
  (@origin.0 + @scale * point.0, @origin.1 + @scale * point.1)
}

fn Element.length(self, name: Str) -> F64 { number(@attributes[name]) }

fn Element.page_frame(self) -> Frame {
  expect @attributes["xmlns"] == "http://www.w3.org/2000/svg"
  expect @attributes["viewBox"] == "0 0 {@attributes["width"]} {@attributes["height"]}"
  Frame { left: 0, top: 0, right: @length("width"), bottom: @length("height") }
}

fn Element.shape(self, content: Str, page: Frame) -> Shape {
  kind = Kind.from_name(@name) else panic("an unknown element")
  (x, y) = (@length("x"), @length("y"))
  outline = match kind {
    :path => path_reader.segments(@attributes["d"])
    :rect if @attributes["width"] == "100%" and @attributes["height"] == "100%" =>
      rectangle(x, y, page.right, page.bottom)
    :rect => rectangle(x, y, @length("width"), @length("height"))
    :circle => {
      radius = @length("r")
      rectangle(@length("cx") - radius, @length("cy") - radius, 2 * radius, 2 * radius)
    }
    :text => {
      size = @length("font-size")
      width = typesetting.width(content, size)
      left = match @attributes["text-anchor"] {
        "start" => x
        "end" => x - width
        else => panic("an unknown anchor")
      }

      rectangle(left, y - 0.75 * size, width, 0.9 * size)
    }
  }

  Shape {
    kind,
    outline: outline.map(side => Segment { from: @on_page(side.from), to: @on_page(side.to) }),
    line_width: if @attributes["stroke"] == "none" { 0 } else { @scale * @length("stroke-width") },
    attributes: @attributes,
    words: if kind is :text { content } else { "" },
  }
}

fn rectangle(x: F64, y: F64, width: F64, height: F64) -> List<Segment> {
  path_reader.segments("M{x} {y}L{x + width} {y} {x + width} {y + height} {x} {y + height}Z")
}

// The color that's seen at a point, if only these shapes are painted.
pub fn color_at(shapes: [Shape], point: Point) -> Text? {
  for shape in reverse shapes {
    if shape.line_width > 0
        and shape.outline.any(side => side.distance_to(point) < shape.line_width / 2) {
      return shape.attributes["stroke"]
    }

    if shape.attributes["fill"] != "none" and path_reader.covers(shape.outline, point.0, point.1) {
      return shape.attributes["fill"]
    }
  }

  none
}

// Whether a point is in this shape or on its line, whether or not they're painted. A dashed line
// counts as a solid one.
pub fn Shape.is_under(self, point: Point) -> Bool {
  if @kind is :circle {
    frame = @frame()
    return distance(frame.center(), point) < (frame.right - frame.left + @line_width) / 2
  }

  is_hollow = @attributes["fill"] == "none" and @attributes.get("pointer-events") != "all"
  @outline.any(side => side.distance_to(point) < @line_width / 2)
    or (not is_hollow and path_reader.covers(@outline, point.0, point.1))
}

// What pointing here shows. The top shape takes the pointer even if it has no tooltip.
pub fn tooltip_at(shapes: [Shape], point: Point) -> Text {
  top = shapes.last_where(
    shape => shape.attributes.get("pointer-events") != "none" and shape.is_under(point)
  )
  if top is some(shape) and shape.kind is not :text { shape.words } else { "" }
}

// The smallest frame around these segments.
pub fn Frame.around(outline: [Segment]) -> Frame {
  (x, y) = outline[0].from
  var frame = Frame { left: x, top: y, right: x, bottom: y }
  for side in outline {
    for point in [side.from, side.to] {
      frame = Frame {
        left: min(frame.left, point.0),
        top: min(frame.top, point.1),
        right: max(frame.right, point.0),
        bottom: max(frame.bottom, point.1),
      }
    }
  }

  frame
}

pub fn Shape.frame(self) -> Frame { Frame.around(@outline) }

pub fn Frame.center(self) -> Point { ((@left + @right) / 2, (@top + @bottom) / 2) }

pub fn Frame.overlaps(self, other: Frame) -> Bool {
  @left < other.right and other.left < @right and @top < other.bottom and other.top < @bottom
}

pub fn Frame.contains(self, other: Frame) -> Bool {
  @left <= other.left and other.right <= @right and @top <= other.top and other.bottom <= @bottom
}

test "shapes are moved, scaled and painted in order" {
  page = read("""
    <svg xmlns="http://www.w3.org/2000/svg" width="90" height="50" viewBox="0 0 90 50">
    <rect width="100%" height="100%" fill="white"/>
    <g transform="translate(10 20)" stroke="red"><g transform="scale(2)">
    <path d="M0 0L10 0 10 10 0 10Z" fill="blue"/></g>
    <circle cx="20" cy="20" r="4"><title>Dot</title></circle></g>
    </svg>
    """)

  expect page.shapes.map(shape => shape.frame()) == [
    Frame { left: 0, top: 0, right: 90, bottom: 50 },
    Frame { left: 10, top: 20, right: 30, bottom: 40 },
    Frame { left: 26, top: 36, right: 34, bottom: 44 },
  ]

  expect page.shapes.map(shape => (shape.line_width, shape.words)) == [(0, ""), (2, ""), (1, "Dot")]
  expect [8.9, 9.1, 10.9, 11.1, 28.0].map(x => color_at(page.shapes, (x, 38)) else "")
    == ["white", "red", "red", "blue", "black"]
}
