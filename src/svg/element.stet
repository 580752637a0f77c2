// What one of SVG's tags says: whether it's hidden, how it's moved, and what it draws.
import html/css_syntax
import ../exact { Point, Rational, zero }
import ./numbers { BadValue }
import ./path_data { Polyline }
import ./transform { Transform, identity }
import ./xml { Refusal, Tag }

// The elements that are read. `coordinates` are their attributes that are each one number.
pub table Kind | is_shape: Bool | coordinates: Str {
  svg          | false          | ""
  g            | false          | ""
  line         | true           | "x1 y1 x2 y2"
  rect         | true           | "x y width height rx ry"
  polyline     | true           | ""
  polygon      | true           | ""
  path         | true           | ""
}

fn Kind.has_coordinate(self, name: Str) -> Bool { @coordinates.words().has(name) }

// `transform` hasn't been applied to `polylines`.
pub data Element { transform: Transform = identity, polylines: List<Polyline> = [] }

fn refusal(tag: Tag, attribute: Str, what: Str) -> Refusal {
  Refusal { line: tag.line, reason: "can't read <{tag.name}>, whose {attribute} has {what}" }
}

pub fn attribute(tag: Tag, name: Str) -> Text? {
  value = try tag.attributes.get(name)
  known = value else fail refusal(tag, name, "an entity from the doctype")
  known
}

// Returns the value that counts for each property in the tag's `style`, all in lower case.
fn own_style(tag: Tag) -> Map<Text, Text> {
  var values = Map<Text, Text>(), important = Set<Text>()
  written = attribute(tag, "style") else return values

  // A comment separates words, so it has to leave a space.
  style = css_syntax.strip_comments(written.replace("*/", "*/ ")).lower_ascii()
  for declaration in css_syntax.split_outside(style, ";") {
    (name, some(rest)) = declaration.cut(':') else continue
    (value, priority) = css_syntax.cut_outside(rest, "!")
    if value.is_blank() or (priority is some(word) and word.trim() != "important") { continue }
    if priority is not none { important.add(name.trim()) }
    if priority is not none or not important.has(name.trim()) { values[name.trim()] = value.trim() }
  }

  values
}

pub fn is_hidden(tag: Tag) -> Bool {
  style = own_style(tag)
  if style.get("display") is some(display) { return display == "none" }
  attribute(tag, "display") is some(display) and display.trim().equals_no_case_ascii("none")
}

// Whether this styling would move or reshape the element, so that it can't just be ignored.
fn is_geometry(property: Str, value: Str, tag: Tag, kind: Kind) -> Bool {
  match property {
    "transform" => value != "none" or tag.attributes.has("transform")
    "translate" | "rotate" | "scale" => value != "none"
    "transform-origin" | "transform-box" => tag.attributes.has("transform")
    "d" => kind is :path
    else => kind is :rect and kind.has_coordinate(property)
  }
}

fn sizes_page(property: Str) -> Bool {
  unlimited = property.strip_prefix("min-") else property.trim_prefix("max-")
  unlimited is "width" | "height" | "inline-size" | "block-size"
}

// Takes the outer svg. Only its attributes are written back, so its size has to be in those.
pub fn check_page_style(tag: Tag) {
  for property, _ in own_style(tag) {
    if sizes_page(property) { fail refusal(tag, "style", property) }
  }
}

type Coordinates = Map<Text, Rational>

// In SVG, a coordinate that's missing is 0.
fn point(coordinates: Coordinates, x: Str, y: Str) -> Point {
  Point { x: coordinates.get(x) else zero, y: coordinates.get(y) else zero }
}

fn rect_corners(tag: Tag, coordinates: Coordinates) -> List<Point> {
  for name, number in coordinates {
    if name is not "x" | "y" and number.numerator.negative {
      fail refusal(tag, name, "a negative number")
    }
  }

  // A radius that's missing is the same as the other.
  radii = coordinates.filter_map((name, radius) => if name is "rx" | "ry" { radius } else { none })
  if not radii.is_empty() and not radii.has(zero) {
    fail Refusal { line: tag.line, reason: "can't read <{tag.name}> with rounded corners (rx, ry)" }
  }

  start = point(coordinates, "x", "y")
  size = point(coordinates, "width", "height")
  far = Point { x: start.x.plus(size.x), y: start.y.plus(size.y) }
  [start, Point { ..start, x: far.x }, far, Point { ..start, y: far.y }]
}

pub fn read_element(tag: Tag, kind: Kind) -> Element {
  var element = Element {}, coordinates = Coordinates()
  for name, _ in tag.attributes {
    match (kind, name) {
      (_, "style") => for property, value in own_style(tag) {
        if is_geometry(property, value, tag, kind) { fail refusal(tag, name, property) }
      }
      (_, "transform-origin") if tag.attributes.has("transform") =>
        fail refusal(tag, "transform", "a transform-origin")
      (_, "transform") => element.transform = parsed(tag, name, transform.read_transform)
      (:path, "d") => element.polylines = parsed(tag, name, path_data.read_path)
      (:polyline | :polygon, "points") =>
        element.polylines = [parsed(tag, name, path_data.read_points)]
      _ if kind.has_coordinate(name) =>
        coordinates[name] = parsed(tag, name, numbers.read_coordinate)
      else => {}
    }
  }

  if kind is :line {
    ends: List<Point> = [point(coordinates, "x1", "y1"), point(coordinates, "x2", "y2")]
    element.polylines = [Polyline { points: ends }]
  }

  if kind is :rect {
    element.polylines = [Polyline { points: rect_corners(tag, coordinates) }]
  }

  if kind is :rect | :polygon {
    for edit polyline in element.polylines { polyline.close() }
  }

  element
}

fn parsed<T: Owned>(tag: Tag, name: Str, parse: fn(Str) -> T fails BadValue) -> T {
  value = attribute(tag, name) else panic("the tag has this attribute")
  parse(value) catch e { fail refusal(tag, name, e.what) }
}
