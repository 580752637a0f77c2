// What one of SVG's tags says: how it's moved, and what it draws.
import ../exact { Point, Rational, zero }
import ./kind { Kind }
import ./numbers { BadValue }
import ./path_data { Polyline }
import ./styling
import ./transform { Transform, identity }
import ./xml { Tag, cannot_read }

// `transform` hasn't been applied to `polylines`.
pub data Element { transform: Transform = identity, polylines: List<Polyline> = [] }

type Coordinates = Map<Text, Rational>

// In SVG, a coordinate that's missing is 0.
fn point(coordinates: Coordinates, x: Str, y: Str) -> Point {
  Point { x: coordinates.get(x) else zero, y: coordinates.get(y) else zero }
}

fn rect_corners(tag: Tag, coordinates: Coordinates) -> List<Point> {
  for name, number in coordinates {
    if name is not "x" | "y" and number.numerator.negative {
      fail tag.bad_attribute(name, "a negative number")
    }
  }

  // A radius that's missing is the same as the other.
  radii = coordinates.filter_map((name, radius) => if name is "rx" | "ry" { radius } else { none })
  if not radii.is_empty() and not radii.has(zero) {
    fail cannot_read(tag.line, "<{tag.name}> with rounded corners (rx, ry)")
  }

  start = point(coordinates, "x", "y")
  size = point(coordinates, "width", "height")
  far = Point { x: start.x.plus(size.x), y: start.y.plus(size.y) }
  [start, Point { ..start, x: far.x }, far, Point { ..start, y: far.y }]
}

pub fn read_element(tag: Tag, kind: Kind) -> Element {
  var element = Element {}, coordinates = Coordinates()
  style = styling.own_style(tag)

  // Styling is judged along with the rest, so that the first attribute that's wrong is named.
  for name, _ in tag.attributes {
    styling.check_attribute(tag, name, style, kind)
    match (kind, name) {
      (_, "transform") => element.transform = parsed(tag, name, transform.read_transform)
      (:path, "d") => element.polylines = parsed(tag, name, path_data.read_path)
      (:polyline | :polygon, "points") =>
        element.polylines = [parsed(tag, name, path_data.read_points)]
      _ if kind.has_coordinate(name) =>
        coordinates[name] = parsed(tag, name, numbers.read_coordinate)
      else => {}
    }
  }

  if kind is :line {
    ends: List<Point> = [point(coordinates, "x1", "y1"), point(coordinates, "x2", "y2")]
    element.polylines = [Polyline { points: ends }]
  }

  if kind is :rect {
    element.polylines = [Polyline { points: rect_corners(tag, coordinates) }]
  }

  if kind is :rect | :polygon {
    for edit polyline in element.polylines { polyline.close() }
  }

  element
}

fn parsed<T: Owned>(tag: Tag, name: Str, parse: fn(Str) -> T fails BadValue) -> T {
  value = tag.attribute(name) else panic("the tag has this attribute")
  parse(value) catch e { fail tag.bad_attribute(name, e.what) }
}
