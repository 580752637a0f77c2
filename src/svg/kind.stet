// The kinds of SVG element that are read.

// `coordinates` are an element's attributes that are each one number.
pub table Kind | is_shape: Bool | coordinates: Str {
  svg          | false          | ""
  g            | false          | ""
  line         | true           | "x1 y1 x2 y2"
  rect         | true           | "x y width height rx ry"
  polyline     | true           | ""
  polygon      | true           | ""
  path         | true           | ""
}

pub fn Kind.has_coordinate(self, name: Str) -> Bool { @coordinates.words().has(name) }
