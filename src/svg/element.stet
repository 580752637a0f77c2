// What one of SVG's tags says: whether it's hidden, how it's moved, and what it draws.
import ../exact { Point, Rational, zero }
import ./css { Declaration }
import ./numbers { BadValue }
import ./path_data { Polyline }
import ./transform { Transform, identity }
import ./xml { Tag, cannot_read }

// The elements that are read. `coordinates` are their attributes that are each one number.
pub table Kind | is_shape: Bool | coordinates: Str {
  svg          | false          | ""
  g            | false          | ""
  line         | true           | "x1 y1 x2 y2"
  rect         | true           | "x y width height rx ry"
  polyline     | true           | ""
  polygon      | true           | ""
  path         | true           | ""
}

fn Kind.has_coordinate(self, name: Str) -> Bool { @coordinates.words().has(name) }

// `transform` hasn't been applied to `polylines`.
pub data Element { transform: Transform = identity, polylines: List<Polyline> = [] }

// How a property can change which shapes show, or their place or size.
type Effect =
  | display
  | visibility
  | marker
  | reset
  | transform
  | movement
  | origin
  | zoom
  | path_data
  | rect_geometry
  | size

// An element's own style is only refused for these properties, and a style sheet for any of them.
table effect_of(property: Str) -> Effect? {
  "display"                                => :display
  "visibility" or "content-visibility"     => :visibility
  "marker" or "marker-start" or "marker-mid" or "marker-end" => :marker
  "all"                                    => :reset
  "transform"                              => :transform
  "translate" or "rotate" or "scale" or "offset" or "offset-path" => :movement
  "transform-origin" or "transform-box"    => :origin
  "zoom"                                   => :zoom
  "d"                                      => :path_data
  "x" or "y" or "rx" or "ry"               => :rect_geometry
  "width" or "min-width" or "max-width"    => :size
  "height" or "min-height" or "max-height" => :size
  "inline-size" or "min-inline-size" or "max-inline-size" => :size
  "block-size" or "min-block-size" or "max-block-size" => :size
  else                                     => none
}

// The properties that declaring this one sets, of those that are looked at.
fn properties_set_by(property: Str) -> List<Str> {
  match property {
    "marker" => ["marker-start", "marker-mid", "marker-end"]
    "all" => ["all", "display"]
    else => [property]
  }
}

// A function, such as var(), could give any value.
fn may_hide(visibility: Str) -> Bool { visibility is "hidden" | "collapse" or visibility.has('(') }

// CSS drops a value that it doesn't know, so that one mustn't win over `hidden`.
fn is_visibility(value: Str) -> Bool {
  may_hide(value) or value is "visible" | "inherit" | "initial" | "unset" | "revert"
}

// The declaration that counts for each property that has an effect.
type Style = Map<Text, Declaration>

fn own_style(tag: Tag) -> Style {
  var style = Style()
  written = tag.attribute("style") else return style
  for declaration in css.declarations(written) {
    if effect_of(declaration.property) is none { continue }
    if declaration.property == "visibility" and not is_visibility(declaration.value) { continue }
    for property in properties_set_by(declaration.property) {
      if declaration.is_important or style.get(property)?.is_important != true {
        style[property] = declaration
      }
    }
  }

  style
}

pub fn is_hidden(tag: Tag) -> Bool {
  style = own_style(tag)
  if style.get("display") is some(display) { return display.value == "none" }
  tag.attribute("display") is some(display) and css.simplified(display) == "none"
}

// Whether this styling would hide, add to, move or reshape the element, so that it can't just be
// ignored.
fn changes_shapes(property: Str, value: Str, tag: Tag, kind: Kind) -> Bool {
  match effect_of(property) else return false {
    :display => false  // It's obeyed.
    :visibility => may_hide(value)
    :marker | :movement => value != "none"
    :reset => true
    :transform => value != "none" or tag.attributes.has("transform")
    :origin => tag.attributes.has("transform")
    :zoom => value is not "normal" | "1" | "100%"
    :path_data => kind is :path
    :rect_geometry | :size => kind is :rect and kind.has_coordinate(property)
  }
}

// Takes an attribute that's also a property, and so only counts where the style doesn't set that.
fn check_styling_attribute(tag: Tag, name: Str, style: Style, kind: Kind) {
  if properties_set_by(name).all(property => style.has(property)) { return }
  written = tag.attribute(name) else panic("the tag has this attribute")
  value = css.simplified(written)
  if not value.is_empty() and changes_shapes(name, value, tag, kind) {
    fail cannot_read(tag.line, "<{tag.name}>, whose {name} is {written.trim()}")
  }
}

// Takes the outer svg. Only its attributes are written back, so its size has to be in those.
pub fn check_page_style(tag: Tag) {
  for property, _ in own_style(tag) {
    if effect_of(property) is some(:size) { fail tag.bad_attribute("style", property) }
  }
}

// Takes a `style` element and its text. Selectors aren't matched, so any rule might apply.
pub fn check_sheet(tag: Tag, sheet: Str) {
  for name in css.names_in_sheet(sheet) {
    if name == "@import" or effect_of(name) is not none {
      fail cannot_read(tag.line, "<{tag.name}>, which has {name}")
    }
  }
}

type Coordinates = Map<Text, Rational>

// In SVG, a coordinate that's missing is 0.
fn point(coordinates: Coordinates, x: Str, y: Str) -> Point {
  Point { x: coordinates.get(x) else zero, y: coordinates.get(y) else zero }
}

fn rect_corners(tag: Tag, coordinates: Coordinates) -> List<Point> {
  for name, number in coordinates {
    if name is not "x" | "y" and number.numerator.negative {
      fail tag.bad_attribute(name, "a negative number")
    }
  }

  // A radius that's missing is the same as the other.
  radii = coordinates.filter_map((name, radius) => if name is "rx" | "ry" { radius } else { none })
  if not radii.is_empty() and not radii.has(zero) {
    fail cannot_read(tag.line, "<{tag.name}> with rounded corners (rx, ry)")
  }

  start = point(coordinates, "x", "y")
  size = point(coordinates, "width", "height")
  far = Point { x: start.x.plus(size.x), y: start.y.plus(size.y) }
  [start, Point { ..start, x: far.x }, far, Point { ..start, y: far.y }]
}

pub fn read_element(tag: Tag, kind: Kind) -> Element {
  var element = Element {}, coordinates = Coordinates()
  style = own_style(tag)
  for name, _ in tag.attributes {
    match (kind, name) {
      (_, "style") => for _, Declaration { property, value, .. } in style {
        if changes_shapes(property, value, tag, kind) { fail tag.bad_attribute(name, property) }
      }
      (_, "visibility" | "marker" | "marker-start" | "marker-mid" | "marker-end") =>
        check_styling_attribute(tag, name, style, kind)
      (_, "transform-origin") if tag.attributes.has("transform") =>
        fail tag.bad_attribute("transform", "a transform-origin")
      (_, "transform") => element.transform = parsed(tag, name, transform.read_transform)
      (:path, "d") => element.polylines = parsed(tag, name, path_data.read_path)
      (:polyline | :polygon, "points") =>
        element.polylines = [parsed(tag, name, path_data.read_points)]
      _ if kind.has_coordinate(name) =>
        coordinates[name] = parsed(tag, name, numbers.read_coordinate)
      else => {}
    }
  }

  if kind is :line {
    ends: List<Point> = [point(coordinates, "x1", "y1"), point(coordinates, "x2", "y2")]
    element.polylines = [Polyline { points: ends }]
  }

  if kind is :rect {
    element.polylines = [Polyline { points: rect_corners(tag, coordinates) }]
  }

  if kind is :rect | :polygon {
    for edit polyline in element.polylines { polyline.close() }
  }

  element
}

fn parsed<T: Owned>(tag: Tag, name: Str, parse: fn(Str) -> T fails BadValue) -> T {
  value = tag.attribute(name) else panic("the tag has this attribute")
  parse(value) catch e { fail tag.bad_attribute(name, e.what) }
}
