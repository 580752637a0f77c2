// Writes the cuts as an SVG. It has nothing else in it, since the laser would cut that too.
import codec
import ../exact { Point, Rational }
import ../input { Format }
import ../preflight { Outcome }
import ./reader { Page }

const places_step = 9

fn as_decimal(number: Rational, places: Size) -> Rational {
  if number.is_decimal() { number } else { number.rounded(places) }
}

fn with_decimals(point: Point, places: Size) -> Point {
  Point { x: as_decimal(point.x, places), y: as_decimal(point.y, places) }
}

// Returns the indexes of two points that are equal.
fn find_repeat(points: [Point]) -> (Size, Size)? {
  var seen = Map<Point, Size>()
  for index, point in points {
    if seen.get(point) is some(earlier) { return (earlier, index) }
    seen[point] = index
  }

  none
}

// Rounds what no decimal can give, to enough places that the points are still distinct.
fn rounded_apart(points: [Point]) -> List<Point> {
  var places: Size = places_step
  loop {
    rounded = points.map(point => with_decimals(point, places))
    (first, second) = find_repeat(rounded) else return rounded

    // This pair may need hundreds of places, so the other points wait until it's apart.
    while with_decimals(points[first], places) == with_decimals(points[second], places) {
      places += places_step
    }
  }
}

// Returns where a side of the page starts, and its length.
fn span_with_margins(coordinates: [Rational]) -> (Text, Text) {
  (least, greatest) = if coordinates.is_empty() {
    (exact.zero, exact.zero)
  } else {
    exact.extremes(coordinates)
  }

  start = least.minus(exact.one)
  (start.exact_text(), greatest.plus(exact.one).minus(start).exact_text())
}

fn page_around(points: [Point]) -> Page {
  (left, width) = span_with_margins(points.map(point => point.x))
  (top, height) = span_with_margins(points.map(point => point.y))
  [("width", "{width}mm"), ("height", "{height}mm"), ("viewBox", "{left} {top} {width} {height}")]
}

const special_in_values = ascii_set("&<\"")

fn start_tag(page: Page) -> Text {
  var tag = "<svg xmlns=\"{reader.namespace}\""
  for (name, value) in page {
    tag.add(" {name}=\"{codec.escape_markup(value, special_in_values)}\"")
  }

  tag + ">"
}

fn path_element(route: [Point], is_closed: Bool) -> Text {
  stops = if is_closed { route[..route.size - 1] } else { route }
  moves = stops.map(point => point.exact_text()).join(" L ")
  ending = if is_closed { " Z" } else { "" }
  "<path d=\"M {moves}{ending}\" fill=\"none\" stroke=\"red\" stroke-width=\"0.01\"/>\n"
}

// Returns where each point is written. A text drawing's y points up, and an SVG's points down.
fn placed(points: [Point], format: Format) -> List<Point> {
  if format is :svg(..) { return rounded_apart(points) }
  rounded_apart(points.map(point => Point { ..point, y: point.y.negated() }))
}

pub fn text(outcome: Outcome, format: Format) -> Text {
  points = placed(outcome.cleaned.points, format)
  page = if format is :svg(_, given) { given } else { page_around(points) }
  paths =
    outcome.cuts.map(cut => path_element(cut.route(outcome.cleaned.edges, points), cut.is_closed))
  "{start_tag(page)}\n{paths.join("")}</svg>\n"
}
