// Writes the cuts as an SVG. It has nothing else in it, since the laser would cut that too.
import big
import codec
import ../exact { Point, Rational }
import ../input { Format }
import ../preflight { Outcome }
import ./reader { Page }

const places_step = 9

type Places = Size where it >= places_step

spec fn is_close(number: Rational, written: Rational) -> Bool {
  exact.is_within_half(number, written, 1_000_000_000)
}

proof fn more_places_are_finer(places: Int) {
  require places >= 9
  claim big.power(10, places) >= 1_000_000_000

  if places > 9 { more_places_are_finer(places - 1) }
}

fn as_decimal(number: Rational, places: Places) -> Rational {
  claim is_close(number, result)

  proof more_places_are_finer(places)
  if number.is_decimal() { number } else { number.rounded(places) }
}

fn with_decimals(point: Point, places: Places) -> Point {
  claim is_close(point.x, result.x) and is_close(point.y, result.y)

  Point { x: as_decimal(point.x, places), y: as_decimal(point.y, places) }
}

// Returns the indexes of two points that are equal.
fn find_repeat(points: [Point]) -> (Size, Size)? {
  claim if result is none {
    every at, point in points { not points[..at].has(point) }
  }

  var seen = Map<Point, Size>()
  for index, point in points {
    if seen.get(point) is some(earlier) { return (earlier, index) }
    seen[point] = index
  }

  none
}

// Rounds what no decimal can give, to enough places that the points are still distinct.
fn rounded_apart(points: [Point]) -> List<Point> {
  claim result.size == points.size
  claim every at, point in points {
    is_close(point.x, result[at].x) and is_close(point.y, result[at].y)
  }

  claim every at, point in result { not result[..at].has(point) }

  var places: Places = places_step
  loop {
    rounded = points.map(point => with_decimals(point, places))
    (first, second) = find_repeat(rounded) else return rounded

    // This pair may need hundreds of places, so the other points wait until it's apart.
    while with_decimals(points[first], places) == with_decimals(points[second], places) {
      places += places_step
    }
  }
}

// Returns where a side of the page starts, and its length.
fn span_with_margins(coordinates: [Rational]) -> (Text, Text) {
  (least, greatest) = if coordinates.is_empty() {
    (exact.zero, exact.zero)
  } else {
    exact.extremes(coordinates)
  }

  start = least.minus(exact.one)
  (start.exact_text(), greatest.plus(exact.one).minus(start).exact_text())
}

fn page_around(points: [Point]) -> Page {
  (left, width) = span_with_margins(points.map(point => point.x))
  (top, height) = span_with_margins(points.map(point => point.y))
  [("width", "{width}mm"), ("height", "{height}mm"), ("viewBox", "{left} {top} {width} {height}")]
}

const special_in_values = ascii_set("&<\"")

fn start_tag(page: Page) -> Text {
  var tag = "<svg xmlns=\"{reader.namespace}\""
  for (name, value) in page {
    tag.add(" {name}=\"{codec.escape_markup(value, special_in_values)}\"")
  }

  tag + ">"
}

// One cut. Its route ends with its start again if it's closed.
data Stroke { route: List<Point>, is_closed: Bool }

fn path_element(stroke: Stroke) -> Text {
  route = stroke.route
  stops = if stroke.is_closed { route[..route.size - 1] } else { route[..] }
  moves = stops.map(point => point.exact_text()).join(" L ")
  ending = if stroke.is_closed { " Z" } else { "" }
  "<path d=\"M {moves}{ending}\" fill=\"none\" stroke=\"red\" stroke-width=\"0.01\"/>\n"
}

// A text drawing's y points up, and an SVG's points down, so it's negated to look the same.
spec fn is_in_place(point: Point, written: Point, format: Format) -> Bool {
  is_close(point.x, written.x)
    and is_close(if format is :text { point.y.negated() } else { point.y }, written.y)
}

fn placed(points: [Point], format: Format) -> List<Point> {
  claim result.size == points.size
  claim every at, point in points { is_in_place(point, result[at], format) }
  claim every at, point in result { not result[..at].has(point) }

  if format is :svg(..) { return rounded_apart(points) }
  rounded_apart(points.map(point => Point { ..point, y: point.y.negated() }))
}

data Picture { page: Page, strokes: List<Stroke> }

fn draw(outcome: Outcome, format: Format) -> Picture {
  // It has just the report's cuts, in their order, and none is moved, resized or mirrored.
  claim result.strokes.size == outcome.cuts.size
  claim every index, cut in outcome.cuts {
    stroke = result.strokes[index]
    stops = outcome.cleaned.stops(cut)
    stroke.is_closed == cut.is_closed
      and stroke.route.size == stops.size
      and every at, stop in stops { is_in_place(stop, stroke.route[at], format) }
  }

  claim if format is :svg(_, given) { result.page == given }

  points = placed(outcome.cleaned.points, format)
  Picture {
    page: if format is :svg(_, given) { given } else { page_around(points) },
    strokes: outcome.cuts.map(cut => Stroke {
      route: cut.route(outcome.cleaned.edges, points),
      is_closed: cut.is_closed,
    }),
  }
}

pub fn text(outcome: Outcome, format: Format) -> Text {
  picture = draw(outcome, format)
  "{start_tag(picture.page)}\n{picture.strokes.map(path_element).join("")}</svg>\n"
}
