// Slow and obvious geometry for the tests to compare with, and drawings to try it on. It shares no
// arithmetic with the program.
import graph
import random
import ./exact { Point, Rational }
import ./input { Segment }

// The point (x / scale, y / scale), in lowest terms.
pub data Spot { x: i128, y: i128, scale: i128 } where scale > 0

pub data Line { from: Spot, to: Spot }

fn gcd(a: i128, b: i128) -> i128 {
  if b == 0 { a.abs() } else { gcd(b, a % b) }
}

fn Spot.reduced(x: i128, y: i128, scale: i128) -> Spot {
  common = gcd(gcd(x, y), scale) * scale.sign()
  Spot { x: x / common, y: y / common, scale: scale / common }
}

pub fn Spot.of(point: Point) -> Spot {
  [x, x_scale, y, y_scale] = [
    point.x.numerator,
    point.x.denominator,
    point.y.numerator,
    point.y.denominator,
  ].map(number => number.to_i128() else panic("a sketch's numbers are small"))
    else panic("there are four")
  Spot.reduced(x * y_scale, y * x_scale, x_scale * y_scale)
}

pub fn Line.of(segment: Segment) -> Line {
  Line { from: Spot.of(segment.from), to: Spot.of(segment.to) }
}

pub fn Spot.order(self, other: Spot) -> i128 {
  by_x = (@x * other.scale - other.x * @scale).sign()
  if by_x != 0 { by_x } else { (@y * other.scale - other.y * @scale).sign() }
}

// A gap from 0 to 3, in halves.
pub data Gap { halves: Int } where 0 <= halves <= 6

pub fn Gap.exact(self) -> Rational {
  Rational.from_decimal("{@halves / 2}.{@halves % 2 * 5}") else panic("that's a decimal")
}

pub fn Spot.is_within(self, gap: Gap, other: Spot) -> Bool {
  across = 2 * (@x * other.scale - other.x * @scale)
  up = 2 * (@y * other.scale - other.y * @scale)
  reach = gap.halves * @scale * other.scale
  across * across + up * up <= reach * reach
}

// Positive if the spot is on the line's left. It's the triangle's area times all three scales.
fn Line.area_with(self, spot: Spot) -> i128 {
  a = @from
  b = @to
  spot.x * (a.y * b.scale - b.y * a.scale)
    + spot.y * (b.x * a.scale - a.x * b.scale)
    + spot.scale * (a.x * b.y - b.x * a.y)
}

pub fn Line.has(self, spot: Spot) -> Bool {
  @area_with(spot) == 0 and spot.order(@from) * spot.order(@to) <= 0
}

pub fn Line.covers(self, other: Line) -> Bool { @has(other.from) and @has(other.to) }

pub fn Line.middle(self) -> Spot {
  Spot.reduced(
    @from.x * @to.scale + @to.x * @from.scale,
    @from.y * @to.scale + @to.y * @from.scale,
    2 * @from.scale * @to.scale,
  )
}

// Where each line passes from one side of the other to its other side.
pub fn Line.crossing(self, other: Line) -> Spot? {
  before = other.area_with(@from)
  after = other.area_with(@to)
  if before.sign() * after.sign() >= 0 { return none }

  spot = Spot.reduced(
    before * @to.x - after * @from.x,
    before * @to.y - after * @from.y,
    before * @to.scale - after * @from.scale,
  )

  if other.has(spot) { spot } else { none }
}

// Returns each stretch that's drawn, once, between neighboring ends and crossings.
pub fn stretches(lines: [Line]) -> List<Line> {
  var stops = Set<Spot>(), found = List<Line>()
  for line in lines {
    stops.extend([line.from, line.to])
    stops.extend(lines.filter_map(other => line.crossing(other)))
  }

  for line in lines {
    var along = stops.keys().filter(stop => line.has(stop))
    along.sort_with((a, b) => a.order(b) < 0)
    for index in 1..along.size {
      found.push_unique(Line { from: along[index - 1], to: along[index] })
    }
  }

  found
}

pub fn ends_of(lines: [Line]) -> List<Spot> { lines.flat_map(line => [line.from, line.to]) }

// Returns each loose end, with all of its possible partners.
pub fn loose_ends(lines: [Line], gap: Gap) -> Map<Spot, List<Spot>> {
  parts = stretches(lines)
  ends = ends_of(parts)
  loose = ends.filter(end => ends.count(other => other == end) == 1)
  Map.of(loose, end => {
    own = parts.first_where(part => part.has(end)) else panic("an end has a stretch")
    (end, loose.filter(other => not own.has(other) and end.is_within(gap, other)))
  })
}

// Groups lines that are connected by their ends.
pub fn figures(lines: [Line]) -> List<List<Line>> {
  var found = List<List<Line>>()
  for line in lines {
    var joined: List<Line> = [line], others = List<List<Line>>()
    for figure in found {
      if figure.any(other => other.has(line.from) or other.has(line.to)) {
        joined.extend(figure)
      } else {
        others.push(figure)
      }
    }

    found = others + [joined]
  }

  found
}

// Whether the line passes directly above the spot. It includes its left end, but not its right.
fn Line.is_above(self, spot: Spot) -> Bool {
  starts_left = @from.x * spot.scale <= spot.x * @from.scale
  ends_left = @to.x * spot.scale <= spot.x * @to.scale
  starts_left != ends_left and (@area_with(spot) < 0) == starts_left
}

// Whether some of the lines make a loop around a spot that's on none of them. Such a loop passes
// above it an odd number of times, so it reaches one of its own ends with both parities.
pub fn encloses(lines: [Line], spot: Spot) -> Bool {
  var numbers = Map<Spot, Int>(), connected = graph.UnionFind.new()
  for line in lines {
    from = numbers.get_or_insert(line.from, numbers.size)
    to = numbers.get_or_insert(line.to, numbers.size)
    flip = if line.is_above(spot) { 1 } else { 0 }
    _ = connected.union(2 * from, 2 * to + flip)
    _ = connected.union(2 * from + 1, 2 * to + 1 - flip)
  }

  numbers.any((_, number) => connected.find(2 * number) == connected.find(2 * number + 1))
}

// Returns a drawing of rectangles, triangles and stray lines, some of which have a gap. Its grid
// is small, so that lines often touch and overlap, and some shapes go around the one before.
pub fn sketch(seed: u64) -> List<Segment> {
  var rng = random.new(seed), text = ""
  grid = 2 + rng.below(9)
  var left = 0, bottom = 0, right = 0, top = 0
  for _ in 0..1 + rng.below(6) {
    if rng.below(2) == 0 {
      left = rng.below(grid)
      bottom = rng.below(grid)
      right = left
      top = bottom
    }

    left -= rng.below(3)
    bottom -= rng.below(3)
    right += 1 + rng.below(2)
    top += 1 + rng.below(2)
    corners: List<(Int, Int)> = match rng.below(6) {
      0 => [(left, rng.below(grid)), (rng.below(grid), top)]
      1 => [(left, bottom), (right, rng.below(grid)), (rng.below(grid), top), (left, bottom)]
      else => [(left, bottom), (right, bottom), (right, top), (left, top), (left, bottom)]
    }

    for index in 1..corners.size {
      (x1, y1) = corners[index - 1]
      (x2, y2) = corners[index]
      slip = if rng.below(8) == 0 { ".5" } else { "" }
      text.add("{x1} {y1}{slip} {x2} {y2}\n")
    }
  }

  input.read_segments(text) catch _ { panic("a sketch is valid") }
}
