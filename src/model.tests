// Slow and obvious geometry for the tests to compare with. It shares no arithmetic with the program
// but std's big integers, and it uses no floats.
import big { Integer }
import graph

pub data Number { top: Integer, bottom: Integer }

// The point (x / scale, y / scale), in lowest terms.
pub data Spot { x: Integer, y: Integer, scale: Integer } where scale.sign() > 0

pub data Line { from: Spot, to: Spot }

fn read_integer(digits: Str) -> Integer {
  Integer.parse_decimal(digits) else panic("{digits} isn't an integer")
}

// Reads a decimal, or a fraction such as 10/3.
pub fn Number.read(text: Str) -> Number {
  if text.cut('/') is (top, some(bottom)) {
    return Number { top: read_integer(top), bottom: read_integer(bottom) }
  }

  places = (text.cut('.').1 else "").size
  Number { top: read_integer(text.replace(".", "")), bottom: Integer.from_int(10).pow(places) }
}

// Returns ad - bc.
fn cross(a: Integer, b: Integer, c: Integer, d: Integer) -> Integer { a.mul(d).sub(b.mul(c)) }

fn quotient(a: Integer, b: Integer) -> Integer {
  a.div_rem_floor(b)?.quotient else panic("a scale isn't zero")
}

fn Spot.reduced(x: Integer, y: Integer, scale: Integer) -> Spot {
  common = scale.magnitude.gcd(x.magnitude).gcd(y.magnitude).to_integer().mul_int(scale.sign())
  Spot { x: quotient(x, common), y: quotient(y, common), scale: quotient(scale, common) }
}

// Reads a point such as 1.5,10/3.
pub fn Spot.read(text: Str) -> Spot {
  [x, y] = text.split(',').map(part => Number.read(part)) else panic("{text} isn't a point")
  Spot.reduced(x.top.mul(y.bottom), y.top.mul(x.bottom), x.bottom.mul(y.bottom))
}

fn Spot.order_by_x(self, other: Spot) -> Int { @x.mul(other.scale).compare(other.x.mul(@scale)) }

pub fn Spot.order(self, other: Spot) -> Int {
  by_x = @order_by_x(other)
  if by_x != 0 { by_x } else { @y.mul(other.scale).compare(other.y.mul(@scale)) }
}

pub fn Spot.is_within(self, gap: Number, other: Spot) -> Bool {
  across = cross(@x, @scale, other.x, other.scale).mul(gap.bottom)
  up = cross(@y, @scale, other.y, other.scale).mul(gap.bottom)
  reach = gap.top.mul(@scale).mul(other.scale)
  across.mul(across).add(up.mul(up)).compare(reach.mul(reach)) <= 0
}

pub fn Spot.squared_distance(self, other: Spot) -> Number {
  across = cross(@x, @scale, other.x, other.scale)
  up = cross(@y, @scale, other.y, other.scale)
  Number { top: across.pow(2).add(up.pow(2)), bottom: @scale.mul(other.scale).pow(2) }
}

fn Number.minus(self, other: Number) -> Number {
  Number { top: cross(@top, @bottom, other.top, other.bottom), bottom: @bottom.mul(other.bottom) }
}

pub fn Number.plus(self, other: Number) -> Number {
  @minus(Number { ..other, top: other.top.neg() })
}

pub fn Number.times(self, other: Number) -> Number {
  Number { top: @top.mul(other.top), bottom: @bottom.mul(other.bottom) }
}

pub fn Number.order(self, other: Number) -> Int { @minus(other).top.sign() }

// The width plus the height of the box around the spots.
pub fn box_size(spots: [Spot]) -> Number {
  var xs = spots.map(spot => Number { top: spot.x, bottom: spot.scale })
  var ys = spots.map(spot => Number { top: spot.y, bottom: spot.scale })
  xs.sort_with((a, b) => a.order(b) < 0)
  ys.sort_with((a, b) => a.order(b) < 0)
  last = spots.size - 1
  xs[last].minus(xs[0]).minus(ys[0].minus(ys[last]))
}

// The line ax + by + c = 0.
data Equation { a: Integer, b: Integer, c: Integer }

fn Line.equation(self) -> Equation {
  Equation {
    a: cross(@from.y, @from.scale, @to.y, @to.scale),
    b: cross(@from.scale, @from.x, @to.scale, @to.x),
    c: cross(@from.x, @from.y, @to.x, @to.y),
  }
}

// Positive if the spot is on the line's left. It's twice the triangle's area, times three scales.
fn Equation.at(self, spot: Spot) -> Integer {
  @a.mul(spot.x).add(@b.mul(spot.y)).add(@c.mul(spot.scale))
}

pub fn Line.has(self, spot: Spot) -> Bool {
  spot.order(@from) * spot.order(@to) <= 0 and @equation().at(spot).is_zero()
}

pub fn Line.covers(self, other: Line) -> Bool { @has(other.from) and @has(other.to) }

// Whether the other line has an end on this one, and runs in the same direction.
pub fn Line.is_continued_by(self, other: Line) -> Bool {
  (@has(other.from) or @has(other.to))
    and [other.from, other.to].all(end => @equation().at(end).is_zero())
}

pub fn Line.middle(self) -> Spot {
  Spot.reduced(
    @from.x.mul(@to.scale).add(@to.x.mul(@from.scale)),
    @from.y.mul(@to.scale).add(@to.y.mul(@from.scale)),
    @from.scale.mul(@to.scale).mul_int(2),
  )
}

// Where the line passes from one side of an endless line to its other side.
fn Line.crossing(self, endless: Equation) -> Spot? {
  before = endless.at(@from)
  after = endless.at(@to)
  if before.sign() * after.sign() >= 0 { return none }

  Spot.reduced(
    cross(before, after, @from.x, @to.x),
    cross(before, after, @from.y, @to.y),
    cross(before, after, @from.scale, @to.scale),
  )
}

// Returns each stretch that's drawn, once, between neighboring ends and crossings.
pub fn stretches(lines: [Line]) -> List<Line> {
  var stops = Set.of(ends_of(lines)), found = Set<Line>()
  for index, line in lines {
    equation = line.equation()
    crossings = lines[..index].filter_map(other => other.crossing(equation))
    stops.extend(crossings.filter(spot => line.has(spot)))
  }

  var in_order = stops.keys()
  in_order.sort_with((a, b) => a.order(b) < 0)
  for line in lines {
    equation = line.equation()
    along = in_order.filter(stop => equation.at(stop).is_zero() and line.has(stop))
    for index in 1..along.size { found.add(Line { from: along[index - 1], to: along[index] }) }
  }

  found.keys()
}

// Whether the lines together cover all of this one.
pub fn Line.is_drawn_by(self, lines: [Line]) -> Bool {
  equation = @equation()
  along = lines.filter(line => equation.at(line.from).is_zero() and equation.at(line.to).is_zero())
  stretches(along + [self]).all(stretch => along.any(line => line.covers(stretch)))
}

pub fn ends_of(lines: [Line]) -> List<Spot> { lines.flat_map(line => [line.from, line.to]) }

// Returns each loose end, with all of its possible partners.
pub fn loose_ends(lines: [Line], gap: Number) -> Map<Spot, List<Spot>> {
  parts = stretches(lines)
  ends = ends_of(parts)
  loose = ends.filter(end => ends.count(other => other == end) == 1)
  Map.of(loose, end => {
    own = parts.first_where(part => part.has(end)) else panic("an end has a stretch")
    (end, loose.filter(other => not own.has(other) and end.is_within(gap, other)))
  })
}

// Whether the spot is on the endless line through this one.
pub fn Line.points_at(self, spot: Spot) -> Bool { @equation().at(spot).is_zero() }

fn Spot.is_decimal(self) -> Bool {
  power = Integer.from_int(10).pow(@scale.magnitude.bit_length())
  quotient(power, @scale).mul(@scale) == power
}

// The corner where two stretches that don't meet would be joined, if they have one that suits. Each
// runs to its loose end.
pub fn corner_of(one: Line, other: Line, gap: Number) -> Spot? {
  k = one.equation()
  l = other.equation()
  scale = cross(k.a, k.b, l.a, l.b)
  if scale.is_zero() { return none }

  corner = Spot.reduced(cross(k.b, k.c, l.b, l.c), cross(k.c, k.a, l.c, l.a), scale)
  suits_both = [one, other].all(line => {
    corner.is_within(gap, line.to) and corner.order(line.from) == line.to.order(line.from)
  })

  if corner.is_decimal() and suits_both { corner } else { none }
}

// Whether the spot is in the smallest convex area that holds the corners, which aren't all in line.
// That area is made of the triangles between them.
pub fn is_among(corners: [Spot], spot: Spot) -> Bool {
  for index, a in corners {
    for middle, b in corners[..index] {
      for c in corners[..middle] {
        sides = [(a, b), (b, c), (c, a)].map(((from, to)) => Line { from, to }.equation())
        turn = sides[0].at(c).sign()
        if turn != 0 and sides.all(side => side.at(spot).sign() != -turn) { return true }
      }
    }
  }

  false
}

fn Line.shares_end_with(self, other: Line) -> Bool {
  @from == other.from or @from == other.to or @to == other.from or @to == other.to
}

// Makes one stretch of any two that go straight on from each other, where no third meets them.
pub fn in_one_piece(lines: [Line]) -> List<Line> {
  var whole = copy lines
  for spot in Set.of(ends_of(lines)) {
    [one, other] = whole.filter(line => line.from == spot or line.to == spot) else continue
    if not one.is_continued_by(other) { continue }
    [from, to] = ends_of([one, other]).filter(end => end != spot) else panic("each has another end")
    whole.retain(line => line != one and line != other)
    whole.push(Line { from, to })
  }

  whole
}

// Groups lines that are connected by their ends.
pub fn figures(lines: [Line]) -> List<List<Line>> {
  var found = List<List<Line>>()
  for line in lines {
    var joined: List<Line> = [line], others = List<List<Line>>()
    for figure in found {
      if figure.any(other => other.shares_end_with(line)) {
        joined.extend(figure)
      } else {
        others.push(figure)
      }
    }

    found = others + [joined]
  }

  found
}

// Whether a figure is one outline, that's over twenty times the gap long, and whose area is at most
// half its length times the gap.
fn is_sliver(figure: [Line], gap: Number) -> Bool {
  ends = ends_of(figure)
  if ends.any(end => ends.count(other => other == end) != 2) { return false }

  var length = Number.read("0"), twice_area = Number.read("0"), side = figure[0], at = side.from
  for _ in figure {
    next = if side.from == at { side.to } else { side.from }
    length = length.plus(box_size([at, next]))
    swept = Number { top: cross(at.x, at.y, next.x, next.y), bottom: at.scale.mul(next.scale) }
    twice_area = twice_area.plus(swept)
    side = figure.first_where(other => other != side and other.has(next)) else panic("it's closed")
    at = next
  }

  length.order(gap.times(Number.read("20"))) > 0
    and Number { ..twice_area, top: twice_area.top.abs() }.order(length.times(gap)) <= 0
}

// The sides of all the slivers that the lines make.
pub fn sliver_sides(lines: [Line], gap: Number) -> List<Line> {
  figures(stretches(lines)).filter(figure => is_sliver(figure, gap)).flat_map(figure => figure)
}

// Whether the line passes directly above the spot. It includes its left end, but not its right.
fn Line.is_above(self, spot: Spot) -> Bool {
  starts_left = @from.order_by_x(spot) <= 0
  ends_left = @to.order_by_x(spot) <= 0
  starts_left != ends_left and @equation().at(spot).negative == starts_left
}

// Whether some of the lines make a loop around a spot that's on none of them. Such a loop passes
// above it an odd number of times, so it reaches one of its own ends with both parities.
pub fn encloses(lines: [Line], spot: Spot) -> Bool {
  var numbers = Map<Spot, Int>(), connected = graph.UnionFind.new()
  for line in lines {
    from = numbers.get_or_insert(line.from, numbers.size)
    to = numbers.get_or_insert(line.to, numbers.size)
    flip = if line.is_above(spot) { 1 } else { 0 }
    _ = connected.union(2 * from, 2 * to + flip)
    _ = connected.union(2 * from + 1, 2 * to + 1 - flip)
  }

  numbers.any((_, number) => connected.find(2 * number) == connected.find(2 * number + 1))
}

// Whether a closed run of lines, which may cross itself, winds around a spot that isn't on it.
pub fn winds_around(lines: [Line], spot: Spot) -> Bool {
  above = lines.filter(line => line.is_above(spot))
  above.sum(line => line.from.order_by_x(line.to)) != 0 and not lines.any(line => line.has(spot))
}
