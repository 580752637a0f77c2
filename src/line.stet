// Endless straight lines, in an order that puts the same line together however it was drawn.
part proofs/line

import big { Integer }
import ./exact { Point, compare_fractions, difference, fraction_order, is_transitive }
import ./measures { rough_ratio }

// The point (x / scale, y / scale).
spec data Scaled { x: Int, y: Int, scale: Int }

spec fn scaled(point: Point) -> Scaled {
  claim result.scale > 0

  Scaled {
    x: point.x.numerator.value() * point.y.denominator.value(),
    y: point.y.numerator.value() * point.x.denominator.value(),
    scale: point.x.denominator.value() * point.y.denominator.value(),
  }
}

spec fn determinant(p: Scaled, q: Scaled, r: Scaled) -> Int {
  (p.y * q.scale - q.y * p.scale) * r.x
    + (q.x * p.scale - p.x * q.scale) * r.y
    + (p.x * q.y - q.x * p.y) * r.scale
}

// The triangle with these corners has no area.
pub spec fn are_collinear(p: Point, q: Point, r: Point) -> Bool {
  opaque

  determinant(scaled(p), scaled(q), scaled(r)) == 0
}

// Is 1 if r is on the left of the line from p to q, -1 if it's on the right, and 0 if it's on it.
pub spec fn turn(p: Point, q: Point, r: Point) -> Int {
  opaque

  sign_of(determinant(scaled(p), scaled(q), scaled(r)))
}

spec fn sign_of(n: Int) -> Int {
  if n > 0 { 1 } else if n < 0 { -1 } else { 0 }
}

// The points where by = ax + c. The line is upright if b is 0.
pub type Line { a: Integer, b: Integer, c: Integer }
  claim @b.value() > 0 or (@b.value() == 0 and @a.value() > 0)

spec data Equation { a: Int, b: Int, c: Int }

spec fn Line.equation(self) -> Equation { Equation { a: @a.value(), b: @b.value(), c: @c.value() } }

spec fn Equation.at(self, point: Scaled) -> Int { @a * point.x - @b * point.y + @c * point.scale }

pub spec fn Line.has(self, point: Point) -> Bool {
  opaque

  @equation().at(scaled(point)) == 0
}

// Is 1 if the point is above the line, or on the left of an upright one, and -1 on the other side.
pub spec fn Line.side_of(self, point: Point) -> Int {
  opaque

  sign_of(-@equation().at(scaled(point)))
}

pub fn Line.side(self, point: Point) -> Int {
  claim result == @side_of(point)
  claim (result == 0) == @has(point)

  level = @a.mul(point.x.numerator).add(@c.mul(point.x.denominator)).mul(point.y.denominator)
  @b.mul(point.y.numerator).mul(point.x.denominator).compare(level)
}

pub fn Line.through(from: Point, to: Point) -> Line {
  proved require from.order(to) < 0
  claim every point: Point { result.has(point) == are_collinear(from, to, point) }
  claim every point: Point { result.side_of(point) == turn(from, to, point) }

  from_x = from.x.numerator.mul(from.y.denominator)
  from_y = from.y.numerator.mul(from.x.denominator)
  to_x = to.x.numerator.mul(to.y.denominator)
  to_y = to.y.numerator.mul(to.x.denominator)
  line = Line {
    a: difference(to.y, from.y).mul(from.x.denominator).mul(to.x.denominator),
    b: difference(to.x, from.x).mul(from.y.denominator).mul(to.y.denominator),
    c: to_x.mul(from_y).sub(from_x.mul(to_y)),
  }

  prove every point: Point { line.equation().at(scaled(point)) == -area(from, to, point) }
  line
}

spec fn Equation.order(self, other: Equation) -> Int {
  if @b == 0 and other.b == 0 { return fraction_order(@c, @a, other.c, other.a) }
  if @b == 0 { return -1 }
  if other.b == 0 { return 1 }
  by_slope = fraction_order(@a, @b, other.a, other.b)
  if by_slope != 0 { by_slope } else { fraction_order(@c, @b, other.c, other.b) }
}

// Upright lines come first, and the others follow by their slope and then their height.
pub spec fn Line.order(self, other: Line) -> Int {
  opaque

  claim -1 <= result <= 1

  @equation().order(other.equation())
}

pub fn Line.compare(self, other: Line) -> Int {
  claim result == @order(other)

  if @b.is_zero() and other.b.is_zero() { return compare_fractions(@c, @a, other.c, other.a) }
  if @b.is_zero() { return -1 }
  if other.b.is_zero() { return 1 }
  by_slope = compare_fractions(@a, @b, other.a, other.b)
  if by_slope != 0 { by_slope } else { compare_fractions(@c, @b, other.c, other.b) }
}

// A key that nearly always sorts as `compare` does.
pub fn Line.rough_key(self) -> (F64, F64) {
  if @b.is_zero() { return (-F64.infinity(), rough_ratio(@c, @a)) }
  (rough_ratio(@a, @b), rough_ratio(@c, @b))
}
