// Exact numbers and points, with their order and their arithmetic.
part exact/decimals, exact/rounding

import big { Integer }

// Rationals are made in lowest terms, both here and in Go, so `==` compares their values. A number
// that hasn't been reduced is a Fraction.
pub data Rational { numerator: Integer, denominator: Integer }
  where not denominator.negative and not denominator.is_zero()

// The largest gap that may be repaired.
pub type Gap = Rational where not it.numerator.negative

pub data Point { x: Rational, y: Rational }

pub fn Rational.from_int(whole: Int) -> Rational {
  Rational { numerator: Integer.from_int(whole), denominator: Integer.from_int(1) }
}

pub const zero = Rational.from_int(0)
pub const one = Rational.from_int(1)
pub const origin = Point { x: zero, y: zero }

pub spec fn scaled_difference(a: Rational, b: Rational) -> Int {
  a.numerator.value() * b.denominator.value() - b.numerator.value() * a.denominator.value()
}

// The numerator of a - b, over the product of their denominators.
pub fn difference(a: Rational, b: Rational) -> Integer {
  claim result.value() == scaled_difference(a, b)

  a.numerator.mul(b.denominator).sub(b.numerator.mul(a.denominator))
}

// Returns -1, 0 or 1, as a / b is below, equal to or above c / d. Both b and d are positive.
pub spec fn fraction_order(a: Int, b: Int, c: Int, d: Int) -> Int {
  if a * d < c * b { -1 } else if a * d == c * b { 0 } else { 1 }
}

pub fn compare_fractions(a: Integer, b: Integer, c: Integer, d: Integer) -> Int {
  proved require b.value() > 0 and d.value() > 0
  claim result == fraction_order(a.value(), b.value(), c.value(), d.value())

  if b == d { a.compare(c) } else { a.mul(d).compare(c.mul(b)) }
}

// Given how a compares with b, and b with c, this holds of how a compares with c in a true order.
pub spec fn is_transitive(ab: Int, bc: Int, ac: Int) -> Bool {
  (if ab <= 0 and bc <= 0 { ac == min(ab, bc) }) and if ab >= 0 and bc >= 0 { ac == max(ab, bc) }
}

pub proof fn fractions_are_ordered(a: Int, b: Int, c: Int, d: Int, e: Int, f: Int) {
  require b > 0, d > 0, f > 0
  claim is_transitive(
    fraction_order(a, b, c, d),
    fraction_order(c, d, e, f),
    fraction_order(a, b, e, f),
  )
}

pub spec fn Rational.order(self, other: Rational) -> Int {
  fraction_order(
    @numerator.value(),
    @denominator.value(),
    other.numerator.value(),
    other.denominator.value(),
  )
}

pub fn Rational.compare(self, other: Rational) -> Int {
  claim result == @order(other)

  compare_fractions(@numerator, @denominator, other.numerator, other.denominator)
}

pub fn Rational.clamp(self, low: Rational, high: Rational) -> read Rational {
  if @compare(low) < 0 { low } else if @compare(high) > 0 { high } else { self }
}

// Points are ordered by x and then by y, which is also their order along any straight line.
pub spec fn Point.order(self, other: Point) -> Int {
  opaque

  claim -1 <= result <= 1

  if @x.order(other.x) != 0 { @x.order(other.x) } else { @y.order(other.y) }
}

pub fn Point.compare(self, other: Point) -> Int {
  claim result == @order(other)

  by_x = @x.compare(other.x)
  if by_x != 0 { by_x } else { @y.compare(other.y) }
}

pub proof fn points_are_ordered(a: Point, b: Point, c: Point) {
  claim is_transitive(a.order(b), b.order(c), a.order(c))
}

pub proof fn point_order_reverses(a: Point, b: Point) { claim a.order(b) == -b.order(a) }

// Returns the least number and the greatest.
pub fn extremes(numbers: [Rational]) -> (Rational, Rational) {
  require not numbers.is_empty()

  var least = 0, greatest = 0
  for index, number in numbers {
    if number.compare(numbers[least]) < 0 { least = index }
    if number.compare(numbers[greatest]) > 0 { greatest = index }
  }

  (numbers[least], numbers[greatest])
}

fn divide(dividend: Integer, divisor: Integer) -> big.Division {
  dividend.div_rem_truncated(divisor) else panic("a denominator and its factors aren't zero")
}

fn divide_evenly(dividend: Integer, divisor: Integer) -> Integer {
  claim result.value() * divisor.value() == dividend.value()

  division = divide(dividend, divisor)
  if not division.remainder.is_zero() { panic("a common divisor leaves no remainder") }
  division.quotient
}

fn lowest_terms(numerator: Integer, denominator: Integer) -> Rational {
  claim result.numerator.value() * denominator.value()
    == numerator.value() * result.denominator.value()

  common = numerator.magnitude.gcd(denominator.magnitude).to_integer()
  Rational {
    numerator: divide_evenly(numerator, common),
    denominator: divide_evenly(denominator, common),
  }
}

pub fn Rational.negated(self) -> Rational {
  claim result.numerator.value() == -@numerator.value() and result.denominator == @denominator

  Rational { ..self, numerator: @numerator.neg() }
}

pub fn Rational.plus(self, other: Rational) -> Rational { @minus(other.negated()) }

pub fn Rational.minus(self, other: Rational) -> Rational {
  lowest_terms(difference(self, other), @denominator.mul(other.denominator))
}

// Returns this number plus ax + by. Reducing takes most of the time, so it's only done once.
pub fn Rational.plus_products(
  self,
  a: Rational,
  x: Rational,
  b: Rational,
  y: Rational,
) -> Rational {
  start = Fraction { numerator: copy @numerator, denominator: copy @denominator }
  sum = start.plus_product(a, x).plus_product(b, y)
  lowest_terms(sum.numerator, sum.denominator)
}

// A number that may not be in lowest terms, which saves the time of reducing it. Equal ones may
// have different parts, so use `compare` and not `==`.
pub data Fraction { numerator: Integer, denominator: Integer }
  where not denominator.negative and not denominator.is_zero()

pub fn Fraction.compare(self, other: Fraction) -> Int {
  compare_fractions(@numerator, @denominator, other.numerator, other.denominator)
}

pub fn Fraction.plus(self, other: Fraction) -> Fraction {
  Fraction {
    numerator: @numerator.mul(other.denominator).add(other.numerator.mul(@denominator)),
    denominator: @denominator.mul(other.denominator),
  }
}

fn Fraction.plus_product(take self, a: Rational, x: Rational) -> Fraction {
  if a.numerator.is_zero() or x.numerator.is_zero() { return self }
  @plus(Fraction {
    numerator: a.numerator.mul(x.numerator),
    denominator: a.denominator.mul(x.denominator),
  })
}
