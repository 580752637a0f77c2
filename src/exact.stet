// Exact numbers and points. The geometry on them is done in Go, apart from the one test of distance
// that decides whether a repair is allowed.
import big { Integer }

// Rationals are made in lowest terms, both here and in Go, so `==` compares their values.
pub data Rational { numerator: Integer, denominator: Integer }
  where not denominator.negative and not denominator.is_zero()

pub data Point { x: Rational, y: Rational }

// Says that (a.x - b.x)² + (a.y - b.y)² <= distance², with the denominators multiplied out.
pub spec fn is_near(a: Point, b: Point, distance: Rational) -> Bool {
  x_scale = a.x.denominator.value() * b.x.denominator.value()
  y_scale = a.y.denominator.value() * b.y.denominator.value()
  across = scaled_difference(a.x, b.x) * y_scale * distance.denominator.value()
  up = scaled_difference(a.y, b.y) * x_scale * distance.denominator.value()
  reach = distance.numerator.value() * x_scale * y_scale
  in_circle(across, up, reach)
}

spec fn in_circle(x: Int, y: Int, radius: Int) -> Bool { x * x + y * y <= radius * radius }

spec fn scaled_difference(a: Rational, b: Rational) -> Int {
  a.numerator.value() * b.denominator.value() - b.numerator.value() * a.denominator.value()
}

// The numerator of a - b, over the product of their denominators.
fn difference(a: Rational, b: Rational) -> Integer {
  claim result.value() == scaled_difference(a, b)

  a.numerator.mul(b.denominator).sub(b.numerator.mul(a.denominator))
}

fn is_in_circle(x: Integer, y: Integer, radius: Integer) -> Bool {
  claim result == in_circle(x.value(), y.value(), radius.value())

  x.mul(x).add(y.mul(y)).compare(radius.mul(radius)) <= 0
}

pub fn Point.is_within(self, distance: Rational, other: Point) -> Bool {
  claim result == is_near(self, other, distance)

  x_scale = @x.denominator.mul(other.x.denominator)
  y_scale = @y.denominator.mul(other.y.denominator)
  across = difference(@x, other.x).mul(y_scale).mul(distance.denominator)
  up = difference(@y, other.y).mul(x_scale).mul(distance.denominator)
  reach = distance.numerator.mul(x_scale).mul(y_scale)
  is_in_circle(across, up, reach)
}

fn power_of_ten(exponent: Size) -> Integer { Integer.from_int(10).pow(exponent) }

fn divide(dividend: Integer, divisor: Integer) -> big.Division {
  dividend.div_rem_truncated(divisor) else panic("a denominator and its factors aren't zero")
}

// Reads a decimal of any length, such as 12, -0.25 or .5.
pub fn Rational.from_decimal(text: Str) -> Rational? {
  (whole, after_point) = text.cut('.')
  places = after_point else ""
  if not places.bytes.all(byte => byte.is_digit()) { return none }

  digits = "{whole}{places}"
  numerator = try Integer.parse_decimal(digits, max_digits: digits.size)
  denominator = power_of_ten(places.size)
  common = numerator.magnitude.gcd(denominator.magnitude).to_integer()
  Rational {
    numerator: divide(numerator, common).quotient,
    denominator: divide(denominator, common).quotient,
  }
}

// Writes `units` / 10^`places`, with no trailing zeros.
fn decimal_text(units: Integer, places: Size) -> Text {
  digits = units.magnitude.decimal().pad_start(places + 1, '0')
  point_at = digits.size - places
  var end = digits.size
  while end > point_at and digits[end - 1] == '0' { end -= 1 }

  sign = if units.negative { "-" } else { "" }
  fraction = if end > point_at { ".{digits[point_at..end]}" } else { "" }
  "{sign}{digits[..point_at]}{fraction}"
}

// Returns a decimal if one is exact, and otherwise a fraction such as 10/3.
pub fn Rational.exact_text(self) -> Text {
  // A decimal needs no more places than its denominator has prime factors.
  places = @denominator.magnitude.bit_length()
  scaled = divide(@numerator.mul(power_of_ten(places)), @denominator)
  if scaled.remainder.is_zero() {
    decimal_text(scaled.quotient, places)
  } else {
    "{@numerator}/{@denominator}"
  }
}

const rounded_places = 4

fn Rational.rounded_text(self) -> Text {
  units = @numerator.mul(power_of_ten(rounded_places)).div_rounded(@denominator, :half_up)
    else panic("a denominator isn't zero")
  decimal_text(units, rounded_places)
}

pub fn Point.exact_text(self) -> Text { "{@x.exact_text()},{@y.exact_text()}" }
pub fn Point.rounded_text(self) -> Text { "{@x.rounded_text()},{@y.rounded_text()}" }
