// Distances, sizes and rough keys, which are only for putting things in order.
import big { Integer }
import ./exact { Fraction, Point, Rational, difference }

// A straight-line distance, which is kept as its square.
pub type Distance { square: Fraction }

// Measures from a point to (x, y).
pub fn Distance.new(from: Point, x: Rational, y: Rational) -> Distance {
  x_scale = from.x.denominator.mul(x.denominator)
  y_scale = from.y.denominator.mul(y.denominator)
  across = difference(from.x, x).mul(y_scale)
  up = difference(from.y, y).mul(x_scale)
  scale = x_scale.mul(y_scale)
  Distance {
    square: Fraction {
      numerator: across.mul(across).add(up.mul(up)),
      denominator: scale.mul(scale),
    },
  }
}

pub fn Distance.compare(self, other: Distance) -> Int { @square.compare(other.square) }

// The width plus the height of an upright box.
pub type BoxSize { sum: Fraction }

// Measures the smallest box around the points.
pub fn BoxSize.around(points: [Point]) -> BoxSize {
  width = spread(points.map(point => point.x))
  height = spread(points.map(point => point.y))
  BoxSize { sum: width.plus(height) }
}

pub fn BoxSize.is_less_than(self, other: BoxSize) -> Bool { @sum.compare(other.sum) < 0 }

// Returns the greatest number minus the least.
fn spread(numbers: [Rational]) -> Fraction {
  (least, greatest) = exact.extremes(numbers)
  Fraction {
    numerator: difference(greatest, least),
    denominator: greatest.denominator.mul(least.denominator),
  }
}

// Returns the float that's nearest to a / b, or 0 if that's too large. It's only for a rough sort.
pub fn rough_ratio(a: Integer, b: Integer) -> F64 { a.divide_to_float(b) else 0.0 }

pub fn rough(number: Rational) -> F64 { rough_ratio(number.numerator, number.denominator) }
