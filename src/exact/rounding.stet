// Rounds numbers to a count of decimal places.
part of exact

// Says that a and b are at most half of 1 / `scale` apart.
pub spec fn is_within_half(a: Rational, b: Rational, scale: Int) -> Bool {
  2 * scaled_difference(a, b).abs() * scale <= a.denominator.value() * b.denominator.value()
}

// If units / scale is nearest to a / b, then c / d is as near, as it's the same number.
proof fn reducing_keeps_error(a: Int, b: Int, c: Int, d: Int, units: Int, scale: Int) {
  require b > 0, d > 0, scale > 0, c * scale == units * d
  require -b <= 2 * (units * b - a * scale) <= b
  claim 2 * (a * d - c * b).abs() * scale <= b * d
}

// Returns the nearest decimal that has this many places.
pub fn Rational.rounded(self, places: Size) -> Rational {
  claim is_within_half(self, result, big.power(10, places))

  scale = power_of_ten(places)
  units =
    @numerator.mul(scale).div_rounded(@denominator, :half_up) else panic("a denominator isn't zero")
  nearest = lowest_terms(units, scale)
  proof reducing_keeps_error(
    @numerator.value(),
    @denominator.value(),
    nearest.numerator.value(),
    nearest.denominator.value(),
    units.value(),
    scale.value(),
  )
  nearest
}

const rounded_places = 4

fn Rational.rounded_text(self) -> Text { @rounded(rounded_places).exact_text() }

pub fn Point.rounded_text(self) -> Text { "{@x.rounded_text()},{@y.rounded_text()}" }
