// Reads and prints numbers, with no digit lost.
part of exact

fn power_of_ten(exponent: Size) -> Integer { Integer.from_int(10).pow(exponent) }

// Reads a decimal of any length, such as 12, -0.25 or .5, and multiplies it by 10^`exponent`.
pub fn Rational.from_decimal(text: Str, exponent: Int = 0) -> Rational? {
  (whole, after_point) = text.cut('.')
  places = after_point else ""
  if not places.bytes.all(byte => byte.is_digit()) { return none }

  digits = "{whole}{places}"
  numerator = try Integer.parse_decimal(digits, max_digits: digits.size)
  if exponent > places.size {
    return Rational { ..one, numerator: numerator.mul(power_of_ten(exponent - places.size)) }
  }

  lowest_terms(numerator, power_of_ten(places.size - exponent))
}

// Writes `units` / 10^`places`, with no trailing zeros.
fn decimal_text(units: Integer, places: Size) -> Text {
  digits = units.magnitude.decimal().pad_start(places + 1, '0')
  point_at = digits.size - places
  var end = digits.size
  while end > point_at and digits[end - 1] == '0' { end -= 1 }

  sign = if units.negative { "-" } else { "" }
  fraction = if end > point_at { ".{digits[point_at..end]}" } else { "" }
  "{sign}{digits[..point_at]}{fraction}"
}

// A decimal needs no more places than its denominator has prime factors.
fn Rational.most_places(self) -> Size { @denominator.magnitude.bit_length() }

pub fn Rational.is_decimal(self) -> Bool {
  divide(power_of_ten(@most_places()), @denominator).remainder.is_zero()
}

// Returns a decimal if one is exact, and otherwise a fraction such as 10/3.
pub fn Rational.exact_text(self) -> Text {
  places = @most_places()
  scaled = divide(@numerator.mul(power_of_ten(places)), @denominator)
  if scaled.remainder.is_zero() {
    decimal_text(scaled.quotient, places)
  } else {
    "{@numerator}/{@denominator}"
  }
}

pub fn Point.exact_text(self) -> Text { "{@x.exact_text()},{@y.exact_text()}" }
