fn reprinted(text: Str) -> Text? {
  Rational.from_decimal(text).map(number => number.exact_text())
}

fn fraction(numerator: Int, denominator: Int) -> Rational {
  Rational { numerator: Integer.from_int(numerator), denominator: Integer.from_int(denominator) }
}

test reprinted {
  "12"     => "12"
  "100"    => "100"
  "-0.250" => "-0.25"
  "+.5"    => "0.5"
  "-.05"   => "-0.05"
  "7."     => "7"
  "-0.0"   => "0"
  "007.10" => "7.1"
}

test "only a plain decimal is read" {
  text = each("", ".", "-", "-.", ".-5", "1.+5", "1.2.3", "--1", "1e3", "1,5", "1/3", "1_0", "nan")
  expect Rational.from_decimal(text) is none
}

test "no digit of a long decimal is lost" {
  text = "-{"9".repeat(6000)}.{"0".repeat(6000)}1"
  expect reprinted(text) == text
}

type Millionths = Decimal(6)

test "a decimal prints as it was read" (value: Millionths) {
  expect reprinted(value.text()) == value.text().without_trailing_zeros()
}

expect Rational.from_decimal("0.50") == fraction(1, 2)
expect fraction(1, 1024).exact_text() == "0.0009765625"
expect fraction(-10, 3).exact_text() == "-10/3"
expect fraction(-2, 3).rounded_text() == "-0.6667"
expect fraction(-1, 30_000).rounded_text() == "0"

fn is_in_lowest_terms(number: Rational) -> Bool {
  number.numerator.magnitude.gcd(number.denominator.magnitude).to_integer() == one.numerator
}

fn hundredths(count: i16) -> Rational {
  Rational.from_decimal("{count}", exponent: -2) else panic("it's a decimal")
}

test "every Rational that's worked out is in lowest terms" (counts: [i16; 5]) {
  [start, a, x, b, y] = counts.map(hundredths) else panic("there are five")
  results = [start, a.plus(x), a.minus(x), start.plus_products(a, x, b, y), start.rounded(1)]
  expect results.all(is_in_lowest_terms)
}
