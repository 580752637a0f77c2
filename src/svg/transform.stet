// The transforms that can be applied exactly.
import big { Integer }
import scan { Scanner }
import ../exact { Point, Rational, one, zero }
import ./numbers { BadValue, read_numbers, unexpected }
import ./xml { white_space }

// Takes x,y to ax + cy + e, bx + dy + f, as SVG's `matrix` does. By default it moves nothing.
pub data Transform {
  a: Rational = one,
  b: Rational = zero,
  c: Rational = zero,
  d: Rational = one,
  e: Rational = zero,
  f: Rational = zero,
}

pub const identity = Transform {}

pub fn Transform.apply(self, point: Point) -> Point {
  if self == identity { return point }
  Point {
    x: @e.plus_products(@a, point.x, @c, point.y),
    y: @f.plus_products(@b, point.x, @d, point.y),
  }
}

// Returns the transform that applies `inner` first, and then this one.
pub fn Transform.after(self, inner: Transform) -> Transform {
  if self == identity { return inner }
  Transform {
    a: zero.plus_products(@a, inner.a, @c, inner.b),
    b: zero.plus_products(@b, inner.a, @d, inner.b),
    c: zero.plus_products(@a, inner.c, @c, inner.d),
    d: zero.plus_products(@b, inner.c, @d, inner.d),
    e: @e.plus_products(@a, inner.e, @c, inner.f),
    f: @f.plus_products(@b, inner.e, @d, inner.f),
  }
}

// Returns none unless the angle is a multiple of 90.
fn rotation(degrees: Rational) -> Transform? {
  if degrees.denominator != one.denominator { return none }
  turns = degrees.numerator.div_rem_floor(Integer.from_int(360)) else panic("360 isn't zero")
  (cos, sin) = match turns.remainder.to_int() {
    some(0) => (one, zero)
    some(90) => (zero, one)
    some(180) => (one.negated(), zero)
    some(270) => (zero, one.negated())
    else => return none
  }

  Transform { a: cos, b: sin, c: sin.negated(), d: cos }
}

fn named(name: Str, arguments: [Rational]) -> Transform? {
  match (name, arguments) {
    ("translate", [e]) => Transform { e }
    ("translate", [e, f]) => Transform { e, f }
    ("scale", [a]) => Transform { a, d: a }
    ("scale", [a, d]) => Transform { a, d }
    ("matrix", [a, b, c, d, e, f]) => Transform { a, b, c, d, e, f }
    ("rotate", [degrees]) => rotation(degrees)
    ("rotate", [degrees, x, y]) => {
      to_origin = Transform { e: x.negated(), f: y.negated() }
      Transform { e: x, f: y }.after(try rotation(degrees)).after(to_origin)
    }
    else => none
  }
}

const letters = ascii_set_where(c => c is 'a'..='z' | 'A'..='Z')

fn read_one(edit scanner: Scanner) -> Transform {
  scanner.skip_while(white_space)
  start = scanner.offset()
  name: Text = scanner.eat_while(letters)
  if not scanner.eat_token("(") { fail unexpected(scanner, "a name and a (") }
  arguments = read_numbers(edit scanner)
  if not scanner.eat(")") { fail unexpected(scanner, "the ) of {name}") }
  named(name, arguments) else fail BadValue { what: scanner.text_since(start) }
}

pub fn read_transform(value: Str) -> Transform {
  var scanner = scan.new(value.trim()), whole = identity
  if scanner.rest is "" | "none" { return whole }
  loop {
    whole = whole.after(read_one(edit scanner))
    if scanner.is_at_end() { return whole }
    _ = scanner.eat_token(",")
  }
}
