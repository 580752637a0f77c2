// SVG's numbers, and lists of them, read exactly.
import scan { Scanner }
import ../exact { Rational }
import ./xml { white_space }

// What's wrong with an attribute's value, in words that can follow "has".
pub data BadValue { what: Text }

const max_exponent = 400
const digits = ascii_set("0123456789")
const number_starts = ascii_set("0123456789+-.")
const shown_bytes = 20

// Names what the scanner has come to, in place of what should be there.
pub fn unexpected(scanner: Scanner, wanted: Str) -> BadValue {
  found = if scanner.is_at_end() {
    "nothing"
  } else {
    "\"{scanner.rest.first_bytes(shown_bytes)}\""
  }

  BadValue { what: "{found} where {wanted} should be" }
}

pub fn read_number(edit scanner: Scanner) -> Rational {
  start = copy scanner
  _ = scanner.eat("+") or scanner.eat("-")
  scanner.skip_while(digits)
  if scanner.eat(".") { scanner.skip_while(digits) }
  decimal = start.rest[..scanner.offset() - start.offset()]
  Rational.from_decimal(decimal, read_exponent(edit scanner))
    else fail unexpected(start, "a number")
}

// An e with no digits isn't read, since it may begin a unit such as em.
fn read_exponent(edit scanner: Scanner) -> Int {
  var ahead = scanner
  if not (ahead.eat("e") or ahead.eat("E")) { return 0 }
  is_negative = not ahead.eat("+") and ahead.eat("-")
  written = ahead.eat_while(digits)
  if written.is_empty() { return 0 }
  if written.to_int() is some(size) and size <= max_exponent {
    scanner = ahead
    return if is_negative { -size } else { size }
  }

  fail BadValue { what: "an exponent beyond ±{max_exponent}" }
}

// Passes over what separates numbers, and returns whether another should follow.
pub fn has_more(edit scanner: Scanner) -> Bool {
  scanner.skip_while(white_space)
  has_comma = scanner.eat(",")
  scanner.skip_while(white_space)
  has_comma or (scanner.peek_byte() is some(next) and number_starts.has(next))
}

// Reads one number or more, and the white space around them.
pub fn read_numbers(edit scanner: Scanner) -> List<Rational> {
  scanner.skip_while(white_space)
  var found: List<Rational> = [read_number(edit scanner)]
  while has_more(edit scanner) { found.push(read_number(edit scanner)) }
  found
}

// Reads an attribute that's just one number.
pub fn read_coordinate(value: Str) -> Rational {
  var scanner = scan.new(value.trim())
  number = read_number(edit scanner)
  if scanner.is_at_end() { return number }
  if scanner.rest.bytes.all(byte => byte.is_letter() or byte == '%') {
    fail BadValue { what: "a unit ({value.trim()})" }
  }

  fail unexpected(scanner, "its end")
}
