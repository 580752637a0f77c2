fn reread(value: Str) -> Text {
  var scanner = scan.new(value)
  read_numbers(edit scanner).map(number => number.exact_text()).join(" ") + scanner.rest
}

test reread {
  " 1 , 2,3\t4 "           => "1 2 3 4"
  "1-2+3.5.25-.5"          => "1 -2 3.5 0.25 -0.5"
  "1. 1.e1 -0"             => "1 10 0"
  "1.25e1 1.25E+2 1.25e3"  => "12.5 125 1250"
  "25e-3.5 1e000000000002" => "0.025 0.5 100"
  "1 2em"                  => "1 2em"
}

test "an exponent may be up to 400 either way" {
  expect reread("1e400 -1e-400") == "1{"0".repeat(400)} -0.{"0".repeat(399)}1"
  expect reread(each("1e401", "0e-401", "1e99999999999999999999")) fails BadValue {
    what: "an exponent beyond ±400",
  }
}

test "a list with a number missing is refused" {
  expect reread(
    each("", ",1", "1,", "1,,2", "1 .", "1 -", "1 --2", "e1", "1 +e1", "NaN")
  ) fails BadValue { .. }
}

test "a coordinate is one number with no unit" {
  expect read_coordinate(" 5e-1 ") == Rational.from_decimal("0.5")
  expect read_coordinate("1em") fails BadValue { what: "a unit (1em)" }
  expect read_coordinate(
    each("", "1px", "1 mm", "50%", "1 2", "1,", "1e", "1e+", "1.2.3")
  ) fails BadValue { .. }
}
