// Where the point 3,5 goes.
fn moved(value: Str) -> Text {
  read_transform(value)
    .apply(Point { x: Rational.from_int(3), y: Rational.from_int(5) })
    .exact_text()
}

test moved {
  " "                                       => "3,5"
  "none"                                    => "3,5"
  "translate(.1)"                           => "3.1,5"
  " translate ( 1 , -2 ) "                  => "4,3"
  "scale(0.1)"                              => "0.3,0.5"
  "scale(2-1)"                              => "6,-5"
  "matrix(1 10 100 1000 .1 .01)"            => "503.1,5030.01"
  "rotate(90)"                              => "-5,3"
  "rotate(-90.0)"                           => "5,-3"
  "rotate(540)"                             => "-3,-5"
  "rotate(9e400)"                           => "3,5"
  "rotate(90 1 2)"                          => "-2,4"
  "translate(1 1) , scale(2)"               => "7,11"
  "scale(2)translate(1 1)"                  => "8,12"
  "matrix(1 2 3 4 5 6) matrix(7 8 9 1 2 3)" => "169,270"
}

test "any other transform is refused by name" {
  value = each(
    "rotate(30)",
    "rotate(90.000000000000000000001)",
    "rotate(1e400)",
    "rotate(90 1)",
    "skewX(45)",
  )
  expect (moved("scale(2) {value}") catch e { e.what }) == value
}

test "a broken transform is refused" {
  expect moved(
    each("scale", "scale()", "scale(1", "scale(1,)", "scale(1),", "(1)", "Scale(1)")
  ) fails BadValue { .. }
  expect moved(each("translate(1mm)", "translate(1 2 3)", "matrix(1 0 0 1 0)")) fails BadValue {
    ..,
  }
}

// Points are compared part by part, so a corner would come apart if this didn't hold.
test "a point that's moved is in lowest terms" {
  expect read_transform("translate(.5 .75) scale(.5 .25)").apply(Point { x: one, y: one })
    == Point { x: one, y: one }
}
