fn Polyline.text(self) -> Text { @points.map(point => point.exact_text()).join(" ") }

fn traced(value: Str) -> Text { read_path(value).map(polyline => polyline.text()).join("; ") }

test traced {
  " "                              => ""
  "M1 1 M2 2 Z"                    => ""
  " M 1,2 L 3,4 5,6 H 7 8 V 9 10 " => "1,2 3,4 5,6 7,6 8,6 8,9 8,10"
  "m1,2l3,4,5,6h7 8v9-10"          => "1,2 4,6 9,12 16,12 24,12 24,21 24,11"
  "M1 1 2 2m1 1 1 0"               => "1,1 2,2; 3,3 4,3"
  "M1 1h1v1zm1 0h1"                => "1,1 2,1 2,2 1,1; 2,1 3,1"
  "M1 1h1v1z h-1v-1Z"              => "1,1 2,1 2,2 1,1 0,1 0,0 1,1"
  "M0 0l.1 0 .2 1-.3-1zz"          => "0,0 0.1,0 0.3,1 0,0"
  "M1 1L1 1"                       => "1,1 1,1"
}

test "a curve is refused by its letter" {
  letter = each("CcSsQqTtAa".char_list())
  expect (traced("M0 0h1{letter}1 1") catch e { e.what }) == "a curve ({letter})"
}

test "broken path data is refused, and not read as far as it goes" {
  expect traced(each("L1 1", "z", "1 1", "M", "M1", "M,1 1")) fails BadValue { .. }
  ending = each("1", "L", "L1", "L1 1,", "L1 1,z", "z1 1", "z,", "h1px", "h1e", "x", "é")
  expect traced("M0 0 1 1 {ending}") fails BadValue { .. }
}

test "points come in pairs" {
  expect read_points(" 1,2 3-4,5 6 ").text() == "1,2 3,-4 5,6" and read_points(" ").text() == ""
  expect read_points(each("1", "1 2 3", "1 2,", "1 2 3 4px", "1 2 z")) fails BadValue { .. }
}
