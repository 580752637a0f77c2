import ./input

fn line(text: Str) -> Line {
  segment = input.read_segments(text)[0]
  Line.through(segment.from, segment.to)
}

test "a line ties with itself, whichever of its points it's drawn through" {
  expect line("0.1 0.3 0.3 0.9").compare(line("-1 -3 0.7 2.1")) == 0
  expect line("0.5 0 0.5 1").compare(line("0.5 -7 0.5 0.25")) == 0
}

test "lines that are a hair apart don't tie" {
  hair = "1.00000000000000000001"
  expect line("0 1 5 1").compare(line(each("0 {hair} 5 {hair}", "0 1 5 {hair}"))) < 0
  expect line("1 0 1 5").compare(line(each("{hair} 0 {hair} 5", "1 0 {hair} 5"))) != 0
}
