// What the report says of doubled lines, of lines with no length, and of each problem.
import ./job { cuts, fixes, problems_in, reported }

test "a line that's drawn twice is cut once, whichever way it was drawn" {
  drawing = each("0 0 3 1; 0 0 3 1", "0 0 3 1; 3.0 1 0 0")
  expect cuts(drawing) == ["1: path: 0,0 3,1"]
  expect fixes(drawing) == ["merged a doubled line from 0,0 to 3,1 (lines 1, 2)"]
}

test "lines that partly overlap share the stretch, even where floats would miss it" {
  drawing = "0.1 0.3 0.3 0.9; 0.2 0.6 0.7 2.1"
  expect cuts(drawing) == ["1: path: 0.1,0.3 0.3,0.9 0.7,2.1"]
  expect fixes(drawing) == ["merged a doubled line from 0.2,0.6 to 0.3,0.9 (lines 1, 2)"]
}

test "a line within another is dropped" {
  drawing = "0 2 0 3; 0 0 0 9; 0 5 0 9"
  expect cuts(drawing) == ["1: path: 0,0 0,9"]
  expect fixes(drawing) == [
    "merged a doubled line from 0,2 to 0,3 (lines 1, 2)",
    "merged a doubled line from 0,5 to 0,9 (lines 2, 3)",
  ]
}

test "lines that only touch, or are a hair apart, aren't doubled" {
  expect fixes("0 0 1 1; 1 1 2 2").is_empty()
  expect fixes("0 1 5 1; 0 1.00000000000000000001 5 1.00000000000000000001").is_empty()
}

test "a line with no length is dropped" {
  expect cuts("1 1 1.0 1").is_empty()
  expect fixes("1 1 1.0 1") == ["dropped line 1, which has no length, at 1,1"]
}

test "a crossing is located exactly" {
  expect problems_in("0 0 2 2; 2 2 2 0; 2 0 0 1; 0 1 0 0")
    == ["crossing at 2/3,2/3, about 0.6667,0.6667 (lines 1, 3)"]
}

test "lines through one point make one crossing" {
  expect problems_in("-1 0 1 0; 0 -1 0 1; -1 -1 1 1").filter(line => line.starts_with("crossing"))
    == ["crossing at 0,0 (lines 1, 2, 3)"]
}

test "a line that ends on another is a branch, and one that stops a hair short is loose" {
  expect problems_in("0 0 0.3 0.9; 0.1 0.3 5 0")[1] == "branch at 0.1,0.3 (lines 1, 2)"
  expect problems_in("0 0 0.3 0.9; 0.10000000000000000001 0.3 5 0")[1]
    == "loose end at 0.10000000000000000001,0.3 (line 2): no other loose end is within the gap"
}

test "coordinates may be too large for a float" {
  huge = "1{"0".repeat(400)}"
  expect problems_in("-{huge} 0 {huge} 0; 1 -{huge} 1 {huge}").has("crossing at 1,0 (lines 1, 2)")
}

test "a loose end with two partners names them, and they say why they're loose too" {
  found = problems_in("0 0 0 9; 1 0 5 9; 2 0 9 9", gap: "1")
  expect found.filter(line => line.contains("partner")) == [
    "loose end at 0,0 (line 1): its partner at 1,0 has others",
    "loose end at 1,0 (line 2): it has several possible partners, such as 0,0 and 2,0",
    "loose end at 2,0 (line 3): its partner at 1,0 has others",
  ]
}

test "the ends of one short line aren't each other's partners" {
  expect problems_in("0 0 0.1 0", gap: "1") == [
    "loose end at 0,0 (line 1): no other loose end is within the gap",
    "loose end at 0.1,0 (line 1): no other loose end is within the gap",
  ]
}

test "a line of text that a repair folds onto itself is named twice" {
  expect fixes("9.9 0 10.1 0; 10 -5 10 5; 9.9 0 9 9; 9.5 0 0 0", gap: "0.7").last()
    == "merged a doubled line from 9.9,0 to 10,0 (lines 1, 1)"
}

test "an empty drawing has nothing to report" { expect reported("", "# empty", "0").is_empty() }
