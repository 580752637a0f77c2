// Which loose ends are joined, and where, on drawings that are written out. preflight.tests has the
// generated ones.
import ./job { cuts, fixes, problems_in, reported, segments_of }

test "a short line isn't folded up because it's drawn in parts, or crosses others" {
  drawing = each("0 0 0.3 0; 0.3 0 0.6 0; 0.6 0 0.9 0", "0 0 0.9 0; 0.3 -5 0.3 5; 0.6 -9 0.6 9")
  expect fixes(drawing, gap: "1").is_empty()
  expect cuts(drawing, gap: "1") == cuts(drawing)
}

test "a side that stops short is extended to its corner, and nothing is tilted" {
  drawing = "0 0 3.9 0; 4 0.05 4 3; 4 3 0 0"
  expect fixes(drawing, gap: "0.2") == ["joined loose ends 3.9,0 and 4,0.05 at 4,0"]
  expect problems_in(drawing, gap: "0.2").is_empty()
}

test "a gap of exactly the largest size is closed, and one that's a hair wider isn't" {
  drawing = "-9 0 0 0; 0.3 0.4 9 0.4"
  expect fixes(drawing, gap: "0.5") == ["joined loose ends 0,0 and 0.3,0.4 at 0.15,0.2"]
  expect fixes(drawing, gap: "0.49999999999999999999").is_empty()
}

test "ends meet halfway if their corner is too far, isn't a decimal or is behind one of them" {
  expect fixes("0 0 9 0; 0 1 9 0.1", gap: "0.5") == ["joined loose ends 9,0 and 9,0.1 at 9,0.05"]
  expect fixes("-9 0 0 0; 0 0.1 -1 3.1", gap: "0.5")
    == ["joined loose ends 0,0 and 0,0.1 at 0,0.05"]
  expect fixes("0 -9 0 0; 0 0 0.1 0; -0.1 0.1 -0.1 9", gap: "0.5")
    == ["joined loose ends -0.1,0.1 and 0.1,0 at 0,0.05"]
}

test "lines that overshoot their corner are trimmed to it" {
  drawing = "0 0 4.1 0; 4 -0.1 4 3; 4 3 0 0"
  expect fixes(drawing, gap: "0.2") == ["joined loose ends 4,-0.1 and 4.1,0 at 4,0"]
  expect problems_in(drawing, gap: "0.2").is_empty()
}

test "a doubled line that ends in an overshoot doesn't spoil the corner" {
  crossed = "0 0 40.02 0; 10 0 40.05 0; 40 -0.05 40 20; 40 20 0 20; 0 20 0 0"
  short = "0 30 40.02 30; 10 30 40.05 30; 40 30.05 40 50; 40 50 0 50; 0 50 0 30"
  expect reported("", "{crossed}; {short}", gap: "0.1") == [
    "cut 1: outline: 0,0 40,0 40,20 0,20 0,0",
    "cut 2: outline: 0,30 40,30 40,50 0,50 0,30",
    "fixed: merged a doubled line from 10,0 to 40.02,0 (lines 1, 2)",
    "fixed: merged a doubled line from 10,30 to 40.02,30 (lines 6, 7)",
    "fixed: joined loose ends 40,-0.05 and 40.05,0 at 40,0",
    "fixed: joined loose ends 40,30.05 and 40.05,30 at 40,30",
  ]
}

test "divided lines are trimmed to a crossing that no decimal can give" {
  expect cuts(
    "0 0 3.35 0; 3.35 0 3.4 0; 3.3 -0.05 3.32 -0.02; 3.32 -0.02 5.3 2.95; 5.3 2.95 0 0",
    "0.2",
  ) == ["1: outline: 0,0 10/3,0 5.3,2.95 0,0"]
}

test "only a line's last piece moves if its end is met halfway" {
  expect cuts("-9 0 -1 0; -1 0 0 0; 0 0.1 9 0.1", gap: "0.1") == ["1: path: -9,0 -1,0 0,0.05 9,0.1"]
}

test "an end isn't joined if the other end of its short, divided line is a partner too" {
  expect fixes("0 0 0.08 0; 0.12 0.02 0.12 9", gap: "0.1").size == 1
  expect fixes("0 0 0.04 0; 0.04 0 0.08 0; 0.12 0.02 0.12 9", gap: "0.1").is_empty()
}

test "a narrow V, a small fork, a small X and a long overshoot are left as they are" {
  drawing = each(
    "0 0 9 0; 0 0 9 0.5",
    "-9 0 0 0; 0 0 0.5 0.1; 0 0 0.5 -0.1",
    "-0.8 -0.1 0.8 0.1; -0.8 0.1 0.8 -0.1",
    "-50 -5 2 0.2; -50 5 2 -0.2",
  )

  expect fixes(drawing, gap: "1").is_empty()
  expect problems_in(drawing, gap: "1").any(line => line.contains("can't be joined safely"))
}

test "a small tick, V or X on an outline isn't taken for an overshoot" {
  mark = each("4 -0.5 4 0.5", "4 0 3.8 0.8; 4 0 4.2 0.8", "3.9 -0.8 4.1 0.8; 4.1 -0.8 3.9 0.8")
  drawing = "0 0 9 0; 9 0 0 9; 0 9 0 0; {mark}"
  expect fixes(drawing, gap: "1").is_empty()
  expect problems_in(drawing, gap: "1").any(line => line.starts_with("crossing at 4,0"))
}

test "a loose end with several partners isn't joined, even to one that's much nearer" {
  expect fixes("-9 0 0 0; 0.01 0 9 0; -0.6 0.8 -5 9", gap: "1").is_empty()
}

test "a crossing that a repair makes is reported" {
  expect problems_in("-9 0 -0.1 0; 0.1 0 9 0; 0.05 -9 0.05 9", gap: "0.2")
    .has("crossing at 0.05,0 (lines 2, 3)")
}

test "lines that a repair lays on each other are cut once" {
  drawing = "0 0 9 0; 0 0.1 9 0.1"
  expect cuts(drawing, gap: "0.1") == ["1: path: 0,0.05 9,0.05"]
  expect fixes(drawing, gap: "0.1").last()
    == "merged a doubled line from 0,0.05 to 9,0.05 (lines 1, 2)"
}

// A plate whose bottom side has a step of 0.8 in it.
const stepped_plate = "0 0 20 0; 20 0.8 40 0.8; 40 0.8 40 20; 40 20 0 20; 0 20 0 0"

test "a join that would swing a side over a hole is refused" {
  drawing = "{stepped_plate}; 17 0.1 19 0.1; 19 0.1 19 0.3; 19 0.3 17 0.1"
  expect reported("", drawing, gap: "1") == [
    "cut 1: outline: 17,0.1 19,0.1 19,0.3 17,0.1",
    "cut 2: path: 20,0 0,0 0,20 40,20 40,0.8 20,0.8",
    "problem: loose end at 20,0 (line 1): it can't be joined safely to 20,0.8",
    "problem: loose end at 20,0.8 (line 2): it can't be joined safely to 20,0",
  ]
}

test "a join is refused if a side would just touch a hole" {
  expect reported("", "{stepped_plate}; 17 0.34 19 2; 19 2 17 2; 17 2 17 0.34", gap: "1") == [
    "cut 1: outline: 17,0.34 19,2 17,2 17,0.34",
    "cut 2: path: 20,0 0,0 0,20 40,20 40,0.8 20,0.8",
    "problem: loose end at 20,0 (line 1): it can't be joined safely to 20,0.8",
    "problem: loose end at 20,0.8 (line 2): it can't be joined safely to 20,0",
  ]
}

test "a join is made if a side would just miss a hole" {
  expect reported("", "{stepped_plate}; 17 0.341 19 2; 19 2 17 2; 17 2 17 0.341", gap: "1") == [
    "cut 1: outline inside cut 2: 17,0.341 19,2 17,2 17,0.341",
    "cut 2: outline: 0,0 20,0.4 40,0.8 40,20 0,20 0,0",
    "fixed: joined loose ends 20,0 and 20,0.8 at 20,0.4",
  ]
}

test "two joins that together would carry a side over a hole are both refused" {
  plate = "0 0.8 10 0.8; 10 0 30 0; 30 0.8 40 0.8; 40 0.8 40 20; 40 20 0.5 20; 0 20 0 0.8"
  drawing = "{plate}; 19 0.25 21 0.25; 21 0.25 20 0.35; 20 0.35 19 0.25"
  expect reported("", drawing, gap: "1") == [
    "cut 1: outline: 19,0.25 21,0.25 20,0.35 19,0.25",
    "cut 2: path: 10,0 30,0",
    "cut 3: path: 10,0.8 0,0.8 0,20 40,20 40,0.8 30,0.8",
    "fixed: joined loose ends 0,20 and 0.5,20 at 0,20",
    "problem: loose end at 10,0 (line 2): it can't be joined safely to 10,0.8",
    "problem: loose end at 10,0.8 (line 1): it can't be joined safely to 10,0",
    "problem: loose end at 30,0 (line 2): it can't be joined safely to 30,0.8",
    "problem: loose end at 30,0.8 (line 3): it can't be joined safely to 30,0",
  ]
}

test "a trim at a side's other end doesn't stop a join" {
  drawing = "-0.1 0 20 0; 20 0.8 40 0.8; 40 0.8 40 20; 40 20 0 20; 0 20 0 -0.1"
  expect reported("", drawing, gap: "1") == [
    "cut 1: outline: 0,0 20,0.4 40,0.8 40,20 0,20 0,0",
    "fixed: joined loose ends -0.1,0 and 0,-0.1 at 0,0",
    "fixed: joined loose ends 20,0 and 20,0.8 at 20,0.4",
  ]
}

test "a join is refused if another join's meeting place is in its way" {
  drawing = "{stepped_plate}; 15 3.3 17.8 0.5; 18.2 0.5 21 3.3; 21 3.3 15 3.3"
  expect fixes(drawing, gap: "1") == ["joined loose ends 17.8,0.5 and 18.2,0.5 at 18,0.3"]
}

test "a join that only lengthens a side is made, though the one at its other end is refused" {
  drawing = "0 0 20 0; 20 0.8 39.5 0.8; 40 0.8 40 20; 22 0.6 23 0.6; 23 0.6 22 0.7; 22 0.7 22 0.6"
  expect fixes(drawing, gap: "1") == ["joined loose ends 39.5,0.8 and 40,0.8 at 40,0.8"]
}

test "an end's partner is in the way of a swing only if that end wouldn't move" {
  lines = "-9 0.8 0 0.8; 0 0 10 0"
  expect fixes("{lines}; 9.5 0.01 20 0.01", gap: "1").size == 2
  expect fixes("{lines}; 9.5 0.01 -20 0.6", gap: "1")
    == ["joined loose ends 9.5,0.01 and 10,0 at 10,0"]
}

test "each of many joins is refused for the one point that's in its way" {
  var drawing = ""
  for x in 0..4000 by 20 {
    drawing.add("{x} 0 {x + 8} 0; {x + 8} 0.8 {x + 16} 0.8; {x + 4} 0.2 {x + 4} 9;")
  }

  expect fixes(drawing, gap: "1").is_empty()
}

test "a plate with a gap isn't joined to a copy that's a hair inside it" {
  plate = "0 0 40 0; 40 0 40 20; 40 20 0 20; 0 20 0 0.15"
  inner = "0 0.01 39.99 0.01; 39.99 0.01 39.99 19.99; 39.99 19.99 0.01 19.99; 0.01 19.99 0.01 0.15"
  expect reported("", "{plate}; {inner}; 5 5 15 5; 15 5 10 12; 10 12 5 5", gap: "0.1") == [
    "cut 1: outline: 5,5 15,5 10,12 5,5",
    "cut 2: path: 0,0.01 39.99,0.01 39.99,19.99 0.01,19.99 0.01,0.15",
    "cut 3: path: 0,0 40,0 40,20 0,20 0,0.15",
    "problem: loose end at 0,0 (line 1): it can't be joined safely to 0,0.01",
    "problem: loose end at 0,0.01 (line 5): it can't be joined safely to 0,0",
    "problem: loose end at 0,0.15 (line 4): it can't be joined safely to 0.01,0.15",
    "problem: loose end at 0.01,0.15 (line 8): it can't be joined safely to 0,0.15",
  ]
}

test "a sliver may have just the largest area, but has to be over the least length" {
  sliver = "0 0 1 0; 1.05 0 2.1 0; 2.1 0 2.1 0.105; 2.1 0.105 0 0.105; 0 0.105 0 0"
  wider = "0 5 1 5; 1.05 5 2.1 5; 2.1 5 2.1 5.106; 2.1 5.106 0 5.106; 0 5.106 0 5"
  shorter = "0 9 0.4 9; 0.45 9 0.9 9; 0.9 9 0.9 9.1; 0.9 9.1 0 9.1; 0 9.1 0 9"
  expect reported("", "{sliver}; {wider}; {shorter}", gap: "0.1") == [
    "cut 1: outline: 0,5 1.025,5 2.1,5 2.1,5.106 0,5.106 0,5",
    "cut 2: outline: 0,9 0.425,9 0.9,9 0.9,9.1 0,9.1 0,9",
    "cut 3: path: 1,0 0,0 0,0.105 2.1,0.105 2.1,0 1.05,0",
    "fixed: joined loose ends 0.4,9 and 0.45,9 at 0.425,9",
    "fixed: joined loose ends 1,5 and 1.05,5 at 1.025,5",
    "problem: loose end at 1,0 (line 1): it can't be joined safely to 1.05,0",
    "problem: loose end at 1.05,0 (line 2): it can't be joined safely to 1,0",
  ]
}

test "a sliver is cut if it was drawn closed, and a thin outline is closed if it meets a line" {
  expect reported("", "0 0 9 0; 9 0 9 0.05; 9 0.05 0 0.05; 0 0.05 0 0", gap: "0.1")
    == ["cut 1: outline: 0,0 9,0 9,0.05 0,0.05 0,0"]
  expect fixes("0 0 9 0; 9 0 9 0.05; 9 0.05 0 0.05; 9 0 9 -5", gap: "0.1")
    == ["joined loose ends 0,0 and 0,0.05 at 0,0.025"]
}

test "a sliver's corner isn't trimmed" {
  expect fixes("-0.01 0 9 0; 9 0 9 0.05; 9 0.05 0 0.05; 0 0.05 0 -0.01", gap: "0.1").is_empty()
}

test "a join isn't on a sliver if another that would close it is refused for its swing" {
  strip = "0 0 10 0; 10 0.2 20 0.2; 20 0.2 20 0.8; 20 0.8 5 0.8; 4.5 0.8 0 0.8; 0 0.8 0 0"
  expect fixes(strip, gap: "1").is_empty()
  expect fixes("{strip}; 8 0.02 8.5 0.02", gap: "1")
    == ["joined loose ends 4.5,0.8 and 5,0.8 at 4.75,0.8"]
}

test "joins that would lay their lines along a sliver's side are on it" {
  copies = "3 -0.01 5 -0.01; 3 0.01 5 0.01"
  expect fixes("0 0 9 0; 9 0 9 0.1; 9 0.1 0 0; {copies}", gap: "0.1").is_empty()
  expect problems_in("0 0 9 0; 9 0 9 9; 9 9 0 0; {copies}", gap: "0.1").is_empty()
}

test "a meeting place that's too far is refused, whatever Go proposes" {
  far = segments_of("0 0.21 0 0")[0].from
  Geometry.meeting_places.answer_next([[Place { at: far }]])
  expect fixes("-9 0 0 0; 0.1 0 9 0", gap: "0.2").is_empty()
}
