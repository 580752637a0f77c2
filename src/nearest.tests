// What's printed for --nearest, first on drawings that are written out, and then against a plain
// model on generated ones.
import random { Rng }
import ./job { reported }
import ./model { Spot, encloses, ends_of, figures, winds_around }
import ./printed { Printed }
import ./sketches { Sketch, rectangle }

fn nearest_cuts(drawing: Str) -> List<Text> { reported("cut ", drawing, "0", :nearest) }

test "the nearest outline waits for all that's inside it, and the next nearest cut goes first" {
  nest = "{rectangle(0, 0, 9, 9)}; {rectangle(1, 1, 8, 8)}; 6 6 7 6"
  expect nearest_cuts("{nest}; {rectangle(-3, 0, -2, 1)}") == [
    "1: outline: -3,0 -2,0 -2,1 -3,1 -3,0",
    "2: path inside cut 3: 6,6 7,6",
    "3: outline inside cut 4: 1,1 8,1 8,8 1,8 1,1",
    "4: outline: 0,0 9,0 9,9 0,9 0,0",
  ]
}

test "a side that two parts share doesn't wait for their holes" {
  parts = "{rectangle(0, 0, 4, 4)}; {rectangle(4, 0, 8, 4)}"
  expect nearest_cuts("{parts}; {rectangle(5, 1, 6, 2)}") == [
    "1: path inside cut 3: 4,0 4,4",
    "2: outline inside cut 3: 5,1 6,1 6,2 5,2 5,1",
    "3: outline: 0,0 4,0 8,0 8,4 4,4 0,4 0,0",
  ]
}

test "the nearest plate waits for its hole, though it has a gap or two, or its ends overlap" {
  plate = each(
    "0 0 9 0; 9 0 9 9; 9 9 0 9; 0 9 0 0.15",
    "0 0 9 0; 9 0 9 9; 8.85 9 0 9; 0 9 0 0.15",
    "0 0 9 0; 9 0 9 9; 9 9 -1 9; -1 9 -1 -1; -1 -1 10 -1; 10 -1 10 10; 10 10 -2 10",
  )

  hole = each(rectangle(5, 5, 7, 7), "5 5 7 5; 7 5 7 7; 7 7 5 7; 5 7 5 5.15")
  order = nearest_cuts("{plate}; {hole}")
  expect order[0].contains(": 5,5 7,5 7,7 5,7 ")
}

test "a plate waits for its closed hole, though it has a bent slit or is in three paths" {
  slit = "0 0 40 0; 40 0 40 20; 40 20 0 20; 0 20 0 0.15; 20 10 20 2; 20 2 0 0"
  in_three = "50 0 50 100; 50.2 0 70 0; 70 0.2 70 100; 70 100 50.2 100"
  drawing =
    "{slit}; 16 4 18 4; 18 4 18 6; 18 6 16 4;" + "{in_three}; 52 50 54 50; 54 50 54 52; 54 52 52 50"
  expect reported("cut ", drawing, "0.1", :nearest) == [
    "1: outline: 16,4 18,4 18,6 16,4",
    "2: outline: 52,50 54,50 54,52 52,50",
    "3: path: 50.2,0 70,0",
    "4: path: 50,0 50,100",
    "5: path: 50.2,100 70,100 70,0.2",
    "6: path: 0,0.15 0,20 40,20 40,0 0,0 20,2 20,10",
  ]
  expect reported("problem: loose end", drawing, "0.1", :nearest).size == 8
}

test "a plate with a gap waits for a hole that touches it" {
  order = nearest_cuts("0 0 9 0; 9 0 9 9; 9 9 0 9; 0 9 0 0.15; 9 5 7 6; 7 6 7 3; 7 3 9 5")
  expect order[0] == "1: outline: 9,5 7,6 7,3 9,5"
}

test "after a path, the laser is at its far end" {
  expect nearest_cuts("3 5 3 9; 52 1 52 6; 1 0 50 0")
    == ["1: path: 1,0 50,0", "2: path: 52,1 52,6", "3: path: 3,5 3,9"]
}

test "a path doesn't wait for a path that's only in its box, or is in line with its ends" {
  path = each("0 0 9 9", "0 0 4 4; 4 4 9 9", "0 0 9 0; 9 0 9 9")
  expect nearest_cuts("{path}; 1 5 2 5; 2 5 2 6")[0].starts_with("1: path: 0,0 ")
  expect nearest_cuts("0 0 9 0; 9 0 9 9; 4 5 5 5; 5 5 5 6")[0] == "1: path: 0,0 9,0 9,9"
}

test "a path doesn't wait for an outline inside another cut, or one that follows it usually" {
  other = each("{rectangle(20, 0, 29, 9)}; {rectangle(21, 1, 22, 2)}", "9 5 7 6; 7 6 7 3; 7 3 9 5")
  expect nearest_cuts("{rectangle(0, 0, 9, 9)}; {other}; 1 1 2 1")[0].ends_with(": 1,1 2,1")
}

test "a bent side that two parts share doesn't wait for a hole in its bend" {
  drawing = "{rectangle(0, 0, 9, 9)}; 1 0 8 4; 8 4 1 9; {rectangle(3, 4, 4, 5)}"
  expect nearest_cuts(drawing)[0] == "1: path inside cut 3: 1,0 8,4 1,9"
}

// The cuts that this one waits for. An outline's are found from the points, and not from `inside`.
fn awaited(cuts: [printed.Cut], index: Size) -> List<Size> {
  cut = cuts[index]
  others = List<Size>.filled_by(cuts.size, at => at).filter(at => at != index)
  if cut.is_outline {
    return others.filter(at => encloses(cut.moves, cuts[at].moves[0].middle()))
  }

  is_in_closed_shape = figures(others.flat_map(at => cuts[at].moves)).any(figure => {
    ends_of(figure).has(cut.first_point()) and ends_of(figure).has(cut.last_point())
  })

  if is_in_closed_shape { return [] }
  border = cut.bridged()
  others[..index].filter(at => {
    (cuts[at].is_outline and cuts[at].inside == cut.inside)
      or ends_of(cuts[at].moves).any(end => winds_around(border, end))
  })
}

fn plain_tour(cuts: [printed.Cut]) -> List<Size> {
  waits = List.filled_by(cuts.size, index => awaited(cuts, index))
  var done = List<Size>(), laser = Spot.read("0,0")
  while done.size < cuts.size {
    var ready = List<(Size, model.Number)>()
    for index, cut in cuts {
      if not done.has(index) and waits[index].all(other => done.has(other)) {
        ready.push((index, laser.squared_distance(cut.first_point())))
      }
    }

    ready.sort_with((a, b) => a.1.order(b.1) < 0)
    done.push(ready[0].0)
    laser = cuts[ready[0].0].last_point()
  }

  done
}

fn expect_plain_tour(sketch: Sketch) {
  Log.line("--gap {sketch.gap}: {sketch.drawing}")  // This is only shown if the test fails.
  usual = Printed.of(sketch)
  order = plain_tour(usual.cuts)
  cuts = order.map(index => printed.Cut {
    ..usual.cuts[index],
    inside: order.find_where(outline => usual.cuts[index].inside == outline),
  })

  report = Printed.of(sketch, :nearest)
  expect report == Printed { ..usual, cuts }

  // Whatever the rules for waiting say, no line is cut in a piece that has already come loose.
  lines = report.moves()
  for index, each in lines { expect not encloses(lines[..index], each.middle()) }
}

// A few small drawings around 0,0, which may overlap.
fn sheet(edit rng: Rng) -> Sketch {
  var text = ""
  for _ in 0..1 + rng.below(3) {
    part = if rng.below(3) == 0 { sketches.scribble(edit rng) } else { sketches.on_grid(edit rng) }
    moved = part.shifted(rng.below(30) - 20, rng.below(30) - 20)
    for segment in moved.drawing.lines() { text.add("{segment.trim()}\n") }
  }

  Sketch { drawing: text, gap: if rng.below(2) == 0 { "0" } else { "0.5" } }.shuffled(edit rng)
}

test "only the order changes, and it's the model's, on a small sheet" (seed: u64) {
  var rng = random.new(seed)
  for _ in 0..3 { expect_plain_tour(sheet(edit rng)) }
}

test "the order is the model's where floats would go wrong" (seed: u64) {
  var rng = random.new(seed)
  expect_plain_tour(sketches.distorted(sketches.on_grid(edit rng), edit rng))
}

test "the order is the model's on curves of many short segments" (seed: u64) {
  var rng = random.new(seed)
  expect_plain_tour(sketches.curves(edit rng))
}

test "a hole is cut before its nearer plate, whichever of them has a gap" (seed: u64) {
  var rng = random.new(seed)
  sketch = sketches.nested_with_gaps(edit rng)
  expect_plain_tour(sketch)

  cuts = Printed.of(sketch, :nearest).cuts
  for index, cut in cuts {
    for later in cuts[index + 1..] { expect not encloses(cut.bridged(), later.first_point()) }
  }
}

// Returns a plate from 0,0 to 20,20 with any number of gaps, and perhaps a bent slit from a corner.
fn broken_plate(edit rng: Rng) -> Sketch {
  corners = [(0, 0), (10, 0), (20, 0), (20, 20), (10, 20), (0, 20), (0, 0)]
  var text = ["", "0 0 18 2\n18 2 18 {3 + rng.below(15)}\n"][rng.below(2)]
  for index in 1..corners.size {
    (x1, y1) = corners[index - 1]
    (x2, y2) = corners[index]
    short = if rng.below(3) == 0 { 1 } else { 0 }
    text.add("{x1} {y1} {x2 - short * (x2 - x1).sign()} {y2 - short * (y2 - y1).sign()}\n")
  }

  Sketch { drawing: text, gap: "0.1" }
}

fn triangle(x: Int, y: Int, side: Int) -> Sketch {
  [a, b, c] = ["{x} {y}", "{x + side} {y}", "{x} {y + side}"]
  Sketch { drawing: "{a} {b}\n{b} {c}\n{c} {a}\n", gap: "0.1" }
}

test "no plate is begun before its closed hole, however many gaps it has" (seed: u64) {
  var rng = random.new(seed), parts = List<(Sketch, Sketch)>()

  // The first triangle is a frame around the plates, or else a small part beside them.
  var whole = triangle(-50, -50, [5, 300][rng.below(2)])
  for left in [-40, -10, 20] {
    bottom = rng.below(40) - 30
    plate = broken_plate(edit rng).shifted(left, bottom)
    hole = triangle(left + 2 + rng.below(13), bottom + 3 + rng.below(14), 2)
    whole.drawing.add(plate.drawing + hole.drawing)
    parts.push((plate, hole))
  }

  sketch = whole.shuffled(edit rng)
  moves = Printed.of(sketch, :nearest).moves()
  for (plate, hole) in parts {
    (sides, hole_sides) = (plate.lines(), hole.lines())
    begun_at = moves.find_where(move => move.is_drawn_by(sides)) else panic("the plate is cut")
    expect hole_sides.all(side => side.is_drawn_by(moves[..begun_at]))
  }

  expect_plain_tour(sketch)
}
