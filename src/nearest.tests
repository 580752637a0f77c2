// These tests compare what's printed for --nearest with a plain model, on generated drawings.
import random { Rng }
import ./model { Spot, encloses, ends_of, figures, winds_around }
import ./printed { Printed }
import ./sketches { Sketch }

// The cuts that this one waits for. An outline's are found from the points, and not from `inside`.
fn awaited(cuts: [printed.Cut], index: Size) -> List<Size> {
  cut = cuts[index]
  others = List<Size>.filled_by(cuts.size, at => at).filter(at => at != index)
  if cut.is_outline {
    return others.filter(at => encloses(cut.moves, cuts[at].moves[0].middle()))
  }

  is_in_closed_shape = figures(others.flat_map(at => cuts[at].moves)).any(figure => {
    ends_of(figure).has(cut.first_point()) and ends_of(figure).has(cut.last_point())
  })

  if is_in_closed_shape { return [] }
  border = cut.bridged()
  others[..index].filter(at => {
    (cuts[at].is_outline and cuts[at].inside == cut.inside)
      or ends_of(cuts[at].moves).any(end => winds_around(border, end))
  })
}

fn plain_tour(cuts: [printed.Cut]) -> List<Size> {
  waits = List.filled_by(cuts.size, index => awaited(cuts, index))
  var done = List<Size>(), laser = Spot.read("0,0")
  while done.size < cuts.size {
    var ready = List<(Size, model.Number)>()
    for index, cut in cuts {
      if not done.has(index) and waits[index].all(other => done.has(other)) {
        ready.push((index, laser.squared_distance(cut.first_point())))
      }
    }

    ready.sort_with((a, b) => a.1.order(b.1) < 0)
    done.push(ready[0].0)
    laser = cuts[ready[0].0].last_point()
  }

  done
}

fn expect_plain_tour(sketch: Sketch) {
  Log.line("--gap {sketch.gap}: {sketch.drawing}")  // This is only shown if the test fails.
  usual = Printed.of(sketch)
  order = plain_tour(usual.cuts)
  cuts = order.map(index => printed.Cut {
    ..usual.cuts[index],
    inside: order.find_where(outline => usual.cuts[index].inside == outline),
  })

  report = Printed.of(sketch, :nearest)
  expect report == Printed { ..usual, cuts }

  // Whatever the rules for waiting say, no line is cut in a piece that has already come loose.
  lines = report.moves()
  for index, each in lines { expect not encloses(lines[..index], each.middle()) }
}

// A few small drawings around 0,0, which may overlap.
fn sheet(edit rng: Rng) -> Sketch {
  var text = ""
  for _ in 0..1 + rng.below(3) {
    part = if rng.below(3) == 0 { sketches.scribble(edit rng) } else { sketches.on_grid(edit rng) }
    moved = part.shifted(rng.below(30) - 20, rng.below(30) - 20)
    for segment in moved.drawing.lines() { text.add("{segment.trim()}\n") }
  }

  Sketch { drawing: text, gap: if rng.below(2) == 0 { "0" } else { "0.5" } }.shuffled(edit rng)
}

test "only the order changes, and it's the model's, on a small sheet" (seed: u64) {
  var rng = random.new(seed)
  for _ in 0..3 { expect_plain_tour(sheet(edit rng)) }
}

test "the order is the model's where floats would go wrong" (seed: u64) {
  var rng = random.new(seed)
  expect_plain_tour(sketches.distorted(sketches.on_grid(edit rng), edit rng))
}

test "the order is the model's on curves of many short segments" (seed: u64) {
  var rng = random.new(seed)
  expect_plain_tour(sketches.curves(edit rng))
}

test "a hole is cut before its nearer plate, whichever of them has a gap" (seed: u64) {
  var rng = random.new(seed)
  sketch = sketches.nested_with_gaps(edit rng)
  expect_plain_tour(sketch)

  cuts = Printed.of(sketch, :nearest).cuts
  for index, cut in cuts {
    for later in cuts[index + 1..] { expect not encloses(cut.bridged(), later.first_point()) }
  }
}

// Returns a plate from 0,0 to 20,20 with any number of gaps, and perhaps a bent slit from a corner.
fn broken_plate(edit rng: Rng) -> Sketch {
  corners = [(0, 0), (10, 0), (20, 0), (20, 20), (10, 20), (0, 20), (0, 0)]
  var text = ["", "0 0 18 2\n18 2 18 {3 + rng.below(15)}\n"][rng.below(2)]
  for index in 1..corners.size {
    (x1, y1) = corners[index - 1]
    (x2, y2) = corners[index]
    short = if rng.below(3) == 0 { 1 } else { 0 }
    text.add("{x1} {y1} {x2 - short * (x2 - x1).sign()} {y2 - short * (y2 - y1).sign()}\n")
  }

  Sketch { drawing: text, gap: "0.1" }
}

fn triangle(x: Int, y: Int, side: Int) -> Sketch {
  [a, b, c] = ["{x} {y}", "{x + side} {y}", "{x} {y + side}"]
  Sketch { drawing: "{a} {b}\n{b} {c}\n{c} {a}\n", gap: "0.1" }
}

test "no plate is begun before its closed hole, however many gaps it has" (seed: u64) {
  var rng = random.new(seed), parts = List<(Sketch, Sketch)>()

  // The first triangle is a frame around the plates, or else a small part beside them.
  var whole = triangle(-50, -50, [5, 300][rng.below(2)])
  for left in [-40, -10, 20] {
    bottom = rng.below(40) - 30
    plate = broken_plate(edit rng).shifted(left, bottom)
    hole = triangle(left + 2 + rng.below(13), bottom + 3 + rng.below(14), 2)
    whole.drawing.add(plate.drawing + hole.drawing)
    parts.push((plate, hole))
  }

  sketch = whole.shuffled(edit rng)
  moves = Printed.of(sketch, :nearest).moves()
  for (plate, hole) in parts {
    (sides, hole_sides) = (plate.lines(), hole.lines())
    begun_at = moves.find_where(move => move.is_drawn_by(sides)) else panic("the plate is cut")
    expect hole_sides.all(side => side.is_drawn_by(moves[..begun_at]))
  }

  expect_plain_tour(sketch)
}
