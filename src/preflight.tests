// These tests compare the printed report with a plain model, on generated drawings.
import random
import ./model { Line, Number, Spot, encloses, ends_of, figures, loose_ends, stretches }
import ./printed { Printed }
import ./repair_model { Plans }
import ./sketches { Sketch }

// A sketch, what's printed for it, what's printed if no gap may be repaired, and the model's plans.
data Trial { drawn: List<Line>, gap: Number, printed: Printed, unrepaired: Printed, plans: Plans }

fn Trial.of(sketch: Sketch) -> Trial {
  drawn = sketch.lines()
  gap = Number.read(sketch.gap)
  unrepaired = Printed.of(sketch.with_no_gap())
  plans = Plans(drawn, unrepaired.moves(), gap)
  Trial { drawn, gap, printed: Printed.of(sketch), unrepaired, plans }
}

// Where the report says that each loose end was moved to.
fn reported_moves(printed: Printed) -> Map<Spot, Spot> {
  var moves = Map<Spot, Spot>()
  for join in printed.joined {
    for end in [join.first, join.second] {
      expect not moves.has(end)
      moves[end] = join.meeting
    }
  }

  moves
}

fn expect_cut_once(wanted: [Line], cut: [Line]) {
  for stretch in stretches(wanted + cut) {
    expect cut.count(line => line.covers(stretch)) == 1
    expect wanted.any(line => line.covers(stretch))
  }
}

// The cuts differ from the drawing only by the repairs that are reported.
fn Trial.expect_each_stretch_once(self) {
  expect_cut_once(@drawn, @unrepaired.moves())
  expect_cut_once(@plans.moved(reported_moves(@printed)), @printed.moves())
}

// Unambiguous loose ends are joined within the gap, and no others.
fn Trial.expect_right_joins(self) {
  moves = reported_moves(@printed)
  unrepaired = @unrepaired.moves()
  partners = loose_ends(unrepaired, @gap)
  for end, meeting in moves {
    expect end.is_within(@gap, meeting)
    expect partners[end].size == 1 and partners[partners[end][0]] == [end]
    expect moves[partners[end][0]] == meeting
  }

  // Each join closes a gap.
  for join in @printed.joined {
    expect not Line { from: join.first, to: join.second }.is_drawn_by(@drawn)
  }
}

// The joins that are reported are just those that the model plans, and doesn't refuse.
fn Trial.expect_right_refusals(self) { expect reported_moves(@printed) == @plans.safe_moves() }

// Whatever joins are reported, any sliver that's cut was drawn closed.
fn Trial.expect_no_sliver_closed(self) {
  for side in model.sliver_sides(@printed.moves(), @gap) { expect side.is_drawn_by(@drawn) }
}

// No corner, as drawn or as joined, lies between where a stretch was drawn and where it's cut.
fn Trial.expect_no_corner_swept(self) {
  moves = reported_moves(@printed)
  unrepaired = @unrepaired.moves()
  ends = ends_of(unrepaired)
  corners = ends.filter(end => ends.count(other => other == end) > 1) + moves.values()
  for line in unrepaired.filter(line => moves.has(line.from) or moves.has(line.to)) {
    around = [
      line.from,
      line.to,
      moves.get(line.to) else line.to,
      moves.get(line.from) else line.from,
    ]
    border = List.filled_by(4, at => Line { from: around[at], to: around[(at + 1) % 4] })
    for corner in corners {
      expect border.any(side => side.has(corner)) or not encloses(border, corner)
    }
  }
}

// A join that erases both of its stretches only shortens lines: each goes on in one that's kept.
fn Trial.expect_no_mark_erased(self) {
  moves = reported_moves(@printed)
  unrepaired = model.in_one_piece(@unrepaired.moves())
  kept =
    unrepaired.filter(line => moves.get(line.from) != line.to and moves.get(line.to) != line.from)
  for join in @printed.joined {
    joined = unrepaired.filter(line => line.has(join.first) or line.has(join.second))
    if joined.any(line => kept.has(line)) { continue }
    for erased in joined { expect kept.any(line => erased.is_continued_by(line)) }
  }
}

// A stretch is reported as doubled once for each extra line that drew it, with lines that did.
fn Trial.expect_right_fixes(self) {
  doubled = @unrepaired.doubled.map(each => each.stretch)
  for stretch in stretches(@drawn + doubled) {
    expect doubled.count(line => line.covers(stretch))
      == @drawn.count(line => line.covers(stretch)) - 1
  }

  for each in @unrepaired.doubled {
    expect each.lines.size == 2 and each.lines[0] < each.lines[1]
    expect each.lines.all(line => @drawn[line - 1].covers(each.stretch))
  }

  expect @printed.dropped.size == @drawn.count(line => line.from == line.to)
  for each in @printed.dropped {
    expect @drawn[each.line - 1] == Line { from: each.at, to: each.at }
  }
}

// Every loose end, branch and crossing of the cuts is reported, and an end with the true reason.
fn Trial.expect_right_problems(self) {
  var stretches_at = Map<Spot, Int>()
  for end in ends_of(stretches(@printed.moves())) { stretches_at.increment(end) }

  stretches_at.retain((_, count) => count != 2)
  expect @printed.problems.size == stretches_at.size
  expect Set.of(@printed.problems.map(problem => problem.at)) == Set.of(stretches_at.keys())

  partners = loose_ends(@printed.moves(), @gap)
  for problem in @printed.problems {
    near = partners.get(problem.at)
    match problem.kind {
      :branch => expect stretches_at[problem.at] == 3
      :crossing => expect stretches_at[problem.at] > 3
      :no_partner => expect near is some([])
      :several_partners(first, second) =>
        expect near is some(ends) and first != second and ends.has(first) and ends.has(second)
      :partner_has_others(partner) => expect near == [partner] and partners[partner].size > 1
      :cannot_join(partner) => expect near == [partner] and partners[partner].size == 1
    }
  }

  for problem in @unrepaired.problems {
    expect problem.lines.all(line => @drawn[line - 1].has(problem.at))
  }
}

fn Trial.expect_inside_first(self) {
  // No line is cut in a piece that has already come loose.
  lines = @printed.moves()
  middles = lines.map(line => line.middle())
  for index, middle in middles { expect not encloses(lines[..index], middle) }

  // A figure isn't begun until the figures that it encloses are cut.
  for figure in figures(lines) {
    begun_at = lines.find_where(line => figure.has(line)) else panic("a figure has a line")
    for index in begun_at..lines.size {
      expect figure.has(lines[index]) or not encloses(figure, middles[index])
    }
  }
}

// Each cut comes before the outlines around it, and names the nearest.
fn Trial.expect_right_outlines(self) {
  cuts = @printed.cuts
  for index, cut in cuts {
    expect cut.is_outline == (cut.first_point() == cut.last_point())
    for line in cut.moves {
      middle = line.middle()
      expect cuts[..index].all(earlier => not encloses(earlier.moves, middle))
      nearest = cuts[index + 1..].find_where(later => encloses(later.moves, middle))
      expect cut.inside == nearest.map(offset => index + 1 + offset)
    }
  }
}

fn expect_every_rule(sketch: Sketch) {
  Log.line("--gap {sketch.gap}: {sketch.drawing}")  // This is only shown if the test fails.
  trial = Trial.of(sketch)
  trial.expect_each_stretch_once()
  trial.expect_right_joins()
  trial.expect_no_corner_swept()
  trial.expect_no_sliver_closed()
  trial.expect_right_refusals()
  trial.expect_no_mark_erased()
  trial.expect_right_fixes()
  trial.expect_right_problems()
  trial.expect_inside_first()
  trial.expect_right_outlines()
}

test "the report keeps every rule on a small grid" (seed: u64) {
  var rng = random.new(seed)
  for _ in 0..9 { expect_every_rule(sketches.on_grid(edit rng)) }
}

test "the report keeps every rule where floats would go wrong" (seed: u64) {
  var rng = random.new(seed)
  expect_every_rule(sketches.distorted(sketches.on_grid(edit rng), edit rng))
}

test "the report keeps every rule on curves of many short segments" (seed: u64) {
  var rng = random.new(seed)
  expect_every_rule(sketches.curves(edit rng))
}

test "the report keeps every rule on small marks" (seed: u64) {
  var rng = random.new(seed)
  for _ in 0..9 { expect_every_rule(sketches.marks(edit rng)) }
}

test "the report keeps every rule where joins tilt a side near its holes" (seed: u64) {
  var rng = random.new(seed)
  for _ in 0..3 { expect_every_rule(sketches.stepped(edit rng)) }
}

test "the report keeps every rule where both ends of a line move" (seed: u64) {
  var rng = random.new(seed)
  for _ in 0..30 { expect_every_rule(sketches.scribble(edit rng)) }
}

test "the report keeps every rule where floats would misjudge a swing" (seed: u64) {
  var rng = random.new(seed)
  expect_every_rule(sketches.distorted(sketches.stepped(edit rng), edit rng))
}

test "the report keeps every rule on strips that may be slivers" (seed: u64) {
  var rng = random.new(seed)
  for _ in 0..5 { expect_every_rule(sketches.strips(edit rng)) }
  expect_every_rule(sketches.distorted(sketches.strips(edit rng), edit rng))
}

test "a plate's sides meet at its corners, however they're doubled or divided" (seed: u64) {
  var rng = random.new(seed)
  sketch = sketches.ragged(edit rng).in_pieces(edit rng).shuffled(edit rng)
  sides = Sketch { ..sketch, drawing: "0 0 60 0\n60 0 60 40\n60 40 0 40\n0 40 0 0" }.lines()
  report = Printed.of(sketch)
  expect report.cuts.size == 1 and report.problems.is_empty()
  expect_cut_once(sides, report.moves())

  ends = ends_of(Printed.of(sketch.with_no_gap()).moves())
  joints = ends.filter(end => ends.count(other => other == end) > 1)
  staying = joints.filter(point => sides.any(side => side.has(point)))
  expect Set.of(ends_of(report.moves())) == Set.of(staying + ends_of(sides))
}

test "the report keeps every rule on lines that are doubled or divided" (seed: u64) {
  var rng = random.new(seed)
  for _ in 0..10 {
    expect_every_rule(sketches.scribble(edit rng).in_pieces(edit rng))
  }

  expect_every_rule(sketches.strips(edit rng).in_pieces(edit rng))
  expect_every_rule(sketches.distorted(sketches.ragged(edit rng).in_pieces(edit rng), edit rng))
}

// These have enough swings for Go's search to divide them.
test "the right joins are refused among many long lines side by side" {
  set_time_limit(120s)
  var rng = random.new(each(0..12))
  sketch = sketches.slats(edit rng)
  trial = Trial.of(if each(false, true) { sketches.distorted(sketch, edit rng) } else { sketch })
  trial.expect_right_refusals()
}

test "the report keeps every rule on a crowded sheet" {
  set_time_limit(120s)
  var rng = random.new(1)
  sketch = sketches.crowded(edit rng)
  expect_every_rule(if each(false, true) { sketches.distorted(sketch, edit rng) } else { sketch })
}

test "the outermost cuts go by their kind, a path's size, and then the input's order" (seed: u64) {
  var rng = random.new(seed)
  on_grid = sketches.on_grid(edit rng).shuffled(edit rng).with_no_gap()
  sketch = if rng.below(3) == 0 { sketches.distorted(on_grid, edit rng) } else { on_grid }
  drawn = sketch.lines()
  outermost = Printed.of(sketch).cuts.filter(cut => cut.inside is none)
  for index, later in outermost {
    for earlier in outermost[..index] {
      if earlier.is_outline != later.is_outline {
        expect earlier.is_outline
      } else if not earlier.is_outline and size_of(earlier).order(size_of(later)) != 0 {
        expect size_of(earlier).order(size_of(later)) < 0
      } else if first_line(earlier, drawn) is some(one)
          and first_line(later, drawn) is some(other) {
        expect one <= other
      }
    }
  }
}

fn size_of(cut: printed.Cut) -> Number { model.box_size(ends_of(cut.moves)) }

// It's none if the cut was doubled, since either of two lines may be the one that's kept.
fn first_line(cut: printed.Cut, drawn: [Line]) -> Int? {
  if cut.moves.any(move => drawn.count(line => line.covers(move)) > 1) { return none }
  drawn.find_where(line => cut.moves.any(move => line.covers(move))) else panic("a cut was drawn")
}

test "a hole is cut before its plate, whichever of them has a gap" (seed: u64) {
  var rng = random.new(seed)
  cuts = Printed.of(sketches.nested_with_gaps(edit rng)).cuts
  for index, cut in cuts {
    for later in cuts[index + 1..] { expect not encloses(cut.bridged(), later.first_point()) }
  }
}

// What a report says, apart from its order and its numbers for lines and cuts.
data Findings {
  cuts: Set<(List<Line>, List<Line>?)> = Set(),  // Each with the outline that it's inside.
  joined: Set<printed.Joined> = Set(),
  problems: Set<Spot> = Set(),
}

fn Findings.add(edit self, report: Printed) {
  @cuts.extend(report.cuts.map(cut => (cut.moves, cut.inside.map(at => report.cuts[at].moves))))
  @joined.extend(report.joined)
  @problems.extend(report.problems.map(problem => problem.at))
}

// The model is too slow for some 1,500 segments, so each part is compared with itself alone.
test "parts that are far apart on a large sheet don't affect each other" {
  var rng = random.new(each(0..4)), sheet = "", alone = Findings {}, together = Findings {}
  for index in 0..144 {
    part = sketches.on_grid(edit rng).shifted(50 * (index % 12), 50 * (index / 12))
    alone.add(Printed.of(Sketch { ..part, gap: "1" }))
    sheet.add(part.drawing)
  }

  together.add(Printed.of(Sketch { drawing: sheet, gap: "1" }))
  expect together == alone
}
