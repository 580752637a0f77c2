// These tests generate an SVG together with the same segments as text, and compare the two.
import random { Rng }
import ../exact { Rational }
import ../input
import ../nearness { are_within }
import ../preflight
import ../printed { Printed }
import ../report
import ../sketches { Sketch }
import ./writer
import ./xml { Refusal }

// Places are whole numbers on a small grid, so that lines often touch and overlap.
type Place = (Int, Int)

type Move = shift(Int, Int) | stretch(Int, Int) | shear(Int) | turn(quarters: Int, around: Place)

fn Move.text(self) -> Text {
  match self {
    :shift(x, y) => "translate({x},{y})"
    :stretch(x, y) => "scale({x} {y})"
    :shear(by) => "matrix(1 0 {by} 1 0 1)"
    :turn(quarters, (x, y)) => "rotate({90 * quarters} {x} {y})"
  }
}

fn Move.apply(self, place: Place) -> Place {
  (x, y) = place
  match self {
    :shift(right, down) => (x + right, y + down)
    :stretch(wide, tall) => (x * wide, y * tall)
    :shear(by) => (x + by * y, y + 1)
    :turn(0, _) => place
    :turn(quarters, (around_x, around_y)) => Move.turn(quarters - 1, (around_x, around_y))
      .apply((around_x - (y - around_y), around_y + (x - around_x)))
  }
}

// `tag_lines` has the SVG's line for each line of `text`.
data Twins { rng: Rng, svg: Text = "<svg>", text: Text = "", tag_lines: List<Int> = [] }

fn Twins.small(edit self) -> Int { @rng.below(5) - 2 }

fn Twins.any_move(edit self) -> Move {
  x = @small()
  y = @small()
  match @rng.below(4) {
    0 => :shift(x, y)
    1 => :stretch(x, y)
    2 => :shear(x)
    else => :turn(@rng.below(6), (x, y))
  }
}

fn Twins.add_numbers(edit self, numbers: [Int]) {
  for index, number in numbers {
    if index > 0 {
      @svg.add([" ", ",", " ,\n", if number < 0 { "" } else { "+" }][@rng.below(4)])
    }

    @svg.add("{number}{["", ".0", "0e-1", "E+0"][@rng.below(4)]}")
  }
}

fn closed(take run: List<Place>) -> List<Place> {
  if run.last() == run[0] { run } else { run + [run[0]] }
}

// Returns the runs of places that the path goes through.
fn Twins.add_path_data(edit self) -> List<List<Place>> {
  var runs = List<List<Place>>(), at = (0, 0)
  for step in 0..1 + @rng.below(9) {
    letter = "MmLlLlHhVvZz"[@rng.below(if step == 0 { 2 } else { 12 })]
    @svg.push_char(Char(letter))
    if letter is 'M' | 'm' { runs.push([]) }
    edit run = runs[runs.size - 1]
    if letter is 'Z' | 'z' {
      run = closed(run)
      at = run[0]
      continue
    }

    base = if letter is 'a'..='z' { at } else { (0, 0) }
    if letter is not 'V' | 'v' { at.0 = @small() }
    if letter is not 'H' | 'h' { at.1 = @small() }
    match letter {
      'H' | 'h' => @add_numbers([at.0 - base.0])
      'V' | 'v' => @add_numbers([at.1 - base.1])
      else => @add_numbers([at.0 - base.0, at.1 - base.1])
    }

    run.push(at)
  }

  runs
}

// Writes a shape's attributes, and returns its runs of places.
fn Twins.add_geometry(edit self, name: Str) -> List<List<Place>> {
  [a, b, c, d, e, f] = List.filled_by(6, _ => @small()) else panic("there are six")
  if name == "line" {
    @svg.add("x1='{a}' y1='{b}'\nx2='{c}' y2='{d}'")
    return [[(a, b), (c, d)]]
  }

  if name == "rect" {
    @svg.add("x='{a}' y='{b}' width='{c + 3}' height='{d + 3}'")
    return [[(a, b), (a + c + 3, b), (a + c + 3, b + d + 3), (a, b + d + 3), (a, b)]]
  }

  @svg.add(if name == "path" { "d='" } else { "points='" })
  var runs: List<List<Place>> = [[(a, b), (c, d), (e, f)]]
  if name == "path" { runs = @add_path_data() } else { @add_numbers([a, b, c, d, e, f]) }
  @svg.add("'")
  if name == "polygon" { [closed(runs[0])] } else { runs }
}

fn Twins.add_element(edit self, outer: [Move], depth: Int) {
  @svg.add(["", "", "\n", "<defs><rect/></defs>", "<line display='none'/>"][@rng.below(5)])
  var own = List<Move>()
  for _ in 0..@rng.below(3) { own.push(@any_move()) }

  name = ["line", "rect", "polyline", "polygon", "path", "path", "g"][@rng.below(6 + min(depth, 1))]
  tag_line = @svg.count("\n") + 1
  @svg.add("<{name} transform='{own.map(move => move.text()).join(" ")}' ")
  moves = outer + own
  if name == "g" {
    @svg.add(">")
    for _ in 0..@rng.below(4) { @add_element(moves, depth - 1) }
    @svg.add("</g>")
    return
  }

  var runs = @add_geometry(name)
  @svg.add("/>")
  for edit run in runs {
    for move in reverse moves { run = run.map(place => move.apply(place)) }
    for at in 1..run.size {
      @text.add("{run[at - 1].0} {run[at - 1].1} {run[at].0} {run[at].1}\n")
      @tag_lines.push(tag_line)
    }
  }
}

fn Twins.new(seed: u64) -> Twins {
  var twins = Twins { rng: random.new(seed) }
  for _ in 0..1 + twins.rng.below(6) { twins.add_element([], depth: 3) }
  twins.svg.add("</svg>")
  Log.line("{twins.svg}")  // This is only shown if the test fails.
  twins
}

fn Twins.lines_in_svg(self, lines: [Int]) -> List<Int> {
  Set.of(lines.map(line => @tag_lines[line - 1])).keys()
}

test "an SVG gets the report that its segments get as text, with its own lines" (seed: u64) {
  twins = Twins(seed)
  var expected = Printed.of(Sketch { drawing: twins.text, gap: "1" })
  for edit each in expected.dropped { each.line = twins.tag_lines[each.line - 1] }
  for edit each in expected.doubled { each.lines = twins.lines_in_svg(each.lines) }
  for edit each in expected.problems { each.lines = twins.lines_in_svg(each.lines) }

  document = input.read_document(twins.svg)
  expect document.segments == input.read_segments(twins.text)
  outcome = preflight.run(document.segments, exact.one)
  expect Printed.read(report.text(outcome, document.format)) == expected
}

test "a circle is refused wherever it's put, unless that's in defs" (seed: u64) {
  svg = Twins(seed).svg
  for at in 1..svg.size {
    if svg[at] != '<' { continue }
    planted = "{svg[..at]}<circle r='1'/>{svg[at..]}"
    if svg[..at].count("<defs>") > svg[..at].count("</defs>") {
      expect input.read_document(planted) == input.read_document(svg)
    } else {
      expect input.read_document(planted) fails Refusal { reason: "can't read <circle>", .. }
    }
  }
}

test "an SVG that's cut short anywhere is refused" {
  svg = Twins(u64(each(0..4))).svg
  for size in 1..svg.size { expect input.read_document(svg[..size]) fails Refusal { .. } }
}

test "the SVG that's written reads back as the cuts, in order and in place" (seed: u64) {
  document = input.read_document(Twins(seed).svg)
  outcome = preflight.run(document.segments, exact.one)
  read_back = input.read_document(writer.text(outcome, document.format))
  rounding = Rational.from_decimal("0.00000000071") else panic("it's a decimal")
  var moves = 0
  for index, cut in outcome.cuts {
    route = outcome.cleaned.route(cut)
    for at in 1..route.size {
      move = read_back.segments[moves]
      expect are_within(move.from, route[at - 1], rounding)
      expect are_within(move.to, route[at], rounding)
      expect read_back.format.line_in_file(move.source) == index + 2
      moves += 1
    }
  }

  expect read_back.segments.size == moves
}
