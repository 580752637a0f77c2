// Runs the whole job on a sketch, and reads back what it prints. Any other text is a panic.
import ./job { Job }
import ./model { Line, Spot }
import ./order { Ordering }
import ./sketches { Sketch }

// `inside` is a position in the list of cuts, counted from 0.
pub data Cut { is_outline: Bool, inside: Int?, moves: List<Line> }

pub fn Cut.first_point(self) -> Spot { @moves[0].from }
pub fn Cut.last_point(self) -> Spot { @moves[@moves.size - 1].to }

// The cut's moves, and then a straight line back to its start.
pub fn Cut.bridged(self) -> List<Line> {
  @moves + [Line { from: @last_point(), to: @first_point() }]
}

pub data Doubled { stretch: Line, lines: List<Int> }
pub data Joined { first: Spot, second: Spot, meeting: Spot }
pub data Dropped { at: Spot, line: Int }

pub type Kind =
  | no_partner
  | several_partners(Spot, Spot)
  | partner_has_others(Spot)
  | cannot_join(Spot)
  | branch
  | crossing

pub data Problem { kind: Kind, at: Spot, lines: List<Int> }

pub data Printed {
  cuts: List<Cut> = [],
  dropped: List<Dropped> = [],
  doubled: List<Doubled> = [],
  joined: List<Joined> = [],
  problems: List<Problem> = [],
}

// The laser's moves, in order.
pub fn Printed.moves(self) -> List<Line> { @cuts.flat_map(cut => cut.moves) }

// Returns the texts that stand in place of each _ in the pattern, or none if it doesn't match.
fn blanks(text: Str, pattern: Str) -> List<Text>? {
  pieces = pattern.split('_').list()
  var rest = try text.strip_prefix(pieces[0]), found = List<Text>()
  for piece in pieces[1..] {
    (blank, after) = if piece.is_empty() { (rest, some("")) } else { rest.cut_text(piece) }
    found.push(blank)
    rest = try after
  }

  if rest.is_empty() { found } else { none }
}

fn read_count(text: Str) -> Int { text.to_int() else panic("{text} isn't a number") }

fn read_lines(text: Str) -> List<Int> {
  [numbers] = blanks(text, if text.has(',') { "lines _" } else { "line _" })
    else panic("{text} isn't a list of lines")
  numbers.split_text(", ").map(number => read_count(number))
}

fn read_cut(heading: Str, points: Str) -> Cut {
  (kind, inside) = heading.cut_text(" inside cut ")
  expect kind == "outline" or kind == "path"
  route = points.split(' ').map(point => Spot.read(point))
  Cut {
    is_outline: kind == "outline",
    inside: inside.map(number => read_count(number) - 1),
    moves: List.filled_by(route.size - 1, at => Line { from: route[at], to: route[at + 1] }),
  }
}

fn read_reason(text: Str) -> Kind {
  if text == "no other loose end is within the gap" {
    :no_partner
  } else if blanks(text, "it has several possible partners, such as _ and _") is some([a, b]) {
    :several_partners(Spot.read(a), Spot.read(b))
  } else if blanks(text, "its partner at _ has others") is some([partner]) {
    :partner_has_others(Spot.read(partner))
  } else if blanks(text, "it can't be joined safely to _") is some([partner]) {
    :cannot_join(Spot.read(partner))
  } else {
    panic("{text} isn't a reason")
  }
}

fn read_problem(take kind: Kind, place: Str, lines: Str) -> Problem {
  (exact, rounded) = place.cut_text(", about ")
  expect exact.has('/') == (rounded is not none)
  if rounded is some(near) {
    expect Spot.read(near).is_within(model.Number.read("0.000071"), Spot.read(exact))
  }

  Problem { kind, at: Spot.read(exact), lines: read_lines(lines) }
}

fn Printed.read_line(edit self, text: Str) {
  if blanks(text, "cut {@cuts.size + 1}: _: _") is some([heading, points]) {
    @cuts.push(read_cut(heading, points))
  } else if blanks(text, "fixed: dropped line _, which has no length, at _") is some([line, at]) {
    @dropped.push(Dropped { at: Spot.read(at), line: read_count(line) })
  } else if blanks(text, "fixed: merged a doubled line from _ to _ (_)") is some([a, b, lines]) {
    stretch = Line { from: Spot.read(a), to: Spot.read(b) }
    @doubled.push(Doubled { stretch, lines: read_lines(lines) })
  } else if blanks(text, "fixed: joined loose ends _ and _ at _") is some([a, b, at]) {
    @joined.push(Joined { first: Spot.read(a), second: Spot.read(b), meeting: Spot.read(at) })
  } else if blanks(text, "problem: loose end at _ (_): _") is some([place, lines, reason]) {
    @problems.push(read_problem(read_reason(reason), place, lines))
  } else if blanks(text, "problem: branch at _ (_)") is some([place, lines]) {
    @problems.push(read_problem(:branch, place, lines))
  } else if blanks(text, "problem: crossing at _ (_)") is some([place, lines]) {
    @problems.push(read_problem(:crossing, place, lines))
  } else {
    panic("{text} isn't a line of a report")
  }
}

pub fn Printed.read(text: Str) -> Printed {
  var printed = Printed {}
  for line in text.lines() { printed.read_line(line) }
  printed
}

pub fn Printed.of(sketch: Sketch, ordering: Ordering = :usual) -> Printed {
  Printed.read(Job(sketch.drawing, sketch.gap, ordering).report())
}
