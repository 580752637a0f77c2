import random
import ./job { edges_of }
import ./model { Line, Spot, encloses, figures }
import ./sketches

fn nestings(text: Str) -> List<Size> {
  Geometry.find_faces(edges_of(text)).sides.map(sides => sides.nesting)
}

test "an edge's nesting is the number of other figures around it" (seed: u64) {
  var rng = random.new(seed)
  split = edges_of(sketches.on_grid(edit rng).drawing)
  spots = split.points.map(point => Spot.read(point.exact_text()))
  lines = split.edges.map(edge => Line { from: spots[edge.from], to: spots[edge.to] })
  faces = Geometry.find_faces(split)
  groups = figures(lines)
  for index, line in lines {
    expect faces.sides[index].nesting
      == groups.count(figure => not figure.has(line) and encloses(figure, line.middle()))
  }

  // This is Euler's formula.
  expect faces.count == 1 + groups.size + split.edges.size - split.points.size
}

test "a line that's level with a corner is on the right side of it" {
  diamond = "0 5 5 0; 5 0 10 5; 10 5 5 10; 5 10 0 5"
  expect nestings("{diamond}; 4 5 6 5").last() == 1
  expect nestings("{diamond}; {each("11 5 12 5", "6 0 7 0", "6 10 7 10")}").last() == 0
}

test "a line that's level with a corner is outside, though the farther side leans over it" {
  expect nestings("0 0 1 1; 1 1 10 100; 10 100 0 0; 5 0 6 0").last() == 0
}

test "a line in the notch of an outline isn't inside it" {
  expect nestings("0 0 9 0; 9 0 9 9; 9 9 5 1; 5 1 0 9; 0 9 0 0; 4 7 6 7").last() == 0
}

test "a line that's a hair inside an outline is inside it" {
  triangle = "1 0 1 9; 1 9 9 0; 9 0 1 0"
  expect nestings("{triangle}; 1.00000000000000000001 1 2 1").last() == 1
  expect nestings("{triangle}; 0.99999999999999999999 1 0.99999999999999999999 2").last() == 0
}
