// These tests have Go give a wrong answer, which has to stop the job before it has any cuts.
import graph
import random
import sim
import tasks
import ./drawing { Drawing, Edge, Faces, Sides, outside }
import ./exact { Point }
import ./geometry { Geometry, Place, Trimmed }
import ./job { Job, edges_of, segments_of, trimmed_segments_of }
import ./segment { Segment }
import ./sketches

fn stops(drawing: Str, gap: Str) -> Bool {
  sim.allow_panics(1)
  prepared = Job(drawing, gap)
  _ = tasks.isolated(() => prepared.run().cuts.size) catch _ { return true }
  false
}

test "the job stops if Go leaves a stretch doubled, or loses one" {
  drawing = "0 0 2 0; 1 0 3 0"
  expect not stops(drawing, gap: "0")
  trimmed = segments_of(each(drawing, "0 0 2 0"))
  Geometry.trim_overlaps.answer_next(Trimmed { segments: trimmed, overlaps: [] })
  expect stops(drawing, gap: "0")
}

test "the job stops if Go misses one of a loose end's partners" {
  drawing = "0 0 9 -9; 1 0 9 -5; 2 0 9 9"
  expect not stops(drawing, gap: "1")
  Geometry.partners.answer_next([[1], [0], [], [], [], []])
  expect stops(drawing, gap: "1")
}

test "the job stops if Go would move a point that isn't beyond a corner" {
  drawing = "0 0 3 0; 3 0 5 0; 5 0 7 0; 4 1 4 20; 6 0 6 -20"
  points = edges_of(drawing).points  // These are at x = 0, 3, 4, 4, 5, 6, 6 and 7.
  moved = each(0..8)
  corner = Point { x: points[2].x, y: points[0].y }
  Geometry.meeting_places.answer_next([[Place { at: corner, beyond: [moved] }]])
  expect stops(drawing, gap: "4") == (moved != 4)
}

// Each segment is one edge, whatever it meets on the way.
fn left_whole(trimmed: [Segment]) -> Drawing {
  var points = Set.of(trimmed.flat_map(segment => [segment.from, segment.to])).keys()
  points.sort_with((a, b) => a.compare(b) < 0)
  edges = trimmed.map(segment => Edge {
    from: points.find(segment.from) else panic("each end is a point"),
    to: points.find(segment.to) else panic("each end is a point"),
    source: segment.source,
  })

  Drawing { points, edges }
}

test "the job stops if Go misses a point where lines meet" {
  var rng = random.new(each(0..100))
  sketch = sketches.on_grid(edit rng)
  trimmed = trimmed_segments_of(sketch.drawing)
  needs_splitting = Geometry.split(trimmed).edges.size > trimmed.size
  Geometry.split.answer_next(left_whole(trimmed))
  expect stops(sketch.drawing, gap: "0") == needs_splitting
}

test "the job stops if Go says that a hole is outside its plate" {
  drawing = "0 0 9 0; 9 0 9 9; 9 9 0 9; 0 9 0 0; 3 3 6 3; 6 3 6 6; 6 6 3 6; 3 6 3 3"
  expect not stops(drawing, gap: "0")

  var faces = Geometry.find_faces(edges_of(drawing))
  plate = faces.sides[0].left
  for edit sides in faces.sides[4..] {
    if sides.left == plate { sides.left = outside }
    if sides.right == plate { sides.right = outside }
    sides.nesting = 0
  }

  Geometry.find_faces.answer_next(faces)
  expect stops(drawing, gap: "0")
}

// Each slip changes a face's place or number in the sides of some edges, or their nesting.
type Slip = move_figure | move_edge | merge_faces | split_face | mirror | nest_deeper | nest_less

fn slipped(take faces: Faces, drawing: Drawing, slip: Slip, edit rng: random.Rng) -> Faces {
  var figures = graph.UnionFind.new()
  for edge in drawing.edges { _ = figures.union(edge.from, edge.to) }

  picked = rng.below(drawing.edges.size)
  face = if rng.below(2) == 0 { faces.sides[picked].left } else { faces.sides[picked].right }
  other = if slip is :split_face { faces.count } else { rng.below(faces.count) }
  if slip is :split_face { faces.count += 1 }
  for index, edit sides in faces.sides {
    is_in_figure =
      figures.find(drawing.edges[index].from) == figures.find(drawing.edges[picked].from)
    match slip {
      :merge_faces => sides.replace(face, other)
      :move_figure | :split_face if is_in_figure => sides.replace(face, other)
      :move_edge if index == picked => sides.replace(face, other)
      :mirror if is_in_figure => swap(edit sides.left, edit sides.right)
      :nest_deeper if is_in_figure => sides.nesting += 1
      :nest_less if is_in_figure => sides.nesting = max(sides.nesting - 1, 0)
      else => {}
    }
  }

  // The last face takes the number that a merge left unused.
  if slip is :merge_faces and face != other and face != outside {
    faces.count -= 1
    for edit sides in faces.sides { sides.replace(faces.count, face) }
  }

  faces
}

fn Sides.replace(edit self, face: Size, other: Size) {
  if @left == face { @left = other }
  if @right == face { @right = other }
}

test "the job stops if Go is wrong in any way about what's around an edge" {
  var rng = random.new(each(0..150))
  sketch = sketches.on_grid(edit rng)
  drawing = edges_of(sketch.drawing)
  if drawing.edges.is_empty() { return }

  right = Geometry.find_faces(drawing)
  answer = slipped(right, drawing, each(Slip.all), edit rng)
  Geometry.find_faces.answer_next(answer)
  expect stops(sketch.drawing, gap: "0") == (answer != right)
}
