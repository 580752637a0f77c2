// What makes a cutting order safe. Each order is checked against this before it's printed.
// Throughout, `sequence` is the edges in the order that they're cut, and `sides` is by edge.
import ./drawing { Cut, Sides, outside }

pub spec fn is_safe(cuts: [Cut], sides: [Sides]) -> Bool {
  sequence = cuts.flat_map(cut => cut.edges)
  has_each_edge_once(sequence, sides.size)
    and goes_outward(sequence, sides)
    and (every at in 0..sequence.size { is_held(sequence, sides, at) })
    and precedes_outlines(cuts)
}

spec fn has_each_edge_once(sequence: [Size], edge_count: Int) -> Bool {
  (every edge in sequence { edge < edge_count })
    and every edge in 0..edge_count { sequence.count(each => each == edge) == 1 }
}

// A figure that's inside another has a greater nesting, so all of it is cut first.
spec fn goes_outward(sequence: [Size], sides: [Sides]) -> Bool {
  every at in 1..sequence.size {
    sides[sequence[at - 1]].nesting >= sides[sequence[at]].nesting
  }
}

// This also covers a hole that touches its outline, and so is part of the same figure.
spec fn precedes_outlines(cuts: [Cut]) -> Bool {
  every index, cut in cuts {
    if cut.inside is some(outline) { index < outline < cuts.size }
  }
}

// The edge that's cut at this step is beside the outside, or shares a face with an edge that's
// still uncut. That edge is held in its turn, so uncut edges lead all the way to the outside.
spec fn is_held(sequence: [Size], sides: [Sides], at: Int) -> Bool {
  is_anchored(sides[sequence[at]].left, sequence, sides, at + 1)
    or is_anchored(sides[sequence[at]].right, sequence, sides, at + 1)
}

spec fn is_anchored(face: Int, sequence: [Size], sides: [Sides], uncut_from: Int) -> Bool {
  face == outside or any later in uncut_from..sequence.size {
    sides[sequence[later]].left == face or sides[sequence[later]].right == face
  }
}

fn check_each_edge_once(sequence: [Size], edge_count: Size) -> Bool {
  claim result == has_each_edge_once(sequence, edge_count)

  var times_cut = List.filled(edge_count, 0)
  for at, edge in sequence {
    invariant every other in 0..edge_count {
      times_cut[other] == sequence[..at].count(each => each == other)
    }

    if edge >= edge_count { return false }
    times_cut[edge] += 1
  }

  times_cut.all(times => times == 1)
}

fn check_outward(sequence: [Size], sides: [Sides]) -> Bool {
  proved require every edge in sequence { edge < sides.size }
  claim result == goes_outward(sequence, sides)

  every at in 1..sequence.size {
    sides[sequence[at - 1]].nesting >= sides[sequence[at]].nesting
  }
}

// Undoes the cuts from the last to the first, and sees that each one adds to the sheet.
fn check_held(sequence: [Size], sides: [Sides]) -> Bool {
  proved require every edge in sequence { edge < sides.size }
  claim result == every at in 0..sequence.size { is_held(sequence, sides, at) }

  var anchored = Set<Int>()
  anchored.add(outside)
  for at, edge in reverse sequence {
    invariant every face: Int { anchored.has(face) == is_anchored(face, sequence, sides, at) }
    invariant every later in at..sequence.size { is_held(sequence, sides, later) }

    if not anchored.has(sides[edge].left) and not anchored.has(sides[edge].right) { return false }
    anchored.add(sides[edge].left)
    anchored.add(sides[edge].right)
  }

  true
}

pub fn check(cuts: [Cut], sides: [Sides]) -> Bool {
  claim result == is_safe(cuts, sides)

  for index, cut in cuts {
    if cut.inside is some(outline) and not (index < outline < cuts.size) { return false }
  }

  sequence = cuts.flat_map(cut => cut.edges)
  check_each_edge_once(sequence, sides.size)
    and check_outward(sequence, sides)
    and check_held(sequence, sides)
}
