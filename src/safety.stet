// What makes a cutting order safe. Each order is checked against this before it's printed.
// Throughout, `sequence` is the edges in the order that they're cut, and `sides` is by edge.
import ./drawing { Cut, Edge, Sides, outside }

// For each face that's inside an outline, the position of the nearest one in the cutting order.
pub type Around = Map<Size, Size>

pub spec fn is_safe(cuts: [Cut], edges: [Edge], sides: [Sides], around: Around) -> Bool {
  sequence = cuts.flat_map(cut => cut.edges)
  sides.size == edges.size
    and has_each_edge_once(sequence, edges.size)
    and (every at in 0..sequence.size { is_held(sequence, sides, at) })
    and precedes_outlines(cuts)
    and (every cut in cuts { is_unbroken(cut, edges) })
    and not around.has(outside)
    and every index, cut in cuts { fits_faces(cut, index, edges, sides, around) }
}

// Each edge begins where the laser is, and the cut is closed just if it ends where it began.
pub spec fn is_unbroken(cut: Cut, edges: [Edge]) -> Bool {
  cut.edges.size > 0
    and (every step, edge in cut.edges {
      edge < edges.size and edges[edge].touches(cut.stop(edges, step))
    })
    and cut.is_closed == (cut.stop(edges, cut.edges.size) == cut.start)
}

// Crossing an outline from its right to its left leads into it, from the one that it's inside, and
// crossing a path changes nothing. Any face can be reached from the outside by such crossings, so
// only the true `around` and `inside` fit, and an outline has to go counterclockwise.
spec fn fits_faces(cut: Cut, index: Int, edges: [Edge], sides: [Sides], around: Around) -> Bool {
  every step, edge in cut.edges {
    edge < edges.size
      and edge < sides.size
      and fits_sides(cut, index, sides[edge], cut.stop(edges, step) == edges[edge].from, around)
  }
}

spec fn fits_sides(cut: Cut, index: Int, sides: Sides, is_forward: Bool, around: Around) -> Bool {
  on_left = around.get(if is_forward { sides.left } else { sides.right })
  on_right = around.get(if is_forward { sides.right } else { sides.left })
  is_inner = on_left is some(outline) and outline == index
  on_right == cut.inside and if cut.is_closed { is_inner } else { on_left == cut.inside }
}

pub spec fn has_each_edge_once(sequence: [Size], edge_count: Int) -> Bool {
  (every edge in sequence { edge < edge_count })
    and every edge in 0..edge_count { sequence.count(each => each == edge) == 1 }
}

// A figure that's inside another has a greater nesting, so all of it is cut first. Only the usual
// order has to do this, since it cuts the holes of all the parts before any part's outline.
pub spec fn goes_outward(cuts: [Cut], sides: [Sides]) -> Bool {
  sequence = cuts.flat_map(cut => cut.edges)
  (every edge in sequence { edge < sides.size }) and every at in 1..sequence.size {
    sides[sequence[at - 1]].nesting >= sides[sequence[at]].nesting
  }
}

// This also covers a hole that touches its outline, and so is part of the same figure.
spec fn precedes_outlines(cuts: [Cut]) -> Bool {
  every index, cut in cuts {
    if cut.inside is some(outline) { index < outline < cuts.size }
  }
}

// The edge that's cut at this step is beside the outside, or shares a face with an edge that's
// still uncut. That edge is held in its turn, so uncut edges lead all the way to the outside.
spec fn is_held(sequence: [Size], sides: [Sides], at: Int) -> Bool {
  is_anchored(sides[sequence[at]].left, sequence, sides, at + 1)
    or is_anchored(sides[sequence[at]].right, sequence, sides, at + 1)
}

spec fn is_anchored(face: Int, sequence: [Size], sides: [Sides], uncut_from: Int) -> Bool {
  face == outside or any later in uncut_from..sequence.size {
    sides[sequence[later]].left == face or sides[sequence[later]].right == face
  }
}

fn check_each_edge_once(sequence: [Size], edge_count: Size) -> Bool {
  claim result == has_each_edge_once(sequence, edge_count)

  var times_cut = List.filled(edge_count, 0)
  for at, edge in sequence {
    invariant every other in 0..edge_count {
      times_cut[other] == sequence[..at].count(each => each == other)
    }

    if edge >= edge_count { return false }
    times_cut[edge] += 1
  }

  times_cut.all(times => times == 1)
}

pub fn check_outward(cuts: [Cut], sides: [Sides]) -> Bool {
  claim result == goes_outward(cuts, sides)

  sequence = cuts.flat_map(cut => cut.edges)
  (sequence.all(edge => edge < sides.size)) and every at in 1..sequence.size {
    sides[sequence[at - 1]].nesting >= sides[sequence[at]].nesting
  }
}

// Undoes the cuts from the last to the first, and sees that each one adds to the sheet.
fn check_held(sequence: [Size], sides: [Sides]) -> Bool {
  proved require every edge in sequence { edge < sides.size }
  claim result == every at in 0..sequence.size { is_held(sequence, sides, at) }

  var anchored = Set<Int>()
  anchored.add(outside)
  for at, edge in reverse sequence {
    invariant every face: Int { anchored.has(face) == is_anchored(face, sequence, sides, at) }
    invariant every later in at..sequence.size { is_held(sequence, sides, later) }

    if not anchored.has(sides[edge].left) and not anchored.has(sides[edge].right) { return false }
    anchored.add(sides[edge].left)
    anchored.add(sides[edge].right)
  }

  true
}

fn check_sides(cut: Cut, index: Size, sides: Sides, is_forward: Bool, around: Around) -> Bool {
  claim result == fits_sides(cut, index, sides, is_forward, around)

  (left, right) = if is_forward { (sides.left, sides.right) } else { (sides.right, sides.left) }
  inner = if cut.is_closed { some(index) } else { cut.inside }
  around.get(left) == inner and around.get(right) == cut.inside
}

fn check_route(cut: Cut, index: Size, edges: [Edge], sides: [Sides], around: Around) -> Bool {
  proved require sides.size == edges.size
  claim result == (is_unbroken(cut, edges) and fits_faces(cut, index, edges, sides, around))

  var at = cut.start
  for step, edge in cut.edges {
    invariant at == cut.stop(edges, step)
    invariant every done in 0..step {
      other = cut.edges[done]
      stop = cut.stop(edges, done)
      other < edges.size
        and edges[other].touches(stop)
        and fits_sides(cut, index, sides[other], stop == edges[other].from, around)
    }

    if edge >= edges.size or (at != edges[edge].from and at != edges[edge].to) { return false }
    if not check_sides(cut, index, sides[edge], at == edges[edge].from, around) { return false }
    at = edges[edge].far_end(at)
  }

  not cut.edges.is_empty() and cut.is_closed == (at == cut.start)
}

pub fn check(cuts: [Cut], edges: [Edge], sides: [Sides], around: Around) -> Bool {
  claim result == is_safe(cuts, edges, sides, around)

  if sides.size != edges.size or around.has(outside) { return false }
  for index, cut in cuts {
    if cut.inside is some(outline) and not (index < outline < cuts.size) { return false }
    if not check_route(cut, index, edges, sides, around) { return false }
  }

  sequence = cuts.flat_map(cut => cut.edges)
  check_each_edge_once(sequence, edges.size) and check_held(sequence, sides)
}
