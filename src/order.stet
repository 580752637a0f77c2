// Chains edges into cuts, and orders them from the inside out.
//
// A face's depth is the fewest edges that lie between it and the outside. An edge's depth is that
// of its shallower side, which is held in the sheet by edges that are shallower still. So if deeper
// edges are cut first, nothing comes loose while it has an edge left to cut.
import ./drawing { Cut, Drawing, Faces, Sides, outside }
import ./measures { BoxSize }
import ./nearest
import ./safety { Around }

pub type Ordering = usual | nearest

// `entry` is the edge that's crossed last on the way in, so it's on the outline around the face.
data Level { depth: Size, entry: Size? }

fn find_levels(faces: Faces) -> List<Level> {
  var edges_by_face = List.filled(faces.count, List<Size>())
  for edge, sides in faces.sides {
    edges_by_face[sides.left].push(edge)
    edges_by_face[sides.right].push(edge)
  }

  var levels = List<Level?>.filled(faces.count, none), waiting = Deque<(Size, Size)>()
  levels[outside] = Level { depth: 0, entry: none }
  waiting.push_back((outside, 0))
  while waiting.pop_front() is some((face, depth)) {
    for edge in edges_by_face[face] {
      sides = faces.sides[edge]
      beyond = if sides.left == face { sides.right } else { sides.left }
      if levels[beyond] is none {
        levels[beyond] = Level { depth: depth + 1, entry: edge }
        waiting.push_back((beyond, depth + 1))
      }
    }
  }

  levels.map(level => level else panic("every face can be reached from the outside"))
}

fn shallower_side(sides: Sides, levels: [Level]) -> Size {
  if levels[sides.left].depth <= levels[sides.right].depth { sides.left } else { sides.right }
}

fn edge_depth(sides: Sides, levels: [Level]) -> Size { levels[shallower_side(sides, levels)].depth }

fn is_on_outline(sides: Sides, levels: [Level]) -> Bool {
  levels[sides.left].depth != levels[sides.right].depth
}

// The edges between one depth and the next make loops. Each is cut counterclockwise.
fn trace_outlines(drawing: Drawing, faces: Faces, levels: [Level]) -> List<Cut> {
  var leaving = Map<(Size, Size), List<Size>>()  // By point and depth.
  for index, sides in faces.sides {
    if not is_on_outline(sides, levels) { continue }
    edge = drawing.edges[index]
    is_deeper_on_left = levels[sides.left].depth > levels[sides.right].depth
    start = if is_deeper_on_left { edge.from } else { edge.to }
    leaving.get_or_insert((start, edge_depth(sides, levels)), []).push(index)
  }

  var outlines = List<Cut>()
  for (start, depth) in leaving.keys() {
    // Two loops may touch at a point, so one is split off whenever the trail comes back to itself.
    // No two share more than a point, so the trail never returns to one that was split off.
    var at = start, trail = List<Size>(), position_in_trail = Map<Size, Size>()
    while leaving[(at, depth)].pop() is some(edge) {
      position_in_trail[at] = trail.size
      trail.push(edge)
      at = drawing.edges[edge].far_end(at)
      if position_in_trail.get(at) is some(position) {
        outlines.push(Cut { is_closed: true, start: at, edges: trail.split_off(position) })
      }
    }
  }

  outlines
}

// The other edges make open paths, which stop at loose ends, branches and crossings.
fn trace_paths(drawing: Drawing, faces: Faces, levels: [Level]) -> List<Cut> {
  edges_by_point = drawing.edges_by_point()
  var is_traced = faces.sides.map(sides => is_on_outline(sides, levels)), paths = List<Cut>()
  for start, first_edges in edges_by_point {
    if first_edges.size == 2 { continue }
    for first in first_edges {
      if is_traced[first] { continue }
      var edges = List<Size>(), edge = first, at = start
      loop {
        is_traced[edge] = true
        edges.push(edge)
        at = drawing.edges[edge].far_end(at)
        [one, other] = edges_by_point[at] else break
        edge = if one == edge { other } else { one }
      }

      paths.push(Cut { is_closed: false, start, edges })
    }
  }

  paths
}

fn in_input_order(cuts: [Cut]) -> List<Cut> {
  cuts.sorted_by(cut => cut.edges.min() else panic("a cut has an edge"))
}

// Paths of one size stay in their order.
fn smallest_first(paths: [Cut], drawing: Drawing) -> List<Cut> {
  var sized = paths.map(path => (BoxSize.around(drawing.route(path)), path))
  sized.sort_with((a, b) => a.0.is_less_than(b.0))
  sized.map(((_, path)) => path)
}

// The cuts have to be in their final order.
fn find_outlines_around(cuts: [Cut], levels: [Level]) -> Around {
  var cut_by_edge = Map<Size, Size>(), around = Map<Size, Size>()
  for index, cut in cuts {
    for edge in cut.edges { cut_by_edge[edge] = index }
  }

  for face, level in levels {
    if level.entry is some(entry) { around[face] = cut_by_edge[entry] }
  }

  around
}

pub fn order_cuts(drawing: Drawing, faces: Faces) -> List<Cut> {
  require faces.sides.size == drawing.edges.size
  claim any around: Around { safety.is_safe(result, drawing.edges, faces.sides, around) }
  claim safety.goes_outward(result, faces.sides)

  levels = find_levels(faces)
  outlines = in_input_order(trace_outlines(drawing, faces, levels))
  paths = in_input_order(trace_paths(drawing, faces, levels))

  // A path may be a plate with a gap that's still to be mended, so at its level it follows the
  // outlines and the smaller paths, which may be its holes.
  var cuts = outlines + smallest_first(paths, drawing)

  // Nesting comes before depth, so that a figure isn't begun until all that it encloses is done.
  cuts.sort_by(cut => {
    sides = faces.sides[cut.edges[0]]
    (-sides.nesting, -edge_depth(sides, levels))
  })

  around = find_outlines_around(cuts, levels)
  for edit cut in cuts {
    cut.inside = around.get(shallower_side(faces.sides[cut.edges[0]], levels))
  }

  if not safety.check(cuts, drawing.edges, faces.sides, around) {
    panic("the cutting order isn't safe")
  }

  if not safety.check_outward(cuts, faces.sides) { panic("the cutting order doesn't go outward") }
  cuts
}

// Each cut has a position of its own in `reordered`, which has nothing else. It's unchanged there,
// except that it names its outline by that one's new position.
pub spec fn has_same_cuts(cuts: [Cut], reordered: [Cut]) -> Bool {
  any positions: [Size] { is_reordered_by(positions, cuts, reordered) }
}

spec fn is_reordered_by(positions: [Size], cuts: [Cut], reordered: [Cut]) -> Bool {
  positions.size == cuts.size
    and reordered.size == cuts.size
    and (every index, position in positions {
      position < reordered.size and not positions[..index].has(position)
    })
    and every index, cut in cuts {
      moved = reordered[positions[index]]
      moved == Cut { ..cut, inside: moved.inside }
        and moved.inside == if cut.inside is some(outline) { positions.get(outline) } else { none }
    }
}

// `tour` has the cuts' old positions, in their new order.
fn reorder(cuts: [Cut], tour: [Size]) -> List<Cut> {
  claim has_same_cuts(cuts, result)

  var positions = List<Size>.filled(cuts.size, 0)
  for position, index in tour { positions[index] = position }
  if tour.size != cuts.size or any index in 0..cuts.size { tour[positions[index]] != index } {
    panic("a cut was lost or repeated")
  }

  reordered = tour.map(index => Cut {
    ..cuts[index],
    inside: cuts[index].inside.map(outline => positions[outline]),
  })

  prove is_reordered_by(positions, cuts, reordered)
  reordered
}

// Takes the cuts in the usual order.
pub fn nearest_first(cuts: [Cut], drawing: Drawing, faces: Faces) -> List<Cut> {
  claim has_same_cuts(cuts, result)
  claim any around: Around { safety.is_safe(result, drawing.edges, faces.sides, around) }

  reordered = reorder(cuts, nearest.tour(cuts, drawing, faces))
  around = find_outlines_around(reordered, find_levels(faces))
  if not safety.check(reordered, drawing.edges, faces.sides, around) {
    panic("the order for --nearest isn't safe")
  }

  reordered
}
