// What the laser does when it follows the cuts.
import ./coverage { cover_the_same, has_no_stretch_twice, lies_on }
import ./drawing { Cut, Drawing }
import ./exact { Point }
import ./safety { has_each_edge_once, is_unbroken }
import ./segment { Segment, no_source }

// The straight moves between the points that are printed for each cut.
pub spec fn moves(drawing: Drawing, cuts: [Cut]) -> [Segment] {
  cuts.flat_map(cut => moves_along(drawing.stops(cut)))
}

spec fn moves_along(route: [Point]) -> [Segment] {
  claim result.size == max(route.size - 1, 0)
  claim every at, move in result { move.from == route[at] and move.to == route[at + 1] }

  if route.size < 2 { return [] }
  last = route.size - 1
  moves_along(route[..last])
    + [Segment { from: route[last - 1], to: route[last], source: no_source }]
}

spec fn times_covered(from: Point, to: Point, segments: [Segment]) -> Int {
  segments.count(segment => lies_on(from, segment) and lies_on(to, segment))
}

spec fn edge_covers(from: Point, to: Point, edges: [Segment], edge: Int) -> Bool {
  edges.get(edge) is some(segment) and lies_on(from, segment) and lies_on(to, segment)
}

proof fn cut_follows_its_edges(drawing: Drawing, cut: Cut, steps: Int, from: Point, to: Point) {
  require is_unbroken(cut, drawing.edges), 0 <= steps <= cut.edges.size
  claim times_covered(from, to, moves_along(drawing.stops(cut))[..steps])
    == cut.edges[..steps].count(edge => edge_covers(from, to, drawing.as_segments(), edge))

  if steps > 0 {
    cut_follows_its_edges(drawing, cut, steps - 1, from, to)
    move = moves_along(drawing.stops(cut))[steps - 1]
    edge = drawing.as_segments()[cut.edges[steps - 1]]
    prove (move.from == edge.from and move.to == edge.to)
      or (move.from == edge.to and move.to == edge.from)
    prove lies_on(from, move) == lies_on(from, edge) and lies_on(to, move) == lies_on(to, edge)
  }
}

proof fn cuts_follow_their_edges(drawing: Drawing, cuts: [Cut], from: Point, to: Point) {
  require every cut in cuts { is_unbroken(cut, drawing.edges) }
  claim times_covered(from, to, moves(drawing, cuts)) == cuts
    .flat_map(cut => cut.edges)
    .count(edge => edge_covers(from, to, drawing.as_segments(), edge))

  if cuts.last() is some(last) {
    cuts_follow_their_edges(drawing, cuts[..cuts.size - 1], from, to)
    cut_follows_its_edges(drawing, last, last.edges.size, from, to)
  }
}

proof fn count_splits_off_edge(
  sequence: [Size],
  edges: [Segment],
  last: Int,
  from: Point,
  to: Point,
) {
  claim sequence.count(edge => edge <= last and edge_covers(from, to, edges, edge))
    == sequence.count(edge => edge < last and edge_covers(from, to, edges, edge))
      + if edge_covers(from, to, edges, last) { sequence.count(each => each == last) } else { 0 }
}

proof fn each_edge_counts_once(
  sequence: [Size],
  edges: [Segment],
  limit: Int,
  from: Point,
  to: Point,
) {
  require has_each_edge_once(sequence, edges.size), 0 <= limit <= edges.size
  claim sequence.count(edge => edge < limit and edge_covers(from, to, edges, edge))
    == times_covered(from, to, edges[..limit])

  if limit > 0 {
    each_edge_counts_once(sequence, edges, limit - 1, from, to)
    count_splits_off_edge(sequence, edges, limit - 1, from, to)
  }
}

proof fn moves_count_as_edges(drawing: Drawing, cuts: [Cut], from: Point, to: Point) {
  require has_each_edge_once(cuts.flat_map(cut => cut.edges), drawing.edges.size)
  require every cut in cuts { is_unbroken(cut, drawing.edges) }
  claim times_covered(from, to, moves(drawing, cuts))
    == times_covered(from, to, drawing.as_segments())

  cuts_follow_their_edges(drawing, cuts, from, to)
  each_edge_counts_once(
    cuts.flat_map(cut => cut.edges),
    drawing.as_segments(),
    drawing.edges.size,
    from,
    to,
  )
}

// Unbroken cuts that have each edge once go over just what the edges do, and just as often.
pub proof fn moves_are_the_edges(drawing: Drawing, cuts: [Cut]) {
  require has_each_edge_once(cuts.flat_map(cut => cut.edges), drawing.edges.size)
  require every cut in cuts { is_unbroken(cut, drawing.edges) }
  claim cover_the_same(drawing.as_segments(), moves(drawing, cuts))
  claim if has_no_stretch_twice(drawing.as_segments()) {
    has_no_stretch_twice(moves(drawing, cuts))
  }

  prove every from: Point {
    every to: Point {
      times_covered(from, to, moves(drawing, cuts))
        == times_covered(from, to, drawing.as_segments())
    }
  } by {
    moves_count_as_edges(drawing, cuts, from, to)
  }
}
