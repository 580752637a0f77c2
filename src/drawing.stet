// A drawing whose lines have been split wherever they meet, so that it's a graph.
import ./exact { Point }
import ./line { turn }
import ./segment { Segment }

// `from` and `to` are indexes of points, and `source` is that of the segment that drew the edge.
pub data Edge { from: Size, to: Size, source: Size } where from < to

pub spec fn Edge.touches(self, point: Int) -> Bool { point == @from or point == @to }

pub fn Edge.far_end(self, near_end: Size) -> Size {
  require near_end == @from or near_end == @to

  if near_end == @from { @to } else { @from }
}

// The points are distinct, and sorted by x and then y. Edges meet only at their ends, and are in
// the order of their sources.
pub data Drawing { points: List<Point>, edges: List<Edge> }
  where (every edge in edges { edge.to < points.size })
    and every at in 1..points.size { points[at - 1].compare(points[at]) < 0 }

pub proof fn Drawing.points_rise(self, first: Int, second: Int) {
  require 0 <= first < second < @points.size
  claim @points[first].order(@points[second]) < 0

  if first < second - 1 {
    @points_rise(first, second - 1)
    exact.points_are_ordered(@points[first], @points[second - 1], @points[second])
  }
}

// These give an edge's points by their indexes, and a point's place. An edge that isn't in the
// drawing is before every point.
pub spec fn Drawing.start(self, edge: Int) -> Int { @edges.get(edge)?.from else -1 }
pub spec fn Drawing.end(self, edge: Int) -> Int { @edges.get(edge)?.to else -1 }
pub spec fn Drawing.place(self, point: Int) -> Point { @points.get(point) else exact.origin }

// Is 1 if the point is above the edge's line, -1 if it's below, and 0 if it's on it. The order of
// points makes an upright edge lean a hair to the right, so what's on its left is above it.
pub spec fn Drawing.side(self, edge: Int, point: Int) -> Int {
  turn(@place(@start(edge)), @place(@end(edge)), @place(point))
}

// A ray that goes down from the upper edge, just after its start, crosses the lower one.
pub spec fn Drawing.passes_under(self, lower: Int, upper: Int) -> Bool {
  @start(lower) <= @start(upper) < @end(lower)
    and @side(lower, if @start(lower) == @start(upper) { @end(upper) } else { @start(upper) }) > 0
}

// A face is a part of the sheet that would come loose once every edge is cut. This one is the rest
// of the sheet, which holds everything until then.
pub const outside: Size = 0

// The faces beside an edge. A figure is a set of edges that are connected to each other, and
// `nesting` is the number of other figures that enclose this edge.
pub data Sides { left: Size, right: Size, nesting: Size }

// `sides` has an item for each edge.
pub data Faces { count: Size, sides: List<Sides> }

// One run of the laser, from the point `start` along each of `edges`. `inside` is the position in
// the cutting order of the nearest outline around it.
pub data Cut { is_closed: Bool, start: Size, edges: List<Size>, inside: Size? = none }

// The point that the laser has reached after this many of the cut's edges.
pub spec fn Cut.stop(self, all_edges: [Edge], steps: Int) -> Int {
  if steps <= 0 { return @start }
  edge = all_edges.get(@edges.get(steps - 1) else 0) else return @start
  if @stop(all_edges, steps - 1) == edge.from { edge.to } else { edge.from }
}

// The number of edges that end at a point. A loose end has one.
pub spec fn Drawing.degree(self, point: Int) -> Int { @edges.count(edge => edge.touches(point)) }

pub spec fn Drawing.lists_edges(self, edges_at: [List<Size>]) -> Bool {
  edges_at.size == @points.size
    and (every point, listed in edges_at {
      listed.size == @degree(point)
        and every edge in listed { edge < @edges.size and @edges[edge].touches(point) }
    })
    and every index, edge in @edges {
      edges_at[edge.from].has(index) and edges_at[edge.to].has(index)
    }
}

// Returns the indexes of the edges that end at each point.
pub fn Drawing.edges_by_point(self) -> List<List<Size>> {
  claim @lists_edges(result)

  var edges_at = List.filled(@points.size, List<Size>())
  for index, edge in @edges {
    edges_at[edge.from].push(index)
    edges_at[edge.to].push(index)
  }

  edges_at
}

// The edges as segments, once each point has been moved to its place in `moved`.
pub spec fn Drawing.moved_segments(self, moved: [Point]) -> [Segment] {
  @edges.map(edge => Segment {
    from: moved.get(edge.from) else exact.origin,
    to: moved.get(edge.to) else exact.origin,
    source: edge.source,
  })
}

pub spec fn Drawing.as_segments(self) -> [Segment] { @moved_segments(@points) }

pub fn Drawing.segments(self, moved: [Point]) -> List<Segment> {
  require moved.size == @points.size
  claim result == @moved_segments(moved)

  @edges.map(edge => Segment { from: moved[edge.from], to: moved[edge.to], source: edge.source })
}

// The points that a cut goes through, which end with its start again if it's closed.
pub spec fn Cut.stops(self, all_edges: [Edge], points: [Point]) -> [Point] {
  range_list(0, @edges.size + 1).map(steps => points.get(@stop(all_edges, steps)) else exact.origin)
}

pub fn Cut.route(self, all_edges: [Edge], points: [Point]) -> List<Point> {
  claim result == @stops(all_edges, points)

  var at = @start, route: List<Point> = [points[@start]]
  for step, edge in @edges {
    invariant at == @stop(all_edges, step) and route == @stops(all_edges, points)[..step + 1]

    at = all_edges[edge].far_end(at)
    route.push(points[at])
  }

  route
}

pub spec fn Drawing.stops(self, cut: Cut) -> [Point] { cut.stops(@edges, @points) }

pub fn Drawing.route(self, cut: Cut) -> List<Point> {
  claim result == @stops(cut)

  cut.route(@edges, @points)
}
