// Checks the faces that Go found against the drawing's coordinates.
part proofs/face_check

import graph
import ./drawing { Drawing, Faces, Sides, outside }
import ./exact { Point }
import ./line { Line, turn }

// A column is some edges, by their indexes, from the bottom up. An edge has its right face under it
// and its left face over it. This is the face that the first `height` edges lead up to.
pub spec fn face_after(column: [Size], height: Int, sides: [Sides]) -> Int {
  if column.get(height - 1) is some(edge) and sides.get(edge) is some(beside) {
    beside.left
  } else {
    outside
  }
}

pub spec fn face_under(edge: Int, sides: [Sides]) -> Int {
  if sides.get(edge) is some(beside) { beside.right } else { outside }
}

pub spec fn times_in(edges: [Size], edge: Int) -> Int { edges.count(each => each == edge) }

// The column has each edge that passes under this one, once. Going up it from the outside, each
// edge is reached by the face that the last one led to, and so is this one.
pub spec fn leads_up_to(column: [Size], edge: Int, drawing: Drawing, sides: [Sides]) -> Bool {
  (every other: Size {
    times_in(column, other) == Int(drawing.passes_under(other, edge))
  })
    and (every height, each in column {
      face_after(column, height, sides) == face_under(each, sides)
    })
    and face_after(column, column.size, sides) == face_under(edge, sides)
}

pub spec fn has_column(edge: Int, drawing: Drawing, sides: [Sides]) -> Bool {
  opaque

  any column: [Size] { leads_up_to(column, edge, drawing, sides) }
}

// The fan has each edge that starts at the point, once.
spec fn is_fan(fan: [Size], point: Int, drawing: Drawing) -> Bool {
  every edge: Size { times_in(fan, edge) == Int(drawing.start(edge) == point) }
}

// The lower edge is under the upper one for as long as they're both in the front.
spec fn stays_under(lower: Int, upper: Int, drawing: Drawing) -> Bool {
  if drawing.start(lower) == drawing.start(upper) {
    return drawing.side(lower, drawing.end(upper)) > 0
  }

  (drawing.side(lower, drawing.start(upper)) >= 0 and drawing.side(lower, drawing.end(upper)) >= 0)
    or (drawing.side(upper, drawing.start(lower)) <= 0
      and drawing.side(upper, drawing.end(lower)) <= 0)
}

// The edges on each side of this height are in order, and have one face between them.
spec fn fits_at(front: [Size], height: Int, drawing: Drawing, sides: [Sides]) -> Bool {
  upper = front.get(height) else return face_after(front, height, sides) == outside
  face_after(front, height, sides) == face_under(upper, sides)
    and if front.get(height - 1) is some(lower) { stays_under(lower, upper, drawing) }
}

// A drawing, with the endless line through each edge.
type Sheet { drawing: read Drawing, lines: List<Line> }
  claim @lines.size == @drawing.edges.size and every index, edge in @drawing.edges {
    every point: Point {
      @lines[index].side_of(point)
        == turn(@drawing.points[edge.from], @drawing.points[edge.to], point)
    }
  }

fn Sheet.of(drawing: Drawing) -> Sheet {
  claim result.drawing == drawing

  var lines = List<Line>()
  for edge in drawing.edges {
    proof drawing.points_rise(edge.from, edge.to)
    lines.push(Line.through(drawing.points[edge.from], drawing.points[edge.to]))
  }

  Sheet { drawing, lines }
}

fn Sheet.side(self, edge: Size, point: Size) -> Int {
  claim result == @drawing.side(edge, point)

  @lines[edge].side(@drawing.points[point])
}

// Returns the edges that start at each point, from the lowest to the highest.
fn Sheet.fans(self) -> List<List<Size>> {
  claim result.size == @drawing.points.size
  claim every point, fan in result { is_fan(fan, point, @drawing) }

  var fans = List.filled(@drawing.points.size, List<Size>())
  for index, edge in @drawing.edges {
    invariant every point, fan in fans {
      every other: Size {
        times_in(fan, other) == Int(other < index and @drawing.start(other) == point)
      }
    }

    fans[edge.from].push(index)
  }

  for edit fan in fans { fan.sort_with((a, b) => @side(a, @drawing.edges[b].to) > 0) }
  fans
}

fn Sheet.check_under(self, lower: Size, upper: Size) -> Bool {
  claim result == stays_under(lower, upper, @drawing)

  low = @drawing.edges[lower]
  high = @drawing.edges[upper]
  if low.from == high.from { return @side(lower, high.to) > 0 }
  (@side(lower, high.from) >= 0 and @side(lower, high.to) >= 0)
    or (@side(upper, low.from) <= 0 and @side(upper, low.to) <= 0)
}

fn Sheet.check_height(self, front: [Size], height: Size, sides: [Sides]) -> Bool {
  claim result == fits_at(front, height, @drawing, sides)

  below = if height > 0 { sides[front[height - 1]].left } else { outside }
  above = if height < front.size { sides[front[height]].right } else { outside }
  below == above
    and (height == 0 or height == front.size or @check_under(front[height - 1], front[height]))
}

// Takes the edges that end at the point out of the front, and puts its fan in their place.
fn Sheet.pass(self, edit front: List<Size>, point: Size, fan: [Size], sides: [Sides]) -> Bool {
  proved require point < @drawing.points.size
  proved require is_front(front, point, @drawing, sides), is_fan(fan, point, @drawing)
  claim if result { is_front(front, point + 1, @drawing, sides) }
  claim if result {
    every edge in fan { has_column(edge, @drawing, sides) }
  }

  low = front.partition_point(edge => @side(edge, point) > 0)
  var high = low
  while high < front.size and @drawing.edges[front[high]].to == point { high += 1 }

  if high < front.size and @side(front[high], point) >= 0 { return false }
  proof point_parts_front(front, low, high, point, @drawing, sides)

  spec before = front
  front.replace_range(low, high, fan)
  for height in low..low + fan.size + 1 {
    invariant every done in low..height { fits_at(front, done, @drawing, sides) }

    if not @check_height(front, height, sides) { return false }
  }

  proof front_passes_point(before, front, low, high, fan, point, @drawing, sides)
  true
}

// Sweeps the points in order. The front has the edges that have started and not ended, from the
// bottom up, and each two are checked as they become neighbors in it.
fn Sheet.check_sides(self, fans: [List<Size>], sides: [Sides]) -> Bool {
  proved require fans.size == @drawing.points.size
  proved require every point, fan in fans { is_fan(fan, point, @drawing) }
  claim if result {
    every edge in 0..@drawing.edges.size { has_column(edge, @drawing, sides) }
  }

  var front = List<Size>()
  for point, fan in fans {
    // The front is right when the sweep comes to a point, and every edge that has started is done.
    invariant is_front(front, point, @drawing, sides)
    invariant every edge in 0..@drawing.edges.size {
      if @drawing.start(edge) < point { has_column(edge, @drawing, sides) }
    }

    if not @pass(edit front, point, fan, sides) { return false }
  }

  true
}

// The sweep shows that no face has two numbers. Here no two faces may share one, which would turn
// the outline between them into paths, and each figure has to have the right nesting.
fn check_figures(drawing: Drawing, fans: [List<Size>], faces: Faces) -> Bool {
  var figures = graph.UnionFind.new(), loops = 0
  for edge in drawing.edges {
    if not figures.union(edge.from, edge.to) { loops += 1 }
  }

  // A figure is first met from the face that it's in, and a face from the figure around it.
  var nesting_in = Map.of_pairs([(outside, 0)]), nesting_of = Map<Size, Int>()
  for point, fan in fans {
    for edge in fan {
      sides = faces.sides[edge]
      from_under = nesting_in.get(sides.right) else return false
      if sides.nesting != nesting_of.get_or_insert(figures.find(point), from_under) { return false }
      _ = nesting_in.get_or_insert(sides.left, sides.nesting + 1)
    }
  }

  // Each edge that closes a loop adds a face to the outside.
  nesting_in.size == loops + 1 and faces.count == loops + 1
}

pub fn check(drawing: Drawing, faces: Faces) -> Bool {
  claim if result {
    every edge in 0..drawing.edges.size { has_column(edge, drawing, faces.sides) }
  }

  if faces.sides.size != drawing.edges.size { return false }
  sheet = Sheet.of(drawing)
  fans = sheet.fans()
  sheet.check_sides(fans, faces.sides) and check_figures(drawing, fans, faces)
}
