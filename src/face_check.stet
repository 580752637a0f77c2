// Checks the faces that Go found against the drawing's coordinates.
import graph
import ./drawing { Drawing, Faces, Sides, outside }
import ./line { Line }

// A column is some edges, by their indexes, from the bottom up. An edge has its right face under it
// and its left face over it. This is the face that the first `height` edges lead up to.
pub spec fn face_after(column: [Size], height: Int, sides: [Sides]) -> Int {
  if column.get(height - 1) is some(edge) and sides.get(edge) is some(beside) {
    beside.left
  } else {
    outside
  }
}

pub spec fn face_under(edge: Int, sides: [Sides]) -> Int {
  if sides.get(edge) is some(beside) { beside.right } else { outside }
}

// The column has each edge that passes under this one, once. Going up it from the outside, each
// edge is reached by the face that the last one led to, and so is this one.
pub spec fn leads_up_to(column: [Size], edge: Int, drawing: Drawing, sides: [Sides]) -> Bool {
  (every other: Size {
    column.count(each => each == other) == Int(drawing.passes_under(other, edge))
  })
    and (every height, each in column {
      face_after(column, height, sides) == face_under(each, sides)
    })
    and face_after(column, column.size, sides) == face_under(edge, sides)
}

pub spec fn fit_the_drawing(sides: [Sides], drawing: Drawing) -> Bool {
  every edge in 0..drawing.edges.size {
    any column: List<Size> { leads_up_to(column, edge, drawing, sides) }
  }
}

// A drawing, with the endless line through each edge.
data Sheet { drawing: read Drawing, lines: List<Line> }

fn Sheet.of(drawing: Drawing) -> Sheet {
  lines =
    drawing.edges.map(edge => Line.through(drawing.points[edge.from], drawing.points[edge.to]))
  Sheet { drawing, lines }
}

fn Sheet.side(self, edge: Size, point: Size) -> Int { @lines[edge].side(@drawing.points[point]) }

// Returns the edges that start at each point, from the lowest to the highest.
fn Sheet.edges_by_start(self) -> List<List<Size>> {
  var starting = List.filled(@drawing.points.size, List<Size>())
  for index, edge in @drawing.edges { starting[edge.from].push(index) }
  for edit fan in starting { fan.sort_with((a, b) => @side(a, @drawing.edges[b].to) > 0) }
  starting
}

// The lower edge is under the upper one for as long as they're both in the front.
fn Sheet.stays_under(self, lower: Size, upper: Size) -> Bool {
  low = @drawing.edges[lower]
  high = @drawing.edges[upper]
  if low.from == high.from { return @side(lower, high.to) > 0 }
  (@side(lower, high.from) >= 0 and @side(lower, high.to) >= 0)
    or (@side(upper, low.from) <= 0 and @side(upper, low.to) <= 0)
}

// Whether the edges on each side of this height are in order, and have one face between them.
fn Sheet.fits_at(self, front: [Size], height: Size, sides: [Sides]) -> Bool {
  below = if height > 0 { sides[front[height - 1]].left } else { outside }
  above = if height < front.size { sides[front[height]].right } else { outside }
  below == above
    and (height == 0 or height == front.size or @stays_under(front[height - 1], front[height]))
}

// Sweeps the points in order. The front has the edges that have started and not ended, from the
// bottom up, and each two are checked as they become neighbors in it.
fn Sheet.check_sides(self, starting: [List<Size>], sides: [Sides]) -> Bool {
  var front = List<Size>()
  for point, fan in starting {
    low = front.partition_point(edge => @side(edge, point) > 0)
    var high = low
    while high < front.size and @drawing.edges[front[high]].to == point { high += 1 }
    if high < front.size and @side(front[high], point) >= 0 { return false }

    front.replace_range(low, high, fan)
    for height in low..low + fan.size + 1 {
      if not @fits_at(front, height, sides) { return false }
    }
  }

  true
}

// The sweep shows that no face has two numbers. Here no two faces may share one, which would turn
// the outline between them into paths, and each figure has to have the right nesting.
fn check_figures(drawing: Drawing, starting: [List<Size>], faces: Faces) -> Bool {
  var figures = graph.UnionFind.new(), loops = 0
  for edge in drawing.edges {
    if not figures.union(edge.from, edge.to) { loops += 1 }
  }

  // A figure is first met from the face that it's in, and a face from the figure around it.
  var nesting_in = Map.of_pairs([(outside, 0)]), nesting_of = Map<Size, Int>()
  for point, fan in starting {
    for edge in fan {
      sides = faces.sides[edge]
      from_under = nesting_in.get(sides.right) else return false
      if sides.nesting != nesting_of.get_or_insert(figures.find(point), from_under) { return false }
      _ = nesting_in.get_or_insert(sides.left, sides.nesting + 1)
    }
  }

  // Each edge that closes a loop adds a face to the outside.
  nesting_in.size == loops + 1 and faces.count == loops + 1
}

pub fn check(drawing: Drawing, faces: Faces) -> Bool {
  claim if result { fit_the_drawing(faces.sides, drawing) }

  if faces.sides.size != drawing.edges.size { return false }
  sheet = Sheet.of(drawing)
  starting = sheet.edges_by_start()
  sheet.check_sides(starting, faces.sides) and check_figures(drawing, starting, faces)
}
