// A front whose neighbors are in order is wholly in order, so each edge starts above just the edges
// that are before it in the front.
part of face_check

spec fn are_stacked(run: [Size], drawing: Drawing) -> Bool {
  (every edge in run { edge < drawing.edges.size })
    and every at in 1..run.size { stays_under(run[at - 1], run[at], drawing) }
}

// The point is beside each of the edges, or else they all start together and it's after that.
spec fn all_face(run: [Size], point: Int, drawing: Drawing) -> Bool {
  (every edge in run { drawing.start(edge) <= point })
    and ((every edge in run { point <= drawing.end(edge) })
      or every at in 1..run.size { drawing.start(run[at - 1]) == drawing.start(run[at]) })
}

proof fn places_rise(drawing: Drawing, first: Int, second: Int) {
  require 0 <= first <= second < drawing.points.size
  claim drawing.place(first).order(drawing.place(second)) == if first < second { -1 } else { 0 }

  if first < second { drawing.points_rise(first, second) }
}

proof fn ends_are_on_their_edge(drawing: Drawing, edge: Int) {
  claim drawing.side(edge, drawing.start(edge)) == 0 and drawing.side(edge, drawing.end(edge)) == 0
}

proof fn lower_edge_has_higher_side(drawing: Drawing, lower: Size, upper: Size, point: Size) {
  require lower < drawing.edges.size, upper < drawing.edges.size, point < drawing.points.size
  require stays_under(lower, upper, drawing)
  require drawing.start(lower) <= point, drawing.start(upper) <= point
  require (point <= drawing.end(lower) and point <= drawing.end(upper))
    or drawing.start(lower) == drawing.start(upper)
  claim drawing.side(lower, point) >= drawing.side(upper, point)

  a = drawing.start(lower)
  b = drawing.end(lower)
  c = drawing.start(upper)
  d = drawing.end(upper)
  places_rise(drawing, a, b)
  places_rise(drawing, c, d)
  places_rise(drawing, a, point)
  places_rise(drawing, c, point)
  if point <= b { places_rise(drawing, point, b) }
  if point <= d { places_rise(drawing, point, d) }
  ends_are_on_their_edge(drawing, lower)
  p = drawing.place(point)
  line.sides_carry_over(drawing.place(a), drawing.place(b), drawing.place(c), drawing.place(d), p)
  line.sides_carry_over(drawing.place(c), drawing.place(d), drawing.place(a), drawing.place(b), p)
}

proof fn sides_fall_between(run: [Size], point: Size, drawing: Drawing, low: Int, high: Int) {
  require point < drawing.points.size, are_stacked(run, drawing), all_face(run, point, drawing)
  require 0 <= low <= high < run.size
  claim drawing.side(run[low], point) >= drawing.side(run[high], point)

  if low < high {
    sides_fall_between(run, point, drawing, low, high - 1)
    lower_edge_has_higher_side(drawing, run[high - 1], run[high], point)
  }
}

// The front as it is when the sweep comes to a point.
spec fn is_front(front: [Size], point: Int, drawing: Drawing, sides: [Sides]) -> Bool {
  has_open_edges(front, point, drawing)
    and every height in 0..front.size + 1 { fits_at(front, height, drawing, sides) }
}

spec fn has_open_edges(front: [Size], point: Int, drawing: Drawing) -> Bool {
  every edge: Size {
    times_in(front, edge) == Int(drawing.start(edge) < point <= drawing.end(edge))
  }
}

// The edges before `low` pass under the point, those from `high` on pass over it, and the others
// end at it.
spec fn is_parted(front: [Size], low: Int, high: Int, point: Int, drawing: Drawing) -> Bool {
  0 <= low <= high <= front.size and every at, edge in front {
    drawing.start(edge) < point
      and (drawing.end(edge) == point) == (low <= at < high)
      and (drawing.side(edge, point) > 0) == (at < low)
  }
}

proof fn point_parts_front(
  front: [Size],
  low: Int,
  high: Int,
  point: Size,
  drawing: Drawing,
  sides: [Sides],
) {
  require point < drawing.points.size, is_front(front, point, drawing, sides)
  require 0 <= low <= high <= front.size
  require low == 0 or drawing.side(front[low - 1], point) > 0
  require every at in low..high { drawing.end(front[at]) == point }
  require high == front.size or drawing.side(front[high], point) < 0
  claim is_parted(front, low, high, point, drawing)

  prove every edge in front { drawing.start(edge) < point <= drawing.end(edge) }

  prove every at, edge in front {
    (drawing.end(edge) == point) == (low <= at < high)
      and (drawing.side(edge, point) > 0) == (at < low)
  } by {
    if at < low { sides_fall_between(front, point, drawing, at, low - 1) }
    if at >= high { sides_fall_between(front, point, drawing, high, at) }
  }
}

proof fn open_edges_move_on(
  front: [Size],
  low: Int,
  high: Int,
  fan: [Size],
  point: Size,
  drawing: Drawing,
) {
  require has_open_edges(front, point, drawing), is_parted(front, low, high, point, drawing)
  require is_fan(fan, point, drawing)
  claim has_open_edges(front[..low] + fan + front[high..], point + 1, drawing)

  next = front[..low] + fan + front[high..]
  prove every edge: Size {
    times_in(next, edge) == Int(drawing.start(edge) <= point < drawing.end(edge))
  } by {
    prove times_in(front, edge)
      == times_in(front[..low], edge)
        + times_in(front[low..high], edge)
        + times_in(front[high..], edge)
    prove times_in(next, edge)
      == times_in(front[..low], edge) + times_in(fan, edge) + times_in(front[high..], edge)
  }
}

// In a fan, an edge's end is above just the edges that come before it.
proof fn fan_is_in_order(fan: [Size], point: Size, drawing: Drawing, lower: Int, upper: Int) {
  require are_stacked(fan, drawing), every edge in fan { drawing.start(edge) == point }
  require 0 <= lower < fan.size, 0 <= upper < fan.size
  claim drawing.passes_under(fan[lower], fan[upper]) == (lower < upper)

  end = drawing.end(fan[upper])
  if lower < upper {
    sides_fall_between(fan, end, drawing, lower, upper - 1)
  } else {
    sides_fall_between(fan, end, drawing, upper, lower)
  }
}

proof fn front_begins_with_column(
  front: [Size],
  height: Int,
  edge: Size,
  point: Size,
  drawing: Drawing,
  sides: [Sides],
) {
  require 0 <= height < front.size, front[height] == edge, drawing.start(edge) == point
  require is_front(front, point + 1, drawing, sides)
  require every at, other in front { drawing.passes_under(other, edge) == (at < height) }
  claim has_column(edge, drawing, sides)

  column = front[..height]
  prove every other: Size {
    times_in(column, other) == Int(drawing.passes_under(other, edge))
  }

  prove every at, each in column { face_after(column, at, sides) == face_under(each, sides) }
}

// One step of the sweep.
proof fn front_passes_point(
  front: [Size],
  next: [Size],
  low: Int,
  high: Int,
  fan: [Size],
  point: Size,
  drawing: Drawing,
  sides: [Sides],
) {
  require is_front(front, point, drawing, sides), is_parted(front, low, high, point, drawing)
  require is_fan(fan, point, drawing)
  require next == front[..low] + fan + front[high..]
  require every height in low..low + fan.size + 1 { fits_at(next, height, drawing, sides) }

  claim is_front(next, point + 1, drawing, sides)
  claim every edge in fan { has_column(edge, drawing, sides) }

  open_edges_move_on(front, low, high, fan, point, drawing)
  prove every height in 0..next.size + 1 { fits_at(next, height, drawing, sides) }

  prove every edge in fan { drawing.start(edge) == point } by { prove times_in(fan, edge) > 0 }

  prove every upper, edge in fan {
    every at, other in next { drawing.passes_under(other, edge) == (at < low + upper) }
  } by {
    if low <= at < low + fan.size { fan_is_in_order(fan, point, drawing, at - low, upper) }
  }

  prove every upper, edge in fan { has_column(edge, drawing, sides) } by {
    front_begins_with_column(next, low + upper, edge, point, drawing, sides)
  }
}
