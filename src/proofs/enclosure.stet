// Going up a column, the face changes sides of an outline just when one of its edges is crossed.
part of enclosure

// The outline is the nearest one, or is around that.
spec fn leads_out_to(cuts: [Cut], nearest: Int, outline: Int) -> Bool {
  decreases cuts.size - nearest
  claim if result { nearest <= outline }

  cut = cuts.get(nearest) else return false
  nearest == outline
    or (cut.inside is some(next)
      and nearest < next < cuts.size
      and leads_out_to(cuts, next, outline))
}

spec fn is_in_outline(face: Int, outline: Int, cuts: [Cut], around: Around) -> Bool {
  Size.of(face) is some(key)
    and around.get(key) is some(nearest)
    and leads_out_to(cuts, nearest, outline)
}

spec fn times_cut(cuts: [Cut], edge: Int) -> Int { times_in(cuts.flat_map(cut => cut.edges), edge) }

proof fn some_cut_has_edge(cuts: [Cut], edge: Int) {
  claim (times_cut(cuts, edge) > 0) == any cut in cuts { times_in(cut.edges, edge) > 0 }
  claim every cut in cuts { times_in(cut.edges, edge) <= times_cut(cuts, edge) }
  claim every later in 0..cuts.size {
    every earlier in 0..later {
      times_in(cuts[earlier].edges, edge) + times_in(cuts[later].edges, edge)
        <= times_cut(cuts, edge)
    }
  }

  if cuts.last() is some(last) { some_cut_has_edge(cuts[..cuts.size - 1], edge) }
}

// An edge of an outline has it on one side and the next one out on the other. An edge of a path has
// the same on both.
proof fn edge_is_between(
  cuts: [Cut],
  edges: [Edge],
  sides: [Sides],
  around: Around,
  index: Size,
  edge: Size,
) {
  require is_safe(cuts, edges, sides, around), index < cuts.size, cuts[index].edges.has(edge)

  spec outer = cuts[index].inside
  spec inner = if cuts[index].is_closed { some(index) } else { outer }
  claim edge < sides.size
  claim if outer is some(next) { index < next < cuts.size }
  claim (around.get(sides[edge].left) == inner and around.get(sides[edge].right) == outer)
    or (around.get(sides[edge].left) == outer and around.get(sides[edge].right) == inner)
}

proof fn crossing_changes_sides(
  cuts: [Cut],
  edges: [Edge],
  sides: [Sides],
  around: Around,
  outline: Size,
  edge: Size,
) {
  require is_safe(cuts, edges, sides, around), outline < cuts.size, edge < sides.size
  claim times_in(cuts[outline].edges, edge) <= 1
  claim (is_in_outline(sides[edge].left, outline, cuts, around)
      != is_in_outline(sides[edge].right, outline, cuts, around))
    == (cuts[outline].is_closed and times_in(cuts[outline].edges, edge) == 1)

  prove times_cut(cuts, edge) == 1

  some_cut_has_edge(cuts, edge)
  if cuts.find_where(cut => times_in(cut.edges, edge) > 0) is some(owner) {
    edge_is_between(cuts, edges, sides, around, owner, edge)
    prove (times_in(cuts[outline].edges, edge) == 1) == (owner == outline)
  }
}

spec fn times_crossed(edges: [Size], column: [Size]) -> Int {
  edges.count(edge => column.has(edge))
}

proof fn one_more_is_crossed(edges: [Size], column: [Size], last: Size) {
  require not column.has(last)
  claim times_crossed(edges, column + [last])
    == times_crossed(edges, column) + times_in(edges, last)
}

proof fn column_counts_crossings(
  drawing: Drawing,
  cuts: [Cut],
  sides: [Sides],
  around: Around,
  outline: Size,
  edge: Int,
  column: [Size],
  height: Int,
) {
  require is_safe(cuts, drawing.edges, sides, around), outline < cuts.size
  require leads_up_to(column, edge, drawing, sides), 0 <= height <= column.size
  claim is_in_outline(face_after(column, height, sides), outline, cuts, around)
    == (cuts[outline].is_closed and times_crossed(cuts[outline].edges, column[..height]) % 2 == 1)

  if height > 0 {
    last = column[height - 1]
    column_counts_crossings(drawing, cuts, sides, around, outline, edge, column, height - 1)
    one_more_is_crossed(cuts[outline].edges, column[..height - 1], last)
    crossing_changes_sides(cuts, drawing.edges, sides, around, outline, last)
  }
}

proof fn faces_tell_enclosure(
  drawing: Drawing,
  cuts: [Cut],
  sides: [Sides],
  around: Around,
  outline: Size,
  edge: Int,
) {
  require is_safe(cuts, drawing.edges, sides, around), outline < cuts.size
  require has_column(edge, drawing, sides)
  claim encloses(drawing, cuts[outline], edge)
    == is_in_outline(face_under(edge, sides), outline, cuts, around)

  prove every column: [Size] {
    if leads_up_to(column, edge, drawing, sides) {
      encloses(drawing, cuts[outline], edge)
        == is_in_outline(face_under(edge, sides), outline, cuts, around)
    }
  } by {
    column_counts_crossings(drawing, cuts, sides, around, outline, edge, column, column.size)
    prove every each in cuts[outline].edges { column.has(each) == drawing.passes_under(each, edge) }
  }
}

// An order that's safe for faces that fit the coordinates is safe for the coordinates.
pub proof fn safe_order_has_holes_first(drawing: Drawing, cuts: [Cut], sides: [Sides]) {
  require any around: Around { is_safe(cuts, drawing.edges, sides, around) }
  require every edge in 0..drawing.edges.size { has_column(edge, drawing, sides) }
  claim holes_come_first(drawing, cuts)

  prove every around: Around {
    if is_safe(cuts, drawing.edges, sides, around) { holes_come_first(drawing, cuts) }
  } by {
    prove every index, cut in cuts {
      every edge in cut.edges { precedes_all_around(drawing, cuts, index, edge) }
    } by {
      edge_precedes_all_around(drawing, cuts, sides, around, index, edge)
    }
  }
}

proof fn edge_precedes_all_around(
  drawing: Drawing,
  cuts: [Cut],
  sides: [Sides],
  around: Around,
  index: Size,
  edge: Size,
) {
  require is_safe(cuts, drawing.edges, sides, around),
    index < cuts.size,
    cuts[index].edges.has(edge)
  require has_column(edge, drawing, sides)
  claim precedes_all_around(drawing, cuts, index, edge)

  // The face under the edge is just inside its own cut or just outside, which is the same to any
  // other outline.
  edge_is_between(cuts, drawing.edges, sides, around, index, edge)
  prove every position, other in cuts {
    position == index
      or encloses(drawing, other, edge)
        == (cuts[index].inside is some(nearest) and leads_out_to(cuts, nearest, position))
  } by {
    faces_tell_enclosure(drawing, cuts, sides, around, position, edge)
  }
}
