// Which loose ends could be joined to which. Go finds them, and this module checks its lists.
import ./cells { Cell }
import ./drawing { Drawing }
import ./exact { Gap }
import ./geometry { Geometry }
import ./nearness { are_within, is_near }

// Both points are loose ends, of different edges, and they're at most the gap apart.
pub spec fn are_partners(drawing: Drawing, end: Int, other: Int, gap: Gap) -> Bool {
  0 <= end < drawing.points.size
    and 0 <= other < drawing.points.size
    and drawing.degree(end) == 1
    and drawing.degree(other) == 1
    and not (any edge in drawing.edges { edge.touches(end) and edge.touches(other) })
    and is_near(drawing.points[end], drawing.points[other], gap)
}

pub spec fn has_several_partners(drawing: Drawing, end: Int, gap: Gap) -> Bool {
  any one in 0..drawing.points.size {
    any other in 0..one {
      are_partners(drawing, end, one, gap) and are_partners(drawing, end, other, gap)
    }
  }
}

// The two are partners, and neither has another.
pub spec fn are_only_partners(drawing: Drawing, first: Int, second: Int, gap: Gap) -> Bool {
  are_partners(drawing, first, second, gap)
    and not has_several_partners(drawing, first, gap)
    and not has_several_partners(drawing, second, gap)
}

// The list has all of the end's partners, or else two of them.
spec fn is_right_list(drawing: Drawing, end: Int, listed: [Size], gap: Gap) -> Bool {
  (every other in listed { are_partners(drawing, end, other, gap) })
    and if listed.size >= 2 {
      listed[0] != listed[1]
    } else {
      has_every_partner(drawing, end, listed, gap)
    }
}

spec fn has_every_partner(drawing: Drawing, end: Int, listed: [Size], gap: Gap) -> Bool {
  every other in 0..drawing.points.size {
    if are_partners(drawing, end, other, gap) {
      any each in listed { each == other }
    }
  }
}

pub spec fn lists_partners(drawing: Drawing, partners: [List<Size>], gap: Gap) -> Bool {
  partners.size == drawing.points.size
    and every end, listed in partners { is_right_list(drawing, end, listed, gap) }
}

// So the lists show who has several partners, and who has only each other.
pub proof fn lists_show_choices(drawing: Drawing, partners: [List<Size>], gap: Gap) {
  require lists_partners(drawing, partners, gap)
  claim every end, listed in partners {
    has_several_partners(drawing, end, gap) == (listed.size > 1)
  }

  claim every first in 0..partners.size {
    every second in 0..partners.size {
      are_only_partners(drawing, first, second, gap)
        == (partners[first].size == 1
          and partners[first][0] == second
          and partners[second].size == 1
          and partners[second][0] == first)
    }
  } by {
    nearness.nearness_is_mutual(drawing.points[first], drawing.points[second], gap)
  }
}

fn is_partner(drawing: Drawing, edges_at: [List<Size>], end: Size, other: Size, gap: Gap) -> Bool {
  proved require drawing.lists_edges(edges_at), end < drawing.points.size
  claim result == are_partners(drawing, end, other, gap)

  if other >= drawing.points.size { return false }
  [own_edge] = edges_at[end] else return false
  [other_edge] = edges_at[other] else return false
  own_edge != other_edge and are_within(drawing.points[end], drawing.points[other], gap)
}

// The loose ends, sorted into cells whose side is the gap.
data Grid { homes: Map<Size, Cell>, ends: Map<Cell, List<Size>> }

spec fn Grid.files(self, drawing: Drawing, end: Size, gap: Gap) -> Bool {
  end < drawing.points.size
    and @homes.get(end) is some(home)
    and home.holds(drawing.points[end], gap)
    and @ends.get(home) is some(ends)
    and ends.has(end)
}

spec fn Grid.files_all(self, drawing: Drawing, gap: Gap) -> Bool {
  every end in 0..drawing.points.size {
    if drawing.degree(end) == 1 { @files(drawing, end, gap) }
  }
}

fn Grid.of(drawing: Drawing, edges_at: [List<Size>], gap: Gap) -> Grid {
  proved require drawing.lists_edges(edges_at), gap.numerator.value() > 0
  claim result.files_all(drawing, gap)

  var grid = Grid { homes: Map(), ends: Map() }
  for end, point in drawing.points {
    invariant every done in 0..end {
      if drawing.degree(done) == 1 { grid.files(drawing, done, gap) }
    }

    if edges_at[end].size != 1 { continue }
    home = Cell.of(point, gap)
    grid.ends.get_or_insert(home, []).push(end)
    grid.homes[end] = home
  }

  grid
}

// Returns loose ends that include all those within the gap of this one.
fn Grid.around(self, drawing: Drawing, end: Size, gap: Gap) -> List<Size> {
  proved require gap.numerator.value() > 0, @files_all(drawing, gap)
  claim has_every_partner(drawing, end, result, gap)

  home = @homes.get(end) else return []
  block = home.block()
  var found = List<Size>()
  for at, cell in block {
    invariant every done in block[..at] {
      if @ends.get(done) is some(ends) {
        every other in ends { found.has(other) }
      }
    }

    if @ends.get(cell) is some(ends) { found.extend(ends) }
  }

  prove every other in 0..drawing.points.size {
    if are_partners(drawing, end, other, gap) { found.has(other) }
  } by {
    cells.near_points_are_in_touching_cells(
      drawing.points[end],
      home,
      drawing.points[other],
      @homes[other],
      gap,
    )
  }

  found
}

// Few ends in any one cell can have fewer than two partners, so a crowded cell is seldom searched.
fn check_none_missed(
  drawing: Drawing,
  edges_at: [List<Size>],
  partners: [List<Size>],
  gap: Gap,
) -> Bool {
  proved require drawing.lists_edges(edges_at), partners.size == drawing.points.size
  claim result == every end, listed in partners {
    listed.size >= 2 or has_every_partner(drawing, end, listed, gap)
  }

  if gap.numerator.is_zero() {
    prove every end in 0..partners.size {
      every other in 0..partners.size { not are_partners(drawing, end, other, gap) }
    } by {
      no_gap_has_no_partners(drawing, end, other, gap)
    }

    return true
  }

  grid = Grid.of(drawing, edges_at, gap)
  for end, listed in partners {
    invariant every done in 0..end {
      partners[done].size >= 2 or has_every_partner(drawing, done, partners[done], gap)
    }

    if listed.size >= 2 { continue }
    nearby = grid.around(drawing, end, gap)
    if nearby.any(
      other => not listed.has(other) and is_partner(drawing, edges_at, end, other, gap)
    ) {
      return false
    }
  }

  true
}

proof fn no_gap_has_no_partners(drawing: Drawing, end: Int, other: Int, gap: Gap) {
  require gap.numerator.value() == 0
  claim not are_partners(drawing, end, other, gap)

  if are_partners(drawing, end, other, gap) {
    nearness.no_distance_is_one_place(drawing.points[end], drawing.points[other], gap)
    exact.point_order_reverses(drawing.points[end], drawing.points[other])
    drawing.points_rise(min(end, other), max(end, other))
  }
}

fn check(drawing: Drawing, partners: [List<Size>], gap: Gap) -> Bool {
  claim result == lists_partners(drawing, partners, gap)

  if partners.size != drawing.points.size { return false }
  edges_at = drawing.edges_by_point()
  for end, listed in partners {
    invariant every done in 0..end {
      (every other in partners[done] { are_partners(drawing, done, other, gap) })
        and (partners[done].size < 2 or partners[done][0] != partners[done][1])
    }

    if not listed.all(other => is_partner(drawing, edges_at, end, other, gap)) { return false }
    if listed.size >= 2 and listed[0] == listed[1] { return false }
  }

  check_none_missed(drawing, edges_at, partners, gap)
}

// Returns the partners of each point. If it has more than two, only two may be listed.
pub fn find_partners(drawing: Drawing, gap: Gap) -> List<List<Size>> {
  claim lists_partners(drawing, result, gap)

  partners = Geometry.partners(drawing, gap)
  if not check(drawing, partners, gap) { panic("a loose end's partners are wrong") }
  partners
}
