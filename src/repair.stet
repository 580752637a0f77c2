// Closes gaps. Go finds the partners, proposes where a pair could meet and says which joins would
// swing a line over a point or close a sliver, and this module decides.
import ./coverage
import ./drawing { Drawing }
import ./exact { Gap, Point }
import ./geometry { Geometry, Join, Pair, Place }
import ./nearness { are_within, is_near }
import ./segment { Segment, no_source }

// `points` has the new place of each of the drawing's points.
pub data Repaired { points: List<Point>, joins: List<Join> }

// The two have no partner but each other.
pub spec fn is_unambiguous(pair: Pair, partners: [List<Size>]) -> Bool {
  pair.first < pair.second < partners.size
    and partners[pair.first].size == 1
    and partners[pair.first][0] == pair.second
    and partners[pair.second].size == 1
    and partners[pair.second][0] == pair.first
}

spec fn has_every_pair(pairs: [Pair], partners: [List<Size>]) -> Bool {
  every pair: Pair {
    if is_unambiguous(pair, partners) { pairs.has(pair) }
  }
}

fn unambiguous_pairs(partners: [List<Size>]) -> List<Pair> {
  claim every pair in result { is_unambiguous(pair, partners) }
  claim has_every_pair(result, partners)
  claim every later in 0..result.size {
    every earlier in 0..later { result[earlier].first < result[later].first }
  }

  var pairs = List<Pair>()
  for first, choices in partners {
    invariant every pair: Pair {
      if pair.first < first and is_unambiguous(pair, partners) { pairs.has(pair) }
    }

    [second] = choices else continue
    if first < second and partners[second] == [first] { pairs.push(Pair { first, second }) }
  }

  pairs
}

// One of the places is within the gap of both ends.
pub spec fn can_meet(first: Point, second: Point, places: [Place], gap: Gap) -> Bool {
  any place in places {
    is_near(first, place.at, gap) and is_near(second, place.at, gap)
  }
}

fn choose_meeting(first: Point, second: Point, places: [Place], gap: Gap) -> Place? {
  claim is_near(first, second, gap)
  claim (result is not none) == can_meet(first, second, places, gap)
  claim if result is some(place) {
    is_near(first, place.at, gap) and is_near(second, place.at, gap)
  }

  if not are_within(first, second, gap) { panic("partners are within the gap") }
  places.first_where(
    place => are_within(first, place.at, gap) and are_within(second, place.at, gap)
  )
}

// Go proposed no place for the pair that's within the gap of both its ends.
pub spec fn has_no_place(drawing: Drawing, pair: Pair, places: [Place], gap: Gap) -> Bool {
  pair.first < pair.second < drawing.points.size
    and not can_meet(drawing.points[pair.first], drawing.points[pair.second], places, gap)
}

// Each of the pairs has a planned join, unless it has no place.
pub spec fn plans_all_it_can(
  drawing: Drawing,
  pairs: [Pair],
  places: [List<Place>],
  planned: [Join],
  gap: Gap,
) -> Bool {
  every index, pair in pairs {
    (any join in planned { join.pair == pair })
      or (index < places.size and has_no_place(drawing, pair, places[index], gap))
  }
}

// The point is on an end's way to the meeting place, and is no loose end or junction.
pub spec fn is_beyond(
  drawing: Drawing,
  point: Int,
  first: Point,
  second: Point,
  meeting: Point,
) -> Bool {
  drawing.degree(point) == 2
    and (coverage.lies_on(drawing.place(point), way(first, meeting))
      or coverage.lies_on(drawing.place(point), way(second, meeting)))
}

fn way(from: Point, to: Point) -> Segment { Segment { from, to, source: no_source } }

spec fn may_take_along(
  join: Join,
  point: Int,
  drawing: Drawing,
  partners: [List<Size>],
  gap: Gap,
) -> Bool {
  0 <= point < partners.size
    and partners[point].is_empty()
    and is_near(drawing.place(point), join.place.at, gap)
    and is_beyond(
      drawing,
      point,
      drawing.place(join.pair.first),
      drawing.place(join.pair.second),
      join.place.at,
    )
}

fn check_points_beyond(joins: [Join], drawing: Drawing, partners: [List<Size>], gap: Gap) {
  claim every join in joins {
    every point in join.place.beyond { may_take_along(join, point, drawing, partners, gap) }
  }

  edges_at = drawing.edges_by_point()
  for join in joins {
    for point in join.place.beyond {
      at = drawing.points[point]
      is_right = edges_at[point].size == 2
        and partners[point].is_empty()
        and are_within(at, join.place.at, gap)
        and (coverage.is_on(at, way(drawing.points[join.pair.first], join.place.at))
          or coverage.is_on(at, way(drawing.points[join.pair.second], join.place.at)))
      if not is_right {
        panic("a join would move a point that isn't beyond its corner")
      }
    }
  }
}

// The pair is unambiguous, and its ends are within the gap of each other and of the meeting place.
spec fn is_allowed(join: Join, drawing: Drawing, partners: [List<Size>], gap: Gap) -> Bool {
  is_unambiguous(join.pair, partners)
    and join.pair.second < drawing.points.size
    and is_near(drawing.points[join.pair.first], drawing.points[join.pair.second], gap)
    and is_near(drawing.points[join.pair.first], join.place.at, gap)
    and is_near(drawing.points[join.pair.second], join.place.at, gap)
}

// Works out every join, before any is refused as unsafe.
fn plan_joins(drawing: Drawing, partners: [List<Size>], gap: Gap) -> List<Join> {
  claim every join in result { is_allowed(join, drawing, partners, gap) }
  claim every later in 0..result.size {
    every earlier in 0..later { result[earlier].pair.first < result[later].pair.first }
  }

  claim any Geometry.meeting_places(asked, pairs) returned places {
    asked == drawing
      and has_every_pair(pairs, partners)
      and plans_all_it_can(drawing, pairs, places, result, gap)
  }

  pairs = unambiguous_pairs(partners)
  places = Geometry.meeting_places(drawing, pairs)
  var planned = List<Join>()
  for index, pair in pairs {
    invariant every join in planned {
      pairs[..index].has(join.pair) and is_allowed(join, drawing, partners, gap)
    }

    invariant plans_all_it_can(drawing, pairs[..index], places, planned, gap)

    place = choose_meeting(
      drawing.points[pair.first],
      drawing.points[pair.second],
      places[index],
      gap,
    ) else continue
    planned.push(Join { pair, place })
  }

  planned
}

// The joins are just those of the planned ones that Go didn't find unsafe.
spec fn are_the_safe_ones(joins: [Join], planned: [Join], is_unsafe: [Bool]) -> Bool {
  (every join in joins {
    any index, each in planned { each == join and is_unsafe.get(index) == false }
  }) and every index, join in planned { joins.has(join) or is_unsafe.get(index) == true }
}

pub fn close_gaps(drawing: Drawing, partners: [List<Size>], gap: Gap) -> Repaired {
  claim result.points.size == drawing.points.size

  // No point moves farther than the gap.
  claim every index, point in drawing.points {
    result.points[index] == point or is_near(point, result.points[index], gap)
  }

  // A loose end with several possible partners stays where it is.
  claim every index, point in drawing.points {
    if index < partners.size and partners[index].size > 1 { result.points[index] == point }
  }

  // A join is unambiguous, and closes a gap that's no wider than allowed.
  claim every join in result.joins {
    is_unambiguous(join.pair, partners)
      and join.pair.second < drawing.points.size
      and is_near(drawing.points[join.pair.first], drawing.points[join.pair.second], gap)
  }

  // A point only moves to the meeting of a join that names it, or that it's beyond.
  claim every index, point in drawing.points {
    result.points[index] == point or any join in result.joins {
      (join.pair.first == index
          or join.pair.second == index
          or may_take_along(join, index, drawing, partners, gap))
        and result.points[index] == join.place.at
    }
  }

  // Both ends of a join arrive at its meeting place, which is within the gap of each.
  claim every join in result.joins {
    join.pair.first < join.pair.second < drawing.points.size
      and result.points[join.pair.first] == join.place.at
      and result.points[join.pair.second] == join.place.at
      and is_near(drawing.points[join.pair.first], join.place.at, gap)
      and is_near(drawing.points[join.pair.second], join.place.at, gap)
  }

  // Every unambiguous pair is joined, unless Go proposed no place for it that's near enough, or
  // found its join unsafe. No join that Go found unsafe is made.
  claim any Geometry.meeting_places(asked, pairs) returned places {
    any Geometry.unsafe_joins(judged, planned, largest) returned verdicts {
      asked == drawing
        and judged == drawing
        and largest == gap
        and has_every_pair(pairs, partners)
        and plans_all_it_can(drawing, pairs, places, planned, gap)
        and are_the_safe_ones(result.joins, planned, verdicts)
    }
  }

  planned = plan_joins(drawing, partners, gap)
  check_points_beyond(planned, drawing, partners, gap)
  is_unsafe = Geometry.unsafe_joins(drawing, planned, gap)
  var points = drawing.points, joins = List<Join>()
  for index, join in planned {
    invariant every made in joins {
      planned[..index].has(made)
        and points[made.pair.first] == made.place.at
        and points[made.pair.second] == made.place.at
    }

    invariant are_the_safe_ones(joins, planned[..index], is_unsafe)

    if is_unsafe[index] { continue }
    for point in join.place.beyond { points[point] = join.place.at }
    points[join.pair.first] = join.place.at
    points[join.pair.second] = join.place.at
    joins.push(join)
  }

  Repaired { points, joins }
}
