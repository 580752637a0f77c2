// Closes gaps. Go finds the partners and proposes where a pair could meet, and this module decides.
import ./drawing { Drawing }
import ./exact { Gap, Point, is_near }
import ./geometry { Geometry, Pair }

// The two loose ends of `pair` were both moved to `meeting`.
pub data Join { pair: Pair, meeting: Point }

// `points` has the new place of each of the drawing's points.
pub data Repaired { points: List<Point>, joins: List<Join> }

// The two have no partner but each other.
pub spec fn is_unambiguous(pair: Pair, partners: [List<Size>]) -> Bool {
  pair.first < pair.second < partners.size
    and partners[pair.first].size == 1
    and partners[pair.first][0] == pair.second
    and partners[pair.second].size == 1
    and partners[pair.second][0] == pair.first
}

fn unambiguous_pairs(partners: [List<Size>]) -> List<Pair> {
  claim every pair in result { is_unambiguous(pair, partners) }
  claim every pair: Pair {
    if is_unambiguous(pair, partners) { result.has(pair) }
  }

  claim every later in 0..result.size {
    every earlier in 0..later { result[earlier].first < result[later].first }
  }

  var pairs = List<Pair>()
  for first, choices in partners {
    invariant every pair: Pair {
      if pair.first < first and is_unambiguous(pair, partners) { pairs.has(pair) }
    }

    [second] = choices else continue
    if first < second and partners[second] == [first] { pairs.push(Pair { first, second }) }
  }

  pairs
}

// One of the places is within the gap of both ends.
pub spec fn can_meet(first: Point, second: Point, places: [Point], gap: Gap) -> Bool {
  any place in places { is_near(first, place, gap) and is_near(second, place, gap) }
}

fn choose_meeting(first: Point, second: Point, places: [Point], gap: Gap) -> Point? {
  claim is_near(first, second, gap)
  claim (result is not none) == can_meet(first, second, places, gap)
  claim if result is some(place) { is_near(first, place, gap) and is_near(second, place, gap) }

  if not first.is_within(gap, second) { panic("partners are within the gap") }
  places.first_where(place => first.is_within(gap, place) and second.is_within(gap, place))
}

// Go proposed no place for the pair that's within the gap of both its ends.
pub spec fn has_no_place(drawing: Drawing, pair: Pair, places: [Point], gap: Gap) -> Bool {
  pair.first < pair.second < drawing.points.size
    and not can_meet(drawing.points[pair.first], drawing.points[pair.second], places, gap)
}

pub fn close_gaps(drawing: Drawing, partners: [List<Size>], gap: Gap) -> Repaired {
  claim result.points.size == drawing.points.size

  // No point moves farther than the gap.
  claim every index, point in drawing.points {
    result.points[index] == point or is_near(point, result.points[index], gap)
  }

  // A loose end with several possible partners stays where it is.
  claim every index, point in drawing.points {
    if index < partners.size and partners[index].size > 1 { result.points[index] == point }
  }

  // A join is unambiguous, and closes a gap that's no wider than allowed.
  claim every join in result.joins {
    is_unambiguous(join.pair, partners)
      and join.pair.second < drawing.points.size
      and is_near(drawing.points[join.pair.first], drawing.points[join.pair.second], gap)
  }

  // A point only moves to the meeting of a join that names it.
  claim every index, point in drawing.points {
    result.points[index] == point or any join in result.joins {
      (join.pair.first == index or join.pair.second == index)
        and result.points[index] == join.meeting
    }
  }

  // Both ends of a join arrive at its meeting place, which is within the gap of each.
  claim every join in result.joins {
    join.pair.first < join.pair.second < drawing.points.size
      and result.points[join.pair.first] == join.meeting
      and result.points[join.pair.second] == join.meeting
      and is_near(drawing.points[join.pair.first], join.meeting, gap)
      and is_near(drawing.points[join.pair.second], join.meeting, gap)
  }

  // Every unambiguous pair is joined, unless Go proposed no place for it that's near enough.
  claim any Geometry.meeting_places(asked, asked_pairs) returned proposed {
    asked == drawing
      and (every pair: Pair {
        if is_unambiguous(pair, partners) { asked_pairs.has(pair) }
      })
      and every index, pair in asked_pairs {
        (any join in result.joins { join.pair == pair })
          or (index < proposed.size and has_no_place(drawing, pair, proposed[index], gap))
      }
  }

  pairs = unambiguous_pairs(partners)
  places = Geometry.meeting_places(drawing, pairs)
  var points = drawing.points, joins = List<Join>()
  for index, pair in pairs {
    invariant every join in joins {
      pairs[..index].has(join.pair)
        and join.pair.first < join.pair.second < points.size
        and points[join.pair.first] == join.meeting
        and points[join.pair.second] == join.meeting
        and is_near(drawing.points[join.pair.first], join.meeting, gap)
        and is_near(drawing.points[join.pair.second], join.meeting, gap)
    }

    invariant every done in 0..index {
      (any join in joins { join.pair == pairs[done] })
        or (done < places.size and has_no_place(drawing, pairs[done], places[done], gap))
    }

    meeting = choose_meeting(
      drawing.points[pair.first],
      drawing.points[pair.second],
      places[index],
      gap,
    ) else continue
    points[pair.first] = meeting
    points[pair.second] = meeting
    joins.push(Join { pair, meeting })
  }

  Repaired { points, joins }
}
