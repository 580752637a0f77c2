// Closes gaps. Go finds the partners and proposes where a pair could meet, and this module decides.
import ./drawing { Drawing }
import ./exact { Gap, Point, is_near }
import ./geometry { Geometry, Pair }

// The two loose ends of `pair` were both moved to `meeting`.
pub data Join { pair: Pair, meeting: Point }

// `points` has the new place of each of the drawing's points.
pub data Repaired { points: List<Point>, joins: List<Join> }

// The two have no partner but each other.
spec fn is_unambiguous(pair: Pair, partners: [List<Size>]) -> Bool {
  pair.first < pair.second < partners.size
    and partners[pair.first].size == 1
    and partners[pair.first][0] == pair.second
    and partners[pair.second].size == 1
    and partners[pair.second][0] == pair.first
}

fn unambiguous_pairs(partners: [List<Size>]) -> List<Pair> {
  claim every pair in result { is_unambiguous(pair, partners) }
  claim every pair: Pair {
    if is_unambiguous(pair, partners) { result.has(pair) }
  }

  var pairs = List<Pair>()
  for first, choices in partners {
    invariant every pair: Pair {
      if pair.first < first and is_unambiguous(pair, partners) { pairs.has(pair) }
    }

    [second] = choices else continue
    if first < second and partners[second] == [first] { pairs.push(Pair { first, second }) }
  }

  pairs
}

fn choose_meeting(first: Point, second: Point, places: [Point], gap: Gap) -> Point? {
  if not first.is_within(gap, second) { panic("partners are within the gap") }
  places.first_where(place => first.is_within(gap, place) and second.is_within(gap, place))
}

pub fn close_gaps(drawing: Drawing, partners: [List<Size>], gap: Gap) -> Repaired {
  claim result.points.size == drawing.points.size

  // No point moves farther than the gap.
  claim every index, point in drawing.points {
    result.points[index] == point or is_near(point, result.points[index], gap)
  }

  // A loose end with several possible partners stays where it is.
  claim every index, point in drawing.points {
    if index < partners.size and partners[index].size > 1 { result.points[index] == point }
  }

  // A join is unambiguous, and closes a gap that's no wider than allowed.
  claim every join in result.joins {
    is_unambiguous(join.pair, partners)
      and join.pair.second < drawing.points.size
      and is_near(drawing.points[join.pair.first], drawing.points[join.pair.second], gap)
  }

  // A point only moves to the meeting of a join that names it.
  claim every index, point in drawing.points {
    result.points[index] == point or any join in result.joins {
      (join.pair.first == index or join.pair.second == index)
        and result.points[index] == join.meeting
    }
  }

  pairs = unambiguous_pairs(partners)
  places = Geometry.meeting_places(drawing, pairs)
  var points = drawing.points, joins = List<Join>()
  for index, pair in pairs {
    meeting = choose_meeting(
      drawing.points[pair.first],
      drawing.points[pair.second],
      places[index],
      gap,
    ) else continue
    points[pair.first] = meeting
    points[pair.second] = meeting
    joins.push(Join { pair, meeting })
  }

  Repaired { points, joins }
}
