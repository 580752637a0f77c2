// Closes gaps. Go finds the partners and proposes where a pair could meet, and this module decides.
import ./drawing { Drawing }
import ./exact { Point, Rational }
import ./geometry { Geometry, Pair }

// The two loose ends of `pair` were both moved to `meeting`.
pub data Join { pair: Pair, meeting: Point }

// `points` has the new place of each of the drawing's points.
pub data Repaired { points: List<Point>, joins: List<Join> }

// Returns the pairs of loose ends that have no partner but each other.
fn unambiguous_pairs(partners: [List<Size>]) -> List<Pair> {
  var pairs = List<Pair>()
  for first, choices in partners {
    [second] = choices else continue
    if first < second and partners[second] == [first] { pairs.push(Pair { first, second }) }
  }

  pairs
}

fn choose_meeting(first: Point, second: Point, places: [Point], gap: Rational) -> Point? {
  if not first.is_within(gap, second) { panic("partners are within the gap") }
  places.first_where(place => first.is_within(gap, place) and second.is_within(gap, place))
}

pub fn close_gaps(drawing: Drawing, partners: [List<Size>], gap: Rational) -> Repaired {
  pairs = unambiguous_pairs(partners)
  places = Geometry.meeting_places(drawing, pairs)
  var points = drawing.points, joins = List<Join>()
  for index, pair in pairs {
    meeting = choose_meeting(
      drawing.points[pair.first],
      drawing.points[pair.second],
      places[index],
      gap,
    ) else continue
    points[pair.first] = meeting
    points[pair.second] = meeting
    joins.push(Join { pair, meeting })
  }

  Repaired { points, joins }
}
