// A slow and plain model of repairs, for the tests to compare with. It shares no code with the
// program's. Throughout, `moves` has the place that each of some loose ends goes to.
import ./model { Line, Number, Spot, ends_of, loose_ends }

// Where an end would go, the partner that it would meet there, and the points that would go too.
data Plan { partner: Spot, meeting: Spot, beyond: List<Spot> = [] }

// The joins that would be made if none were refused. `pieces` are the stretches before any repair.
pub type Plans { pieces: List<Line>, gap: Number, by_end: Map<Spot, Plan> }

// The one stretch that has a loose end, as it runs to that end.
fn stretch_to(end: Spot, lines: [Line]) -> Line {
  [line] = lines.filter(each => each.from == end or each.to == end) else panic("the end is loose")
  Line { from: if line.to == end { line.from } else { line.to }, to: end }
}

// Takes each end's partner, and returns the corner of each end that would meet its partner at one.
fn corners_of(pairs: Map<Spot, Spot>, lines: [Line], gap: Number) -> Map<Spot, Spot> {
  arms = pairs.map((end, partner) => (stretch_to(end, lines), stretch_to(partner, lines)))
  tips = arms.filter(((own, other)) => own.from == other.from).map(((own, _)) => own.to)
  staying = lines.filter(line => not tips.has(line.from) and not tips.has(line.to))
  var corners = Map<Spot, Spot>()
  for (own, other) in arms {
    if own.from != other.from {
      if model.corner_of(own, other, gap) is some(corner) { corners[own.to] = corner }
      continue
    }

    both_overshoot = [own, other].all(tip => {
      tip.to.is_within(gap, tip.from) and staying.any(line => tip.is_continued_by(line))
    })

    if both_overshoot { corners[own.to] = own.from }
  }

  corners
}

// Plans a join for each pair that has only each other, unless there's no gap between their ends, or
// their stretches already meet and aren't overshoots.
pub fn Plans.new(drawn: [Line], pieces: [Line], gap: Number) -> Plans {
  partners = loose_ends(pieces, gap)
  var pairs = Map<Spot, Spot>()
  for end, near in partners {
    [partner] = near else continue
    if partners[partner] == [end] and not Line { from: end, to: partner }.is_drawn_by(drawn) {
      pairs[end] = partner
    }
  }

  whole_corners = corners_of(pairs, model.in_one_piece(pieces), gap)
  piece_corners = corners_of(pairs, pieces, gap)
  var plans = Map<Spot, Plan>()
  for end, partner in pairs {
    if (whole_corners.get(end) else piece_corners.get(end)) is some(meeting) {
      trimmed = Line { from: meeting, to: end }
      is_shortened = meeting.order(end) == stretch_to(end, pieces).from.order(end)
      beyond =
        ends_of(pieces).filter(point => is_shortened and point != meeting and trimmed.has(point))
      plans[end] = Plan { partner, meeting, beyond }
    } else if stretch_to(end, pieces).from != stretch_to(partner, pieces).from {
      plans[end] = Plan { partner, meeting: Line { from: end, to: partner }.middle() }
    }
  }

  Plans { pieces, gap, by_end: plans }
}

// The stretches once these loose ends have moved, each with its line's points beyond the corner.
pub fn Plans.moved(self, moves: Map<Spot, Spot>) -> List<Line> {
  var places = copy moves
  for end, meeting in moves {
    for point in @by_end[end].beyond { places[point] = meeting }
  }

  @pieces.map(line => Line {
    from: places.get(line.from) else line.from,
    to: places.get(line.to) else line.to,
  })
}

// The loose ends of each join that tilts a stretch whose swing holds another point.
fn Plans.ends_that_swing_over_points(self) -> Set<Spot> {
  points = Set.of(ends_of(@pieces) + @by_end.values().map(plan => plan.meeting))
  var plan_at = copy @by_end, refused = Set<Spot>()
  for _, plan in @by_end {
    for point in plan.beyond { plan_at[point] = plan }
  }

  for line in @pieces {
    moving = [line.from, line.to].filter(end => plan_at.has(end) and plan_at[end].meeting != end)
    corners = [line.from, line.to] + moving.map(end => plan_at[end].meeting)
    own = corners + moving.map(end => plan_at[end].partner)
    for end in moving {
      if line.points_at(plan_at[end].meeting) { continue }
      if points.any(point => not own.has(point) and model.is_among(corners, point)) {
        refused.extend([end, plan_at[end].partner])
      }
    }
  }

  refused
}

// A planned join is made unless it swings a stretch over a point, or is on a sliver once the joins
// that don't are made.
pub fn Plans.safe_moves(self) -> Map<Spot, Spot> {
  swinging = @ends_that_swing_over_points()
  var moves = Map<Spot, Spot>()
  for end, plan in @by_end {
    if not swinging.has(end) { moves[end] = plan.meeting }
  }

  on_slivers = model.sliver_sides(@moved(moves), @gap)
  moves.retain((_, meeting) => not on_slivers.any(side => side.has(meeting)))
  moves
}
