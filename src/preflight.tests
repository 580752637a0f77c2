// These tests compare the whole job with a plain model, on generated drawings.
import ./model { Gap, Line, Spot, encloses, ends_of, figures, loose_ends, sketch, stretches }

fn lines_of(cut: Cut, outcome: Outcome) -> List<Line> {
  route = outcome.cleaned.route(cut).map(point => Spot.of(point))
  List.filled_by(route.size - 1, index => Line { from: route[index], to: route[index + 1] })
}

// The laser's moves, in order.
fn cut_lines(outcome: Outcome) -> List<Line> {
  outcome.cuts.flat_map(cut => lines_of(cut, outcome))
}

const no_gap = Gap { halves: 0 }

// Where the report says that each loose end was moved to.
fn reported_moves(outcome: Outcome) -> Map<Spot, Spot> {
  var moves = Map<Spot, Spot>()
  for fix in outcome.fixes {
    :joined(first, second, meeting) = fix else continue
    for end in [first, second] { moves[Spot.of(end)] = Spot.of(meeting) }
  }

  moves
}

test "with no gap, each stretch that was drawn is cut once, and nothing else is" (seed: u64) {
  drawn = sketch(seed).map(segment => Line.of(segment))
  cut = cut_lines(run(sketch(seed), no_gap.exact()))
  for stretch in stretches(drawn + cut) {
    expect cut.count(line => line.covers(stretch)) == 1
    expect drawn.any(line => line.covers(stretch))
  }
}

test "with a gap, the cuts differ only by the repairs that are reported" (seed: u64, gap: Gap) {
  outcome = run(sketch(seed), gap.exact())
  moves = reported_moves(outcome)
  repaired = cut_lines(run(sketch(seed), no_gap.exact())).map(line => Line {
    from: moves.get(line.from) else line.from,
    to: moves.get(line.to) else line.to,
  })

  cut = cut_lines(outcome)
  for stretch in stretches(repaired + cut) {
    expect cut.count(line => line.covers(stretch)) == 1
    expect repaired.any(line => line.covers(stretch))
  }
}

test "unambiguous loose ends are joined within the gap, and no others" (seed: u64, gap: Gap) {
  moves = reported_moves(run(sketch(seed), gap.exact()))
  unrepaired = cut_lines(run(sketch(seed), no_gap.exact()))
  partners = loose_ends(unrepaired, gap)
  for end, meeting in moves {
    expect end.is_within(gap, meeting)
    expect partners[end].size == 1 and partners[partners[end][0]] == [end]
    expect moves[partners[end][0]] == meeting
  }

  // Only a pair whose edges already meet may be left.
  for end, near in partners {
    if near.size == 1 and partners[near[0]] == [end] and not moves.has(end) {
      pair_ends = ends_of(unrepaired.filter(line => line.has(end) or line.has(near[0])))
      expect Set.of(pair_ends).size == 3
    }
  }
}

test "a stretch is reported as doubled once for each extra line that drew it" (seed: u64) {
  drawn = sketch(seed).map(segment => Line.of(segment))
  doubled = run(sketch(seed), no_gap.exact()).fixes.filter_map(fix => {
    :doubled(overlap) = fix else return none
    some(Line { from: Spot.of(overlap.from), to: Spot.of(overlap.to) })
  })

  for stretch in stretches(drawn + doubled) {
    expect doubled.count(line => line.covers(stretch))
      == drawn.count(line => line.covers(stretch)) - 1
  }
}

test "every loose end, branch and crossing of the cuts is reported" (seed: u64, gap: Gap) {
  outcome = run(sketch(seed), gap.exact())
  var stretches_at = Map<Spot, Int>()
  for end in ends_of(stretches(cut_lines(outcome))) { stretches_at.increment(end) }

  expect outcome.problems.size == stretches_at.count((_, count) => count != 2)
  for spot, count in stretches_at {
    found = outcome.problems.first_where(problem => Spot.of(problem.at) == spot)
    match count {
      1 => expect found?.kind is some(:loose_end(_))
      2 => expect found is none
      3 => expect found?.kind is some(:branch)
      else => expect found?.kind is some(:crossing)
    }
  }
}

test "each loose end is reported with the true reason" (seed: u64, gap: Gap) {
  outcome = run(sketch(seed), gap.exact())
  partners = loose_ends(cut_lines(outcome), gap)
  for problem in outcome.problems {
    :loose_end(reason) = problem.kind else continue
    near = partners[Spot.of(problem.at)]
    match reason {
      :no_partner => expect near.is_empty()
      :several_partners(first, second) =>
        expect first != second and near.has(Spot.of(first)) and near.has(Spot.of(second))
      :partner_has_others(partner) =>
        expect near == [Spot.of(partner)] and partners[near[0]].size > 1
      :cannot_join(partner) => expect near == [Spot.of(partner)] and partners[near[0]].size == 1
    }
  }
}

test "no line is cut in a piece that has already come loose" (seed: u64, gap: Gap) {
  lines = cut_lines(run(sketch(seed), gap.exact()))
  for index, line in lines { expect not encloses(lines[..index], line.middle()) }
}

test "a figure isn't begun until the figures that it encloses are cut" (seed: u64, gap: Gap) {
  lines = cut_lines(run(sketch(seed), gap.exact()))
  for figure in figures(lines) {
    begun_at = lines.find_where(line => figure.has(line)) else panic("a figure has a line")
    expect lines[begun_at..].all(line => figure.has(line) or not encloses(figure, line.middle()))
  }
}

test "each cut comes before the outlines around it, and names the nearest" (seed: u64, gap: Gap) {
  outcome = run(sketch(seed), gap.exact())
  routes = outcome.cuts.map(cut => lines_of(cut, outcome))
  for index, cut in outcome.cuts {
    route = routes[index]
    expect cut.is_closed == (route[0].from == route[route.size - 1].to)
    for line in route {
      expect routes[..index].all(earlier => not encloses(earlier, line.middle()))
      nearest = routes[index + 1..].find_where(later => encloses(later, line.middle()))
      expect cut.inside == nearest.map(offset => index + 1 + offset)
    }
  }
}
