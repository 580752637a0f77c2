// These tests compare the whole job with a plain model, on generated drawings.
import ./model { Gap, Line, Spot, ends_of, loose_ends, sketch, stretches }

fn cut_lines(outcome: Outcome) -> List<Line> { outcome.cuts.map(cut => Line.of(cut)) }

const no_gap = Gap { halves: 0 }

test "each stretch that was drawn is cut exactly once, and nothing else is" (seed: u64) {
  drawn = sketch(seed).map(segment => Line.of(segment))
  cut = cut_lines(run(sketch(seed), no_gap.exact()))
  for stretch in stretches(drawn + cut) {
    expect cut.count(line => line.covers(stretch)) == 1
    expect drawn.any(line => line.covers(stretch))
  }
}

test "a stretch is reported as doubled once for each extra line that drew it" (seed: u64) {
  drawn = sketch(seed).map(segment => Line.of(segment))
  doubled = run(sketch(seed), no_gap.exact()).fixes.filter_map(fix => {
    :doubled(overlap) = fix else return none
    some(Line { from: Spot.of(overlap.from), to: Spot.of(overlap.to) })
  })

  for stretch in stretches(drawn + doubled) {
    expect doubled.count(line => line.covers(stretch))
      == drawn.count(line => line.covers(stretch)) - 1
  }
}

test "every loose end, branch and crossing of the cuts is reported" (seed: u64, gap: Gap) {
  outcome = run(sketch(seed), gap.exact())
  var stretches_at = Map<Spot, Int>()
  for end in ends_of(stretches(cut_lines(outcome))) { stretches_at.increment(end) }

  expect outcome.problems.size == stretches_at.count((_, count) => count != 2)
  for spot, count in stretches_at {
    found = outcome.problems.first_where(problem => Spot.of(problem.at) == spot)
    match count {
      1 => expect found?.kind is some(:loose_end(_))
      2 => expect found is none
      3 => expect found?.kind is some(:branch)
      else => expect found?.kind is some(:crossing)
    }
  }
}

test "each loose end is reported with the true reason" (seed: u64, gap: Gap) {
  outcome = run(sketch(seed), gap.exact())
  partners = loose_ends(cut_lines(outcome), gap)
  for problem in outcome.problems {
    :loose_end(reason) = problem.kind else continue
    near = partners[Spot.of(problem.at)]
    match reason {
      :no_partner => expect near.is_empty()
      :several_partners(first, second) =>
        expect first != second and near.has(Spot.of(first)) and near.has(Spot.of(second))
      :partner_has_others(partner) =>
        expect near == [Spot.of(partner)] and partners[near[0]].size > 1
      :cannot_join(partner) => expect near == [Spot.of(partner)] and partners[near[0]].size == 1
    }
  }
}
