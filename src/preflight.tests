// These tests compare the whole job with a plain model, on generated drawings.
import ./model { Line, Spot, sketch, stretches }

fn cut_lines(outcome: Outcome) -> List<Line> { outcome.cuts.map(cut => Line.of(cut)) }

fn ends_of(lines: [Line]) -> List<Spot> { lines.flat_map(line => [line.from, line.to]) }

test "each stretch that was drawn is cut exactly once, and nothing else is" (seed: u64) {
  drawn = sketch(seed).map(segment => Line.of(segment))
  cut = cut_lines(run(sketch(seed)))
  for stretch in stretches(drawn + cut) {
    expect cut.count(line => line.covers(stretch)) == 1
    expect drawn.any(line => line.covers(stretch))
  }
}

test "a stretch is reported as doubled once for each extra line that drew it" (seed: u64) {
  drawn = sketch(seed).map(segment => Line.of(segment))
  doubled = run(sketch(seed)).fixes.filter_map(fix => {
    :doubled(overlap) = fix else return none
    some(Line { from: Spot.of(overlap.from), to: Spot.of(overlap.to) })
  })

  for stretch in stretches(drawn + doubled) {
    expect doubled.count(line => line.covers(stretch))
      == drawn.count(line => line.covers(stretch)) - 1
  }
}

test "every loose end, branch and crossing of the cuts is reported" (seed: u64) {
  outcome = run(sketch(seed))
  var stretches_at = Map<Spot, Int>()
  for end in ends_of(stretches(cut_lines(outcome))) { stretches_at.increment(end) }

  expect outcome.problems.size == stretches_at.count((_, count) => count != 2)
  for spot, count in stretches_at {
    found = outcome.problems.first_where(problem => Spot.of(problem.at) == spot)
    match count {
      1 => expect found?.kind is some(:loose_end)
      2 => expect found is none
      3 => expect found?.kind is some(:branch)
      else => expect found?.kind is some(:crossing)
    }
  }
}
