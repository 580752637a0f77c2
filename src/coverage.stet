// What it means for the edges of a drawing to cover some segments, with no stretch twice. Each
// drawing that Go makes is checked against this.
part proofs/coverage

import ./exact { Point }
import ./line { Line, are_collinear }
import ./measures { rough }
import ./segment { Segment }

// The point is on the segment, which has some length.
pub spec fn lies_on(point: Point, segment: Segment) -> Bool {
  opaque

  is_along(point, segment.from, segment.to) or is_along(point, segment.to, segment.from)
}

spec fn is_along(point: Point, from: Point, to: Point) -> Bool {
  from.order(to) < 0
    and are_collinear(from, to, point)
    and from.order(point) <= 0
    and point.order(to) <= 0
}

pub spec fn is_covered(point: Point, segments: [Segment]) -> Bool {
  any segment in segments { lies_on(point, segment) }
}

// Each point that's on one of the two sets of segments is on the other.
pub spec fn cover_the_same(first: [Segment], second: [Segment]) -> Bool {
  every point: Point { is_covered(point, first) == is_covered(point, second) }
}

// No stretch, from one place to another, is part of two segments.
pub spec fn has_no_stretch_twice(segments: [Segment]) -> Bool {
  every from: Point {
    every to: Point {
      from.order(to) == 0
        or segments.count(segment => lies_on(from, segment) and lies_on(to, segment)) <= 1
    }
  }
}

// The part of a line from one point to a later one.
type Span { line: Line, from: Point, to: Point }

spec fn Span.has(self, point: Point) -> Bool {
  @line.has(point) and @from.order(point) <= 0 and point.order(@to) <= 0
}

spec fn is_spanned(point: Point, spans: [Span]) -> Bool {
  any span in spans { span.has(point) }
}

spec fn times_spanned(from: Point, to: Point, spans: [Span]) -> Int {
  spans.count(span => span.has(from) and span.has(to))
}

fn Span.of(segment: Segment) -> Span? {
  claim every point: Point {
    lies_on(point, segment) == (result is some(span) and span.has(point))
  }

  claim if result is some(span) { span.from.order(span.to) < 0 }

  proof exact.point_order_reverses(segment.from, segment.to)
  order = segment.from.compare(segment.to)
  if order == 0 { return none }
  (from, to) = if order < 0 { (segment.from, segment.to) } else { (segment.to, segment.from) }
  Span { line: Line.through(from, to), from, to }
}

pub fn is_on(point: Point, segment: Segment) -> Bool {
  claim result == lies_on(point, segment)

  Span.of(segment) is some(span)
    and span.line.side(point) == 0
    and span.from.compare(point) <= 0
    and point.compare(span.to) <= 0
}

fn Span.starts_before(self, other: Span) -> Bool {
  by_line = @line.compare(other.line)
  if by_line != 0 { by_line < 0 } else { @from.compare(other.from) < 0 }
}

// Goes along each line in turn. No claim needs that order, but the check would refuse any other.
fn sorted_spans(segments: [Segment]) -> List<Span> {
  claim every point: Point { is_spanned(point, result) == is_covered(point, segments) }
  claim every from: Point {
    every to: Point {
      times_spanned(from, to, result)
        == segments.count(segment => lies_on(from, segment) and lies_on(to, segment))
    }
  }

  claim every span in result { span.from.order(span.to) < 0 }

  var spans = List<Span>()
  for index, segment in segments {
    invariant every point: Point {
      is_spanned(point, spans) == is_covered(point, segments[..index])
    }

    invariant every from: Point {
      every to: Point {
        times_spanned(from, to, spans)
          == segments[..index].count(each => lies_on(from, each) and lies_on(to, each))
      }
    }

    invariant every span in spans { span.from.order(span.to) < 0 }

    if Span.of(segment) is some(span) { spans.push(span) }
  }

  // The exact sort decides. It's quick on a list that's nearly in order, so floats go first.
  spans.sort_by(span => (span.line.rough_key(), rough(span.from.x), rough(span.from.y)))
  spans.sort_with((a, b) => a.starts_before(b))
  spans
}

spec fn ends_before(first: Span, second: Span) -> Bool {
  first.line.order(second.line) < 0
    or (first.line.order(second.line) == 0 and first.to.order(second.from) <= 0)
}

fn are_apart(spans: [Span]) -> Bool {
  claim result == every at in 1..spans.size { ends_before(spans[at - 1], spans[at]) }

  every at in 1..spans.size {
    by_line = spans[at - 1].line.compare(spans[at].line)
    by_line < 0 or (by_line == 0 and spans[at - 1].to.compare(spans[at].from) <= 0)
  }
}

// Joins each span to the one before, if it begins on it.
fn merged(take spans: List<Span>) -> List<Span> {
  claim every point: Point { is_spanned(point, result) == is_spanned(point, old spans) }

  var runs = List<Span>()
  for span in take spans {
    if runs.pop() is some(last) {
      if last.is_continued_by(span) {
        runs.push(last.extended_by(span))
        continue
      }

      runs.push(last)
    }

    runs.push(span)
  }

  runs
}

fn Span.is_continued_by(self, next: Span) -> Bool {
  claim result == continues(self, next)

  @line.compare(next.line) == 0 and @from.compare(next.from) <= 0 and next.from.compare(@to) <= 0
}

spec fn continues(first: Span, next: Span) -> Bool {
  first.line.order(next.line) == 0
    and first.from.order(next.from) <= 0
    and next.from.order(first.to) <= 0
}

fn Span.extended_by(take self, take next: Span) -> Span {
  proved require continues(self, next)
  claim every point: Point {
    result.has(point) == ((old self).has(point) or (old next).has(point))
  }

  proof spans_unite(self, next)
  if @to.compare(next.to) < 0 { Span { line: @line, from: @from, to: next.to } } else { self }
}

fn Span.is_same_as(self, other: Span) -> Bool {
  claim if result {
    every point: Point { @has(point) == other.has(point) }
  }

  proof tied_spans_agree(self, other)
  @line.compare(other.line) == 0 and @from.compare(other.from) == 0 and @to.compare(other.to) == 0
}

pub fn check(drawn: [Segment], edges: [Segment]) -> Bool {
  claim if result { cover_the_same(drawn, edges) and has_no_stretch_twice(edges) }

  spans = sorted_spans(edges)
  if not are_apart(spans) { return false }
  prove every from: Point {
    every to: Point { from.order(to) == 0 or times_spanned(from, to, spans) <= 1 }
  } by {
    apart_spans_share_nothing(spans, from, to)
  }

  found = merged(spans)
  wanted = merged(sorted_spans(drawn))
  if found.size != wanted.size { return false }
  for index, run in found {
    invariant every point: Point {
      is_spanned(point, found[..index]) == is_spanned(point, wanted[..index])
    }

    if not run.is_same_as(wanted[index]) { return false }
  }

  true
}
