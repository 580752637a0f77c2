// Spans that are each apart from the next share no stretch with any other.
part of coverage

proof fn ends_before_is_transitive(a: Span, b: Span, c: Span) {
  require ends_before(a, b), b.from.order(b.to) < 0, ends_before(b, c)
  claim ends_before(a, c)

  line.lines_are_ordered(a.line, b.line, c.line)
  exact.points_are_ordered(a.to, b.from, b.to)
  exact.points_are_ordered(a.to, b.to, c.from)
}

proof fn all_end_before(spans: [Span], last: Int) {
  require 0 <= last < spans.size
  require every span in spans { span.from.order(span.to) < 0 }
  require every at in 1..spans.size { ends_before(spans[at - 1], spans[at]) }
  claim every at in 0..last { ends_before(spans[at], spans[last]) }

  if last > 0 {
    all_end_before(spans, last - 1)
    prove every at in 0..last - 1 { ends_before(spans[at], spans[last]) } by {
      ends_before_is_transitive(spans[at], spans[last - 1], spans[last])
    }
  }
}

// If both had both points, they'd be on one line, where they have just one point in common.
proof fn two_apart_share_nothing(a: Span, b: Span, from: Point, to: Point) {
  require ends_before(a, b), from.order(to) != 0
  claim not (a.has(from) and a.has(to) and b.has(from) and b.has(to))

  if a.has(from) and a.has(to) and b.has(from) and b.has(to) {
    line.two_places_fix_a_line(a.line, b.line, from, to)
    exact.points_are_ordered(a.to, b.from, from)
    exact.points_are_ordered(a.to, b.from, to)
    exact.points_are_ordered(from, a.to, to)
    exact.point_order_reverses(from, to)
  }
}

proof fn apart_spans_share_nothing(spans: [Span], from: Point, to: Point) {
  require every span in spans { span.from.order(span.to) < 0 }
  require every at in 1..spans.size { ends_before(spans[at - 1], spans[at]) }
  claim from.order(to) == 0 or times_spanned(from, to, spans) <= 1

  if spans.size > 0 and from.order(to) != 0 {
    last = spans.size - 1
    apart_spans_share_nothing(spans[..last], from, to)
    if spans[last].has(from) and spans[last].has(to) {
      all_end_before(spans, last)
      prove every span in spans[..last] { not (span.has(from) and span.has(to)) } by {
        two_apart_share_nothing(span, spans[last], from, to)
      }
    }
  }
}

proof fn spans_unite(first: Span, next: Span) {
  require continues(first, next)
  claim every point: Point {
    end = if first.to.order(next.to) < 0 { next.to } else { first.to }
    Span { line: first.line, from: first.from, to: end }.has(point)
      == (first.has(point) or next.has(point))
  } by {
    line.tied_lines_agree(first.line, next.line, point)
    exact.points_are_ordered(first.from, next.from, point)
    exact.points_are_ordered(next.from, first.to, point)
    exact.points_are_ordered(point, first.to, next.to)
    exact.point_order_reverses(point, first.to)
  }
}

proof fn tied_spans_agree(a: Span, b: Span) {
  claim every point: Point {
    if a.line.order(b.line) == 0 and a.from.order(b.from) == 0 and a.to.order(b.to) == 0 {
      a.has(point) == b.has(point)
    }
  } by {
    line.tied_lines_agree(a.line, b.line, point)
    exact.points_are_ordered(a.from, b.from, point)
    exact.points_are_ordered(point, a.to, b.to)
  }
}
