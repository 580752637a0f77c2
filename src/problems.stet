// What's left for the member to resolve: each point where other than two edges meet.
import ./drawing { Drawing }
import ./exact { Gap, Point }
import ./partners {
  are_only_partners, are_partners, find_partners, has_several_partners, lists_partners,
  lists_show_choices,
}

pub type Kind =
  | loose_end(Reason)
  | branch    // Three edges meet, as in a T.
  | crossing  // Four or more do.

// Why an end is still loose.
pub type Reason =
  | no_partner
  | several_partners(Point, Point)  // There may be more than these two.
  | partner_has_others(Point)
  | cannot_join(Point)

// `sources` are those of the edges that reach the point, in rising order.
pub data Problem { kind: Kind, at: Point, sources: List<Size> }

spec fn is_true_reason(reason: Reason, drawing: Drawing, end: Int, gap: Gap) -> Bool {
  match reason {
    :no_partner => every other in 0..drawing.points.size {
      not are_partners(drawing, end, other, gap)
    }
    :several_partners(..) => has_several_partners(drawing, end, gap)
    :partner_has_others(at) => any other, point in drawing.points {
      point == at
        and are_partners(drawing, end, other, gap)
        and has_several_partners(drawing, other, gap)
    }
    :cannot_join(at) => any other, point in drawing.points {
      point == at and are_only_partners(drawing, end, other, gap)
    }
  }
}

spec fn describes(problem: Problem, drawing: Drawing, point: Int, gap: Gap) -> Bool {
  drawing.points.get(point) == problem.at and match problem.kind {
    :loose_end(reason) => drawing.degree(point) == 1 and is_true_reason(reason, drawing, point, gap)
    :branch => drawing.degree(point) == 3
    :crossing => drawing.degree(point) > 3
  }
}

// Each point where other than two edges meet is listed as what it is, and nothing else is listed.
pub spec fn lists_problems(problems: [Problem], drawing: Drawing, gap: Gap) -> Bool {
  (every point in 0..drawing.points.size {
    drawing.degree(point) == 2
      or any problem in problems { describes(problem, drawing, point, gap) }
  })
    and every problem in problems {
      any point in 0..drawing.points.size { describes(problem, drawing, point, gap) }
    }
}

fn why_loose(end: Size, drawing: Drawing, partners: [List<Size>], gap: ProofOnly<Gap>) -> Reason {
  proved require lists_partners(drawing, partners, gap)
  claim is_true_reason(result, drawing, end, gap)

  proof lists_show_choices(drawing, partners, gap)
  points = drawing.points
  match partners[end] {
    [] => :no_partner
    [partner] if partners[partner].size > 1 => :partner_has_others(points[partner])
    [partner] => :cannot_join(points[partner])
    [first, second, ..] => :several_partners(points[first], points[second])
  }
}

pub fn find(drawing: Drawing, gap: Gap) -> List<Problem> {
  claim lists_problems(result, drawing, gap)

  partners = find_partners(drawing, gap)
  var problems = List<Problem>()
  for point, edges in drawing.edges_by_point() {
    invariant every done in 0..point {
      drawing.degree(done) == 2
        or any problem in problems { describes(problem, drawing, done, gap) }
    }

    invariant every problem in problems {
      any done in 0..point { describes(problem, drawing, done, gap) }
    }

    kind: Kind = match edges.size {
      0 => panic("each point is an end of an edge")
      1 => :loose_end(why_loose(point, drawing, partners, proof_only(gap)))
      2 => continue
      3 => :branch
      else => :crossing
    }

    var sources = edges.map(edge => drawing.edges[edge].source)
    sources.dedup()
    problems.push(Problem { kind, at: drawing.points[point], sources })
  }

  problems
}
