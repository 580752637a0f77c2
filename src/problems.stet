// What's left for the member to resolve: each point where other than two edges meet.
import ./drawing { Drawing }
import ./exact { Gap, Point }
import ./partners { find_partners }

pub type Kind =
  | loose_end(Reason)
  | branch    // Three edges meet, as in a T.
  | crossing  // Four or more do.

// Why an end is still loose.
pub type Reason =
  | no_partner
  | several_partners(Point, Point)  // There may be more than these two.
  | partner_has_others(Point)
  | cannot_join(Point)

// `lines` are the lines of the input that reach the point, in rising order.
pub data Problem { kind: Kind, at: Point, lines: List<Size> }

fn why_loose(end: Size, points: [Point], partners: [List<Size>]) -> Reason {
  match partners[end] {
    [] => :no_partner
    [partner] if partners[partner].size > 1 => :partner_has_others(points[partner])
    [partner] => :cannot_join(points[partner])
    [first, second, ..] => :several_partners(points[first], points[second])
  }
}

pub fn find(drawing: Drawing, gap: Gap) -> List<Problem> {
  partners = find_partners(drawing, gap)
  var problems = List<Problem>()
  for point, edges in drawing.edges_by_point() {
    kind: Kind = match edges.size {
      1 => :loose_end(why_loose(point, drawing.points, partners))
      2 => continue
      3 => :branch
      else => :crossing
    }

    var lines = edges.map(edge => drawing.edges[edge].line)
    lines.dedup()
    problems.push(Problem { kind, at: drawing.points[point], lines })
  }

  problems
}
