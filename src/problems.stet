// What's left for the member to resolve: each point where other than two edges meet.
import ./drawing { Drawing }
import ./exact { Point }

pub type Kind =
  | loose_end
  | branch    // Three edges meet, as in a T.
  | crossing  // Four or more do.

// `lines` are the lines of the input that reach the point, in rising order.
pub data Problem { kind: Kind, at: Point, lines: List<Size> }

pub fn find(drawing: Drawing) -> List<Problem> {
  var problems = List<Problem>()
  for point, edges in drawing.edges_by_point() {
    kind: Kind = match edges.size {
      1 => :loose_end
      2 => continue
      3 => :branch
      else => :crossing
    }

    var lines = edges.map(edge => drawing.edges[edge].line)
    lines.dedup()
    problems.push(Problem { kind, at: drawing.points[point], lines })
  }

  problems
}
