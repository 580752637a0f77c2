// The whole job, from the segments that were drawn to the cuts that should be made.
import ./coverage { cover_the_same, has_no_stretch_twice }
import ./drawing { Cut, Drawing }
import ./exact { Gap, Point }
import ./geometry { Geometry, Overlap }
import ./input { Segment }
import ./laser
import ./order
import ./partners { find_partners }
import ./problems { Problem }
import ./repair

// Something that was wrong with the drawing, and is right in the cuts.
pub type Fix =
  | no_length(at: Point, line: Size)
  | doubled(Overlap)
  | joined(first: Point, second: Point, meeting: Point)

pub data Outcome { cleaned: Drawing, cuts: List<Cut>, fixes: List<Fix>, problems: List<Problem> }

// Merges doubled lines, and splits the rest where they meet.
fn arrange(segments: [Segment], edit fixes: List<Fix>) -> Drawing {
  claim cover_the_same(segments, result.as_segments())
    and has_no_stretch_twice(result.as_segments())

  trimmed = Geometry.trim_overlaps(segments.filter(segment => segment.from != segment.to))
  for overlap in trimmed.overlaps { fixes.push(:doubled(overlap)) }
  arranged = Geometry.split(trimmed.segments)
  if not coverage.check(segments, arranged.segments(arranged.points)) {
    panic("a stretch was lost, made up or left doubled")
  }

  arranged
}

fn join_loose_ends(take drawn: Drawing, gap: Gap, edit fixes: List<Fix>) -> Drawing {
  claim if has_no_stretch_twice((old drawn).as_segments()) {
    has_no_stretch_twice(result.as_segments())
  }

  repaired = repair.close_gaps(drawn, find_partners(drawn, gap), gap)
  if repaired.joins.is_empty() { return drawn }

  for join in repaired.joins {
    fixes.push(:joined(drawn.points[join.pair.first], drawn.points[join.pair.second], join.meeting))
  }

  // An edge that has moved may now cross another, or lie along it. Repairs aren't repeated, so no
  // point can creep farther than the gap.
  arrange(drawn.segments(repaired.points), edit fixes)
}

pub fn run(segments: [Segment], gap: Gap) -> Outcome {
  // No stretch of line is cut twice.
  claim has_no_stretch_twice(laser.moves(result.cleaned, result.cuts))

  var fixes = List<Fix>()
  for segment in segments {
    if segment.from == segment.to { fixes.push(:no_length(segment.from, segment.line)) }
  }

  drawn = arrange(segments, edit fixes)
  cleaned = join_loose_ends(drawn, gap, edit fixes)
  cuts = order.order_cuts(cleaned, Geometry.find_faces(cleaned))
  proof laser.moves_are_the_edges(cleaned, cuts)
  remaining = problems.find(cleaned, gap)
  Outcome { cleaned, cuts, fixes, problems: remaining }
}
