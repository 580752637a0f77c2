// The whole job, from the segments that were drawn to the cuts that should be made.
import ./coverage { cover_the_same, has_no_stretch_twice }
import ./drawing { Cut, Drawing }
import ./enclosure { holes_come_first }
import ./exact { Gap, Point }
import ./face_check
import ./geometry { Geometry, Overlap }
import ./laser
import ./order { Ordering }
import ./partners { find_partners }
import ./problems { Problem }
import ./repair
import ./repair_rules { Repairs, plans_every_join, reports_safe_joins }
import ./safety { Around }
import ./segment { Segment }

// Something that was wrong with the drawing, and is right in the cuts.
pub type Fix =
  | no_length(at: Point, source: Size)
  | doubled(Overlap)
  | joined(first: Point, second: Point, meeting: Point)

pub data Outcome {
  repairs: ProofOnly<Repairs>,
  cleaned: Drawing,
  cuts: List<Cut>,
  fixes: List<Fix>,
  problems: List<Problem>,
}

// Merges doubled lines, and splits the rest where they meet.
fn arrange(segments: [Segment], edit fixes: List<Fix>) -> Drawing {
  claim cover_the_same(segments, result.as_segments())
  claim has_no_stretch_twice(result.as_segments())
  claim every fix in old fixes { fixes.has(fix) }
  claim every fix in fixes { fix is :doubled(_) or (old fixes).has(fix) }

  trimmed = Geometry.trim_overlaps(segments.filter(segment => segment.from != segment.to))
  for overlap in trimmed.overlaps { fixes.push(:doubled(overlap)) }
  arranged = Geometry.split(trimmed.segments)
  if not coverage.check(segments, arranged.segments(arranged.points)) {
    panic("a stretch was lost, made up or left doubled")
  }

  arranged
}

data Cleaned { drawing: Drawing, repairs: ProofOnly<Repairs> }

fn join_loose_ends(take drawn: Drawing, gap: Gap, edit fixes: List<Fix>) -> Cleaned {
  proved require has_no_stretch_twice(drawn.as_segments())
  proved require every fix in fixes { fix is not :joined(..) }
  claim result.repairs.drawn == old drawn
  claim has_no_stretch_twice(result.drawing.as_segments())
  claim cover_the_same(
    (old drawn).moved_segments(result.repairs.moved),
    result.drawing.as_segments(),
  )
  claim result.repairs.stay_within(gap) and result.repairs.leave_choices(gap)
  claim result.repairs.make_every_join(fixes, gap) and result.repairs.are_all_reported(fixes)
  claim any Geometry.meeting_places(asked, pairs) returned places {
    any Geometry.unsafe_joins(judged, planned, largest) returned is_unsafe {
      asked == old drawn
        and judged == asked
        and largest == gap
        and plans_every_join(asked, pairs, places, planned, gap)
        and reports_safe_joins(asked, fixes, planned, is_unsafe)
    }
  }

  found = find_partners(drawn, gap)
  proof partners.lists_show_choices(drawn, found, gap)
  repaired = repair.close_gaps(drawn, found, gap)
  spec repairs = Repairs { drawn, moved: repaired.points }
  if repaired.joins.is_empty() {
    return Cleaned { drawing: drawn, repairs: proof_only(repairs) }
  }

  for join in repaired.joins {
    invariant repairs.make_every_join(fixes, gap)

    fix = Fix.joined(drawn.points[join.pair.first], drawn.points[join.pair.second], join.place.at)
    prove repairs.bear_out(fix, join.pair, gap)
    fixes.push(fix)
  }

  // An edge that has moved may now cross another, or lie along it. Repairs aren't repeated, so no
  // point can creep farther than the gap.
  Cleaned {
    drawing: arrange(drawn.segments(repaired.points), edit fixes),
    repairs: proof_only(repairs),
  }
}

pub fn run(segments: [Segment], gap: Gap, ordering: Ordering = :usual) -> Outcome {
  spec drawn = result.repairs.drawn
  spec moves = laser.moves(result.cleaned, result.cuts)

  // No stretch of line is cut twice.
  claim has_no_stretch_twice(moves)

  // All that was drawn is cut, and nothing else, apart from the joins that are reported.
  claim cover_the_same(segments, drawn.as_segments())
  claim cover_the_same(drawn.moved_segments(result.repairs.moved), moves)
  claim result.repairs.make_every_join(result.fixes, gap)
  claim result.repairs.are_all_reported(result.fixes)

  // No point moves farther than the gap, and a loose end with several partners doesn't move.
  claim result.repairs.stay_within(gap)
  claim result.repairs.leave_choices(gap)

  // Unambiguous loose ends are joined, but never if Go finds that it would swing a line over a
  // point or close a sliver.
  claim any Geometry.meeting_places(asked, pairs) returned places {
    any Geometry.unsafe_joins(judged, planned, largest) returned is_unsafe {
      asked == drawn
        and judged == drawn
        and largest == gap
        and plans_every_join(drawn, pairs, places, planned, gap)
        and reports_safe_joins(drawn, result.fixes, planned, is_unsafe)
    }
  }

  // No outline is cut before a hole in it, whatever Go said of the faces.
  claim holes_come_first(result.cleaned, result.cuts)

  // The order is safe for the faces that Go found.
  claim any Geometry.find_faces(asked) returned faces {
    asked == result.cleaned
      and (if ordering is :usual { safety.goes_outward(result.cuts, faces.sides) })
      and any around: Around {
        safety.is_safe(result.cuts, asked.edges, faces.sides, around)
      }
  }

  // --nearest changes only the order of the cuts.
  claim any order.order_cuts(asked, _) returned usual {
    asked == result.cleaned and match ordering {
      :usual => result.cuts == usual
      :nearest => order.has_same_cuts(usual, result.cuts)
    }
  }

  // Each loose end, branch and crossing of the edges is listed.
  claim problems.lists_problems(result.problems, result.cleaned, gap)

  var fixes = List<Fix>()
  for segment in segments {
    if segment.from == segment.to { fixes.push(:no_length(segment.from, segment.source)) }
  }

  arranged = arrange(segments, edit fixes)
  Cleaned { drawing: cleaned, repairs } = join_loose_ends(arranged, gap, edit fixes)
  faces = Geometry.find_faces(cleaned) catch e { panic("the edges are wrong: {e.message}") }
  if not face_check.check(cleaned, faces) { panic("what's around an edge is wrong") }
  var cuts = order.order_cuts(cleaned, faces)
  if ordering is :nearest { cuts = order.nearest_first(cuts, cleaned, faces) }
  proof laser.moves_are_the_edges(cleaned, cuts)
  proof enclosure.safe_order_has_holes_first(cleaned, cuts, faces.sides)
  remaining = problems.find(cleaned, gap)
  Outcome { repairs, cleaned, cuts, fixes, problems: remaining }
}
