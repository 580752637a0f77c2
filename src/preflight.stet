// The whole job, from the segments that were drawn to the cuts that should be made.
import ./exact { Point, Rational }
import ./geometry { Geometry, Overlap }
import ./input { Segment }
import ./problems { Problem }

// Something that was wrong with the drawing, and is right in the cuts.
pub type Fix = no_length(at: Point, line: Size) | doubled(Overlap)

pub data Outcome { cuts: List<Segment>, fixes: List<Fix>, problems: List<Problem> }

pub fn run(segments: [Segment], gap: Rational) -> Outcome {
  var fixes = List<Fix>()
  for segment in segments {
    if segment.from == segment.to { fixes.push(:no_length(segment.from, segment.line)) }
  }

  trimmed = Geometry.trim_overlaps(segments.filter(segment => segment.from != segment.to))
  for overlap in trimmed.overlaps { fixes.push(:doubled(overlap)) }
  drawing = Geometry.split(trimmed.segments)
  Outcome { cuts: drawing.segments(), fixes, problems: problems.find(drawing, gap) }
}
