// Exact geometry, which Go works out with math/big. geometry.go answers the port.
import glue
import ./drawing { Drawing, Faces }
import ./exact { Point, Rational }
import ./segment { Segment }

// A stretch that two segments both drew.
pub data Overlap { from: Point, to: Point, first_source: Size, second_source: Size }

// `segments` cover just what was drawn, and no two of them share a stretch.
pub data Trimmed { segments: List<Segment>, overlaps: List<Overlap> }

// Two loose ends, by the indexes of their points.
pub data Pair { first: Size, second: Size }

// Where a pair could meet. If that's their corner, `beyond` has the indexes of their lines' points
// between it and their ends.
pub data Place { at: Point, beyond: List<Size> = [] }

// Moves both loose ends of the pair to the place, and the points beyond it too.
pub data Join { pair: Pair, place: Place }

pub port Geometry {
  // Shortens or drops each segment that goes over a stretch that another has.
  trim_overlaps(segments: [Segment]) readonly -> Trimmed
    require segments.all(segment => segment.from != segment.to)

  // Breaks trimmed segments wherever they meet.
  split(segments: [Segment]) readonly -> Drawing

  // For each point that's a loose end, the other loose ends that are at most `gap` away, apart from
  // the far end of its own edge. If there are more than two, it gives just two of them.
  partners(drawing: Drawing, gap: Rational) readonly -> List<List<Size>>

  // For each pair, the places where joining it would keep the drawing's shape, with the best first.
  // They may be any distance away.
  meeting_places(drawing: Drawing, pairs: [Pair]) readonly -> List<List<Place>>

  // For each join, whether it tilts an edge whose swing holds another point, or is on a sliver, as
  // NOTES.md defines those. Swings are judged as if all of the joins were made, and slivers as if
  // just those with a safe swing were.
  unsafe_joins(drawing: Drawing, joins: [Join], gap: Rational) readonly -> List<Bool>

  // Finds what lies inside what. It fails if two edges meet other than at their ends.
  find_faces(drawing: Drawing) readonly -> Faces fails glue.LibraryError
}
