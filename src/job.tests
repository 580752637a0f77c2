// Runs the job, or its first steps, on a drawing that a test has written out. In any such drawing,
// a semicolon ends a line.
import ./drawing { Drawing }
import ./exact { Gap, Rational }
import ./geometry { Geometry }
import ./input { Document }
import ./order { Ordering }
import ./preflight { Outcome }
import ./report
import ./segment { Segment }
import ./svg/writer

fn document_of(drawing: Str) -> Document {
  input.read_document(drawing.replace(";", "\n")) catch _ { panic("not a drawing") }
}

pub fn segments_of(drawing: Str) -> List<Segment> { document_of(drawing).segments }

pub fn gap_of(text: Str) -> Gap { Rational.from_decimal(text) else panic("not a decimal") }

// The segments that the job asks Go to split, if no gap is repaired.
pub fn trimmed_segments_of(drawing: Str) -> List<Segment> {
  drawn = segments_of(drawing).filter(segment => segment.from != segment.to)
  Geometry.trim_overlaps(drawn).segments
}

// The edges that the job asks Go about, if no gap is repaired.
pub fn edges_of(drawing: Str) -> Drawing { Geometry.split(trimmed_segments_of(drawing)) }

pub type Job { document: Document, gap: Gap, ordering: Ordering }

pub fn Job.new(drawing: Str, gap: Str, ordering: Ordering = :usual) -> Job {
  Job { document: document_of(drawing), gap: gap_of(gap), ordering }
}

pub fn Job.run(self) -> Outcome { preflight.run(@document.segments, @gap, @ordering) }
pub fn Job.report(self) -> Text { report.text(@run(), @document.format) }
pub fn Job.svg(self) -> Text { writer.text(@run(), @document.format) }

// The lines of the report that begin with `label`, without it.
pub fn reported(label: Str, drawing: Str, gap: Str, ordering: Ordering = :usual) -> List<Text> {
  lines = Job(drawing, gap, ordering).report().lines()
  lines.filter_map(line => line.strip_prefix(label).map(rest => "{rest}"))
}

pub fn cuts(drawing: Str, gap: Str = "0") -> List<Text> { reported("cut ", drawing, gap) }
pub fn fixes(drawing: Str, gap: Str = "0") -> List<Text> { reported("fixed: ", drawing, gap) }

pub fn problems_in(drawing: Str, gap: Str = "0") -> List<Text> {
  reported("problem: ", drawing, gap)
}
