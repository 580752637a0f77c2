// These tests have Go give a wrong answer, which has to stop the job before it has any cuts.
import sim
import tasks
import ./exact { Rational }
import ./geometry { Geometry, Trimmed }
import ./input { Segment }
import ./preflight

fn segments(drawing: Str) -> List<Segment> {
  input.read_segments(drawing.replace(";", "\n")) catch _ { panic("not a drawing") }
}

fn stops(drawing: Str, gap: Str) -> Bool {
  sim.allow_panics(1)
  largest = Rational.from_decimal(gap) else panic("not a decimal")
  _ = tasks.isolated(() => preflight.run(segments(drawing), largest).cuts.size) catch _ {
    return true
  }

  false
}

test "the job stops if Go leaves a stretch doubled, or loses one" {
  drawing = "0 0 2 0; 1 0 3 0"
  expect not stops(drawing, gap: "0")
  trimmed = segments(each(drawing, "0 0 2 0"))
  Geometry.trim_overlaps.answer_next(Trimmed { segments: trimmed, overlaps: [] })
  expect stops(drawing, gap: "0")
}

test "the job stops if Go misses one of a loose end's partners" {
  drawing = "0 0 9 -9; 1 0 9 -5; 2 0 9 9"
  expect not stops(drawing, gap: "1")
  Geometry.partners.answer_next([[1], [0], [], [], [], []])
  expect stops(drawing, gap: "1")
}
