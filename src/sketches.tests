// Generated drawings, as the text that a member would give.
import random { Rng }
import ./model { Line, Spot }

// The drawing has a segment on each of its lines.
pub data Sketch { drawing: Text, gap: Text }

pub fn Sketch.lines(self) -> List<Line> {
  @drawing.lines().map(text => {
    [x1, y1, x2, y2] = text.words().list() else panic("a segment has four numbers")
    Line { from: Spot.read("{x1},{y1}"), to: Spot.read("{x2},{y2}") }
  })
}

pub fn Sketch.with_no_gap(self) -> Sketch { Sketch { ..self, gap: "0" } }

// Returns a drawing of rectangles, triangles and stray lines, some of which have a gap. Its grid
// is small, so that lines often touch and overlap, and some shapes go around the one before.
pub fn on_grid(edit rng: Rng) -> Sketch {
  var text = ""
  grid = 2 + rng.below(9)
  var left = 0, bottom = 0, right = 0, top = 0
  for _ in 0..1 + rng.below(6) {
    if rng.below(2) == 0 {
      left = rng.below(grid)
      bottom = rng.below(grid)
      right = left
      top = bottom
    }

    left -= rng.below(3)
    bottom -= rng.below(3)
    right += 1 + rng.below(2)
    top += 1 + rng.below(2)
    corners: List<(Int, Int)> = match rng.below(6) {
      0 => [(left, rng.below(grid)), (rng.below(grid), top)]
      1 => [(left, bottom), (right, rng.below(grid)), (rng.below(grid), top), (left, bottom)]
      else => [(left, bottom), (right, bottom), (right, top), (left, top), (left, bottom)]
    }

    for index in 1..corners.size {
      (x1, y1) = corners[index - 1]
      (x2, y2) = corners[index]
      slip = if rng.below(8) == 0 { ".5" } else { "" }
      text.add("{x1} {y1}{slip} {x2} {y2}\n")
    }
  }

  halves = rng.below(7)
  Sketch { drawing: text, gap: "{halves / 2}.{halves % 2 * 5}" }
}
