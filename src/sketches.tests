// Generated drawings, as the text that a member would give.
import big { Integer }
import math { tau }
import random { Rng }
import ./model { Line, Number, Spot }

// The drawing has a segment on each of its lines.
pub data Sketch { drawing: Text, gap: Text }

pub fn Sketch.lines(self) -> List<Line> {
  @drawing.lines().map(text => {
    [x1, y1, x2, y2] = text.words().list() else panic("a segment has four numbers")
    Line { from: Spot.read("{x1},{y1}"), to: Spot.read("{x2},{y2}") }
  })
}

pub fn Sketch.with_no_gap(self) -> Sketch { Sketch { ..self, gap: "0" } }

// Returns four segments with semicolons between them, for a drawing that a test writes out.
pub fn rectangle(left: Int, bottom: Int, right: Int, top: Int) -> Text {
  across = "{left} {bottom} {right} {bottom}; {left} {top} {right} {top}"
  "{across}; {left} {bottom} {left} {top}; {right} {bottom} {right} {top}"
}

// Returns a drawing of rectangles, triangles and stray lines, some of which have a gap. Its grid
// is small, so that lines often touch and overlap, and some shapes go around the one before.
pub fn on_grid(edit rng: Rng) -> Sketch {
  grid = 2 + rng.below(9)
  shapes = 1 + rng.below(6)
  shapes_on_grid(edit rng, grid, shapes)
}

// The same with about 130 segments, so that Go's sweeps pass over many at once.
pub fn crowded(edit rng: Rng) -> Sketch { shapes_on_grid(edit rng, grid: 30, shapes: 40) }

fn shapes_on_grid(edit rng: Rng, grid: Int, shapes: Int) -> Sketch {
  var text = ""
  var left = 0, bottom = 0, right = 0, top = 0
  for _ in 0..shapes {
    if rng.below(2) == 0 {
      left = rng.below(grid)
      bottom = rng.below(grid)
      right = left
      top = bottom
    }

    left -= rng.below(3)
    bottom -= rng.below(3)
    right += 1 + rng.below(2)
    top += 1 + rng.below(2)
    corners: List<(Int, Int)> = match rng.below(6) {
      0 => [(left, rng.below(grid)), (rng.below(grid), top)]
      1 => [(left, bottom), (right, rng.below(grid)), (rng.below(grid), top), (left, bottom)]
      else => [(left, bottom), (right, bottom), (right, top), (left, top), (left, bottom)]
    }

    for index in 1..corners.size {
      (x1, y1) = corners[index - 1]
      (x2, y2) = corners[index]
      slip = if rng.below(8) == 0 { ".5" } else { "" }
      text.add("{x1} {y1}{slip} {x2} {y2}\n")
    }
  }

  halves = rng.below(7)
  Sketch { drawing: text, gap: "{halves / 2}.{halves % 2 * 5}" }
}

// Returns an outline with a few short strokes across one spot on it, or out from that spot. Each
// stroke is straight, and is drawn a step at a time.
pub fn marks(edit rng: Rng) -> Sketch {
  var text = "-30 0 30 0\n30 0 0 30\n0 30 -30 0\n"
  x = if rng.below(2) == 0 { 0 } else { 30 }
  for _ in 0..1 + rng.below(3) {
    across = rng.below(5) - 2
    up = rng.below(5) - 2
    for step in -rng.below(3)..1 + rng.below(2) {
      text.add("{x + step * across} {step * up} {x + (step + 1) * across} {(step + 1) * up}\n")
    }
  }

  Sketch { drawing: text, gap: "{1 + rng.below(8)}" }
}

// Returns a plate whose bottom side is in pieces that don't line up, with tiny holes and marks
// along it. Some holes have a gap of their own.
pub fn stepped(edit rng: Rng) -> Sketch {
  pieces = 2 + rng.below(3)
  width = 24 * pieces
  var text = "{width} 3 {width} 40\n{width} 40 0 40\n0 40 0 3\n"
  for piece in 0..pieces {
    start = rng.below(7)
    end = if rng.below(2) == 0 { start } else { rng.below(7) }
    text.add("{24 * piece + rng.below(3)} {start} {24 * piece + 24 - rng.below(3)} {end}\n")
  }

  for _ in 0..rng.below(4) {
    x = rng.below(width)
    y = rng.below(7)
    text.add("{x} {y} {x + 1} {y}\n")
    if rng.below(6) == 0 { continue }
    last = if rng.below(4) == 0 { "{y}.25" } else { "{y}" }
    text.add("{x + 1} {y} {x} {y}.5\n{x} {y}.5 {x - 1} {y}.5\n{x - 1} {y}.5 {x} {last}\n")
  }

  Sketch { drawing: text, gap: "{4 + rng.below(3)}" }
}

// Returns many long slanted lines side by side, each with a step in it, and short marks beside
// some.
pub fn slats(edit rng: Rng) -> Sketch {
  var text = ""
  for slat in 0..24 {
    y = 12 * slat
    step = 240 * (1 + rng.below(4))
    rise = rng.below(9) - 4
    text.add("0 {y} {step} {y + step}\n{step} {y + step + rise} 1200 {y + 1200 + rise}\n")
    if rng.below(2) == 0 { continue }
    x = 120 * (1 + rng.below(9))
    height = y + x + rng.below(7) - 3
    text.add("{x} {height} {x + 1} {height + 1}\n")
  }

  Sketch { drawing: text, gap: "4" }
}

// Returns rectangles that are each inside the one before, and may each have a gap at a corner
// that's too wide to repair. Their lines are in any order.
pub fn nested_with_gaps(edit rng: Rng) -> Sketch {
  var text = "", left = 0, bottom = 0, right = 30 + rng.below(90), top = 30 + rng.below(90)
  for _ in 0..2 + rng.below(3) {
    slip = if rng.below(4) == 0 { "" } else { ".5" }
    text.add("{left} {bottom} {right} {bottom}\n{right} {bottom} {right} {top}\n")
    text.add("{right} {top} {left} {top}\n{left} {top} {left} {bottom}{slip}\n")
    left += 1 + rng.below(3)
    bottom += 1 + rng.below(3)
    right -= 1 + rng.below(3)
    top -= 1 + rng.below(3)
  }

  Sketch { drawing: text, gap: "0.1" }.shuffled(edit rng)
}

// Returns a few lines that each begin near where the last one ended, and may be shorter than the
// gap. So both ends of a line often move, and in any direction.
pub fn scribble(edit rng: Rng) -> Sketch {
  var text = "", x = 0, y = 0
  for _ in 0..2 + rng.below(4) {
    text.add("{x} {y} ")
    x += rng.below(13) - 6
    y += rng.below(7) - 3
    text.add("{x} {y}\n")
    x += rng.below(5) - 2
    y += rng.below(5) - 2
  }

  Sketch { drawing: text, gap: pick(edit rng, ["1.5", "2", "3"]) }
}

// Returns strips whose length or area is often just at a sliver's limit, or one off. A side may be
// missing, stop short, overshoot or have a copy beside it, and another line may touch or cross it.
pub fn strips(edit rng: Rng) -> Sketch {
  var text = ""
  for strip in 0..1 + rng.below(2) {
    height = [2, 10, 20, 21, 22, 22, 40][rng.below(7)]
    width = [200 - height, 220, 420][rng.below(3)] + rng.below(3) - 1
    (bottom, top) = (200 * strip, 200 * strip + height)
    corners = [(0, bottom), (90, bottom), (width, bottom), (width, top), (0, top), (0, bottom)]
    slips = corners.map(_ => [0, 0, 0, -1, 3][rng.below(5)])
    for index in 1..corners.size {
      (x1, y1) = corners[index - 1]
      (x2, y2) = corners[index]
      if x1 == x2 and rng.below(4) == 0 { continue }
      (across, up) = ((x2 - x1).sign(), (y2 - y1).sign())
      text.add("{x1 - slips[index - 1] * across} {y1 - slips[index - 1] * up} ")
      text.add("{x2 + slips[index] * across} {y2 + slips[index] * up}\n")
    }

    match rng.below(8) {
      0 => text.add("50 {bottom - 60} 50 {bottom + rng.below(3) - 1}\n")
      1 => text.add("40 {top - 1} 140 {top - 1}\n40 {top + 1} 140 {top + 1}\n")
      else => {}
    }
  }

  Sketch { drawing: text, gap: "20" }
}

// Returns a plate from 0,0 to 60,40, whose sides each overshoot both corners or stop short of them.
pub fn ragged(edit rng: Rng) -> Sketch {
  off = List.filled_by(8, _ => [-3, -1, 1, 2, 3][rng.below(5)])
  across = "{-off[0]} 0 {60 + off[1]} 0\n{-off[2]} 40 {60 + off[3]} 40\n"
  upright = "0 {-off[4]} 0 {40 + off[5]}\n60 {-off[6]} 60 {40 + off[7]}\n"
  Sketch { drawing: across + upright, gap: "5" }
}

// Draws the same lines in pieces, which mostly end near a line's ends, and may be doubled. The
// sketch has to have whole numbers.
pub fn Sketch.in_pieces(self, edit rng: Rng) -> Sketch {
  var text = ""
  for line in @drawing.lines() {
    [x1, y1, x2, y2] = line.words().filter_map(word => word.to_int()) else panic("they're whole")
    steps = 2 * max(1, (x2 - x1).gcd(y2 - y1))
    stops = List.filled_by(steps + 1, step => {
      (x, y) = (2 * x1 + 2 * (x2 - x1) * step / steps, 2 * y1 + 2 * (y2 - y1) * step / steps)
      "{F64(x) / 2.0} {F64(y) / 2.0}"
    })

    var from = 0
    for to in 1..=steps {
      if to < steps and rng.below(if min(to, steps - to) <= 6 { 4 } else { 200 }) != 0 { continue }
      text.add("{stops[from]} {stops[to]}\n")
      from = if rng.below(4) == 0 { rng.below(to) } else { to }
    }
  }

  Sketch { ..self, drawing: text }
}

pub fn pick(edit rng: Rng, choices: [Str]) -> Text { choices[rng.below(choices.size)] }

// Returns circles of many short segments, as a drawing program exports them. They may nest or
// cross, and a segment may be missing, doubled, rounded another way or shorter than the gap.
pub fn curves(edit rng: Rng) -> Sketch {
  var text = "", center = 0.0
  for _ in 0..1 + rng.below(3) {
    center += F64(rng.below(3)) * rng.float()
    radius = 0.2 + 2.0 * rng.float()
    steps = 12 + rng.below(36)
    for step in 0..steps {
      start = on_circle(center, radius, step, steps, if rng.below(12) == 0 { 2 } else { 3 })
      end = on_circle(center, radius, (step + 1) % steps, steps, 3)
      match rng.below(40) {
        0 => {}
        1 => text.add("{start} {end}\n{end} {start}\n")
        2 => text.add("{start} {end}\n{end} {end}\n")
        else => text.add("{start} {end}\n")
      }
    }
  }

  Sketch { drawing: text, gap: pick(edit rng, ["0.005", "0.01", "0.2", "1"]) }
}

fn on_circle(center: F64, radius: F64, step: Int, steps: Int, places: Size) -> Text {
  angle = tau * F64(step) / F64(steps)
  "{(center + radius * angle.cos()).to_fixed(places)} {(radius * angle.sin()).to_fixed(places)}"
}

// The number's bottom is a power of ten.
fn decimal(number: Number) -> Text {
  places = number.bottom.decimal().size - 1
  digits = number.top.abs().decimal().pad_start(places + 1, '0')
  sign = if number.top.negative { "-" } else { "" }
  "{sign}{digits[..digits.size - places]}.{digits[digits.size - places..]}"
}

pub fn Sketch.shuffled(self, edit rng: Rng) -> Sketch {
  var lines = @drawing.lines()
  rng.shuffle(edit lines)
  Sketch { ..self, drawing: lines.join("\n") }
}

pub fn Sketch.shifted(self, right: Int, up: Int) -> Sketch {
  var text = ""
  for line in @drawing.lines() {
    for index, word in line.split(' ').list() {
      shift = if index % 2 == 0 { right } else { up }
      text.add(" {decimal(Number.read(word).plus(Number.read("{shift}")))}")
    }

    text.add("\n")
  }

  Sketch { ..self, drawing: text }
}

// Adds -1, 0 or 1 in the twentieth place, which no float can show.
fn nudged(number: Number, edit rng: Rng) -> Number {
  hair = Number { top: Integer.from_int(rng.below(3) - 1), bottom: Integer.from_int(10).pow(20) }
  number.plus(hair)
}

// Returns the sketch turned, scaled and moved to where floats can't tell its points apart, or
// can't hold them at all. That's done exactly, so ends that were just the gap apart still are.
// In half of the results, some points and the gap are a hair off as well.
pub fn distorted(sketch: Sketch, edit rng: Rng) -> Sketch {
  (cos, sin, minus_sin) = if rng.below(2) == 0 { ("1", "0", "0") } else { ("0.6", "0.8", "-0.8") }
  rows = [(Number.read(cos), Number.read(minus_sin)), (Number.read(sin), Number.read(cos))]
  scale = Number.read(pick(edit rng, [
    "1",
    "0.1234567890123456789012345",
    "0.0000000000000001",
    "0.{"0".repeat(323)}1",
    "3{"0".repeat(307)}",
  ]))
  shift = Number.read(pick(edit rng, ["0", "1", "-0.30000000000000000007", "9007199254740993"]))
  has_hairs = rng.below(2) == 0

  var text = "", places = Map<Text, Text>()
  for line in sketch.drawing.lines() {
    for point in line.split(' ').list().chunks(2) {
      // A point is moved in the same way each time that it's named, so corners stay closed.
      key = point.join(" ")
      if not places.has(key) {
        var x = Number.read(point[0]), y = Number.read(point[1]), place = ""
        if has_hairs and rng.below(3) == 0 {
          x = nudged(x, edit rng)
          y = nudged(y, edit rng)
        }

        for (by_x, by_y) in rows {
          turned = x.times(by_x).plus(y.times(by_y))
          place.add(" {decimal(turned.times(scale).plus(shift))}")
        }

        places[key] = place
      }

      text.add(places[key])
    }

    text.add("\n")
  }

  var gap = Number.read(sketch.gap)
  if has_hairs and not gap.top.is_zero() { gap = nudged(gap, edit rng) }
  Sketch { drawing: text, gap: decimal(gap.times(scale)) }
}
