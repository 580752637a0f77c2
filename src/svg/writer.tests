import random
import ../job { Job }
import ../model { Number, Spot }
import ../printed { Printed }
import ../sketches

fn written(drawing: Str, gap: Str = "0") -> Text { Job(drawing, gap).svg() }

const crossing_at_thirds = "0 0 2 2; 2 0 0 1"

test "a coordinate that no decimal gives is rounded to the nearest, with no trailing zeros" {
  expect written(crossing_at_thirds).contains(" 0.666666667,-0.666666667 ")
  expect written("0 0 9 0; 1 -1 1.000000001 2").contains(`"M 0,0 L 1,0"`)
  expect written("-9 0 9 0; 0 -1 -0.000000001 2").contains(`"M -9,0 L 0,0"`)
}

fn two_thirds(places: Size) -> Text { "0.{"6".repeat(places - 1)}7" }

test "if rounding would make two points one, all that's rounded gets nine more places" {
  places = each(9, 18, 27, 180)
  var drawing = "{crossing_at_thirds}; 10 0 11 1; 11 0 10 0.5"
  for taken in 9..=places by 9 { drawing.add("; {two_thirds(taken)} {two_thirds(taken)} 0 9") }

  svg = written(drawing)
  near = two_thirds(places)
  sixes = two_thirds(places + 9)
  threes = "3".repeat(places + 9)
  expect svg.contains(" {near},-{near} ") and svg.contains(" {sixes},-{sixes} ")
  expect svg.contains(" 10.{threes},-0.{threes} ")
}

test "points that only share a coordinate, or are only close, stay at nine places" {
  other = each("0.666666667 5", "{two_thirds(18)} {two_thirds(18)}")
  expect written("{crossing_at_thirds}; {other} 0 9").contains(" 0.666666667,-0.666666667 ")
}

test "the page is measured from the points as they're written" {
  expect written("0 0 3.4 0; 3.35 -0.05 2.35 2.95; 2.35 2.95 0 0", gap: "0.2")
    .contains(`width="5.333333333mm" height="4.95mm" viewBox="-1 -3.95 5.333333333 4.95">`)
}

test "an SVG's page is kept as it was, and none is made up" {
  start = `<svg xmlns="http://www.w3.org/2000/svg"`
  expect written("<svg id='a'><line y2='1'/></svg>")
    .starts_with("{start}>\n<path d=\"M 0,0 L 0,1\"")
  expect written(
    "<svg preserveAspectRatio='none' viewBox='0,0\r\n1e1 5.0' height='50%' width='2in'/>"
  )
    == start
      + ` width="2in" height="50%" viewBox="0,0 1e1 5.0" preserveAspectRatio="none">`
      + "\n</svg>\n"
}

test "a page's size can't add a shape to the SVG" {
  expect start_tag([("width", `"><circle/>&`)]).ends_with(` width="&quot;>&lt;circle/>&amp;">`)
}

test "the SVG has just the report's cuts, in order, with every y negated" (seed: u64) {
  var rng = random.new(seed), written_as = Map<Spot, Spot>()
  on_grid = sketches.on_grid(edit rng)
  sketch = if rng.below(3) == 0 { sketches.distorted(on_grid, edit rng) } else { on_grid }
  cuts = Printed.of(sketch).cuts
  svg = written(sketch.drawing, sketch.gap)
  lines = svg.lines()
  expect lines.size == cuts.size + 2 and lines[0].count("<") == 1 and lines.last() == "</svg>"
  for index, cut in cuts {
    (path, rest) = lines[index + 1].trim_prefix(`<path d="M `).cut('"')
    expect rest == ` fill="none" stroke="red" stroke-width="0.01"/>`
    expect path.ends_with(" Z") == cut.is_outline
    var stops = path.trim_suffix(" Z").split_text(" L ").map(point => Spot.read(point))
    if cut.is_outline { stops.push(stops[0]) }
    expect stops.size == cut.moves.size + 1 and not path.has('/')
    for at, stop in stops {
      reported = if at == 0 { cut.moves[0].from } else { cut.moves[at - 1].to }
      expect reported.is_within(Number.read("0.00000000071"), Spot { ..stop, y: stop.y.neg() })
      expect written_as.get_or_insert(reported, stop) == stop
    }
  }

  expect Set.of(written_as.values()).size == written_as.size
}
