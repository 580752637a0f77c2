import random { Rng }
import ./job { segments_of }
import ./model { Spot }
import ./sketches

// Many of these are equal or equally far apart, and they may differ by less than a float can show.
fn scattered_points(edit rng: Rng) -> List<Point> {
  crowded = sketches.crowded(edit rng)
  sketch = if rng.below(3) == 0 { sketches.distorted(crowded, edit rng) } else { crowded }
  segments = segments_of(sketch.drawing)
  segments.first_items(1 + rng.below(segments.size)).map(segment => segment.from)
}

test "the tree finds the first of the nearest items, as they come and go" (seed: u64) {
  var rng = random.new(seed)
  points = scattered_points(edit rng)
  spots = points.map(point => Spot.read(point.exact_text()))
  var tree = BoxTree(List<Size>.filled_by(points.size, item => item), points)
  var present = Set<Size>()
  for _ in 0..100 {
    item = rng.below(points.size)
    if present.has(item) {
      _ = present.swap_remove(item)
      tree.remove(item)
    } else {
      present.add(item)
      tree.add(item)
    }

    from = rng.below(points.size)
    var measured =
      present.keys().sorted().map(each => (each, spots[each].squared_distance(spots[from])))
    measured.sort_with((a, b) => a.1.order(b.1) < 0)
    expect tree.nearest(points[from]) == measured.first().map(((nearest, _)) => nearest)
  }
}

test "the tree finds each item that's inside a border, and below the limit" (seed: u64) {
  var rng = random.new(seed)
  points = scattered_points(edit rng)
  spots = points.map(point => Spot.read(point.exact_text()))
  items = List<Size>.filled_by(points.size, item => item)
  var tree = BoxTree(items, points)
  for item in items { tree.add(item) }

  border = List<Size>.filled_by(3 + rng.below(4), _ => rng.below(points.size))
  sides = List.filled_by(border.size, at => model.Line {
    from: spots[border[at]],
    to: spots[border[(at + 1) % border.size]],
  })

  is_inside = spots.map(spot => model.winds_around(sides, spot))
  limit = rng.below(points.size + 1)
  var found = List<Size>()
  while tree.find_inside(border, limit, seed, point => is_inside[point]) is some(item) {
    found.push(item)
    tree.remove(item)
  }

  expect found.sorted() == items[..limit].filter(item => is_inside[item])
}

expect BoxTree([], []).nearest(exact.origin) is none
