// Upright boxes around a drawing's points, and a tree to search many of them. It's all exact.
import ./exact { Distance, Point }

// Each side is the index of a point that's on it.
pub data Bounds { left: Size, right: Size, bottom: Size, top: Size }

pub fn Bounds.at(point: Size) -> Bounds {
  Bounds { left: point, right: point, bottom: point, top: point }
}

pub fn Bounds.around(boxes: [Bounds], points: [Point]) -> Bounds {
  require not boxes.is_empty()

  var all = boxes[0]
  for box in boxes[1..] {
    if points[box.left].x.compare(points[all.left].x) < 0 { all.left = box.left }
    if points[box.right].x.compare(points[all.right].x) > 0 { all.right = box.right }
    if points[box.bottom].y.compare(points[all.bottom].y) < 0 { all.bottom = box.bottom }
    if points[box.top].y.compare(points[all.top].y) > 0 { all.top = box.top }
  }

  all
}

fn Bounds.meets(self, other: Bounds, points: [Point]) -> Bool {
  points[@left].x.compare(points[other.right].x) <= 0
    and points[other.left].x.compare(points[@right].x) <= 0
    and points[@bottom].y.compare(points[other.top].y) <= 0
    and points[other.bottom].y.compare(points[@top].y) <= 0
}

fn Bounds.is_wide(self, points: [Point]) -> Bool {
  width = Distance(points[@left], points[@right].x, points[@left].y)
  height = Distance(points[@bottom], points[@bottom].x, points[@top].y)
  width.compare(height) >= 0
}

// Measures to the nearest place in the box.
fn Bounds.distance_from(self, from: Point, points: [Point]) -> Distance {
  x = from.x.clamp(points[@left].x, points[@right].x)
  y = from.y.clamp(points[@bottom].y, points[@top].y)
  Distance(from, x, y)
}

// `first` is the least item that's present under the node.
data Node {
  bounds: Bounds,
  halves: (Size, Size)? = none,
  parent: Size? = none,
  first: Size? = none,
}

// A set of items, which are numbered from 0 and each have a box. An item's leaf is the node of the
// same number, and the root is the last node.
pub type BoxTree { points: [Point], nodes: List<Node> }

// Takes each item's box. No item is present until it's added.
pub fn BoxTree.new(boxes: [Bounds], points: [Point]) -> BoxTree {
  var tree = BoxTree { points, nodes: boxes.map(bounds => Node { bounds }) }
  var items = List<Size>.filled_by(boxes.size, item => item)
  if not items.is_empty() { _ = tree.join(edit items) }
  tree
}

// Halves the items across their longer side, again and again. Returns the node above them all.
fn BoxTree.join(edit self, edit items: [Size]) -> Size {
  if items.size == 1 { return items[0] }

  bounds = Bounds.around(items.map(item => @nodes[item].bounds), @points)
  is_wide = bounds.is_wide(@points)
  items.sort_with((one, other) => {
    (a, b) = (@nodes[one].bounds, @nodes[other].bounds)
    if is_wide {
      @points[a.left].x.compare(@points[b.left].x) < 0
    } else {
      @points[a.bottom].y.compare(@points[b.bottom].y) < 0
    }
  })

  middle = items.size / 2
  low = @join(edit items[..middle])
  high = @join(edit items[middle..])
  parent = @nodes.size
  @nodes[low].parent = parent
  @nodes[high].parent = parent
  @nodes.push(Node { bounds, halves: (low, high) })
  parent
}

pub fn BoxTree.add(edit self, item: Size) { @set_leaf(item, first: item) }
pub fn BoxTree.remove(edit self, item: Size) { @set_leaf(item, first: none) }

fn BoxTree.set_leaf(edit self, leaf: Size, first: Size?) {
  @nodes[leaf].first = first
  var node = leaf
  while @nodes[node].parent is some(parent) {
    (low, high) = @nodes[parent].halves else panic("a parent has halves")
    @nodes[parent].first = match (@nodes[low].first, @nodes[high].first) {
      (some(one), some(other)) => min(one, other)
      (one, other) => one else other
    }

    node = parent
  }
}

// No item under `node` is nearer than `distance`, or has a lower number than `first`.
data Prospect { node: Size, distance: Distance, first: Size }

fn Prospect.beats(self, rival: Prospect?) -> Bool {
  other = rival else return true
  (@distance.compare(other.distance), @first) < (0, other.first)
}

fn BoxTree.prospect(self, node: Size, from: Point) -> Prospect? {
  first = try @nodes[node].first
  Prospect { node, distance: @nodes[node].bounds.distance_from(from, @points), first }
}

// Returns the item whose box is nearest, and the least of those that are equally near.
pub fn BoxTree.nearest(self, from: Point) -> Size? {
  if @nodes.is_empty() { return none }
  var best: Prospect? = none
  @improve(edit best, @prospect(@nodes.size - 1, from), from)
  best?.first
}

fn BoxTree.improve(self, edit best: Prospect?, take offered: Prospect?, from: Point) {
  prospect = take offered else return
  if not prospect.beats(best) { return }
  (low, high) = @nodes[prospect.node].halves else {
    best = prospect
    return
  }

  // The better half goes first, since what's found there usually rules out the other.
  var better = @prospect(low, from), worse = @prospect(high, from)
  if worse is some(other) and other.beats(better) { swap(edit better, edit worse) }
  @improve(edit best, better, from)
  @improve(edit best, worse, from)
}

// Returns some item below `limit` whose box meets the area, and that passes the test.
pub fn BoxTree.find(self, area: Bounds, limit: Size, passes: fn(Size) -> Bool) -> Size? {
  if @nodes.is_empty() { return none }
  var unsearched: List<Size> = [@nodes.size - 1]
  while unsearched.pop() is some(index) {
    node = @nodes[index]
    first = node.first else continue
    if first >= limit or not node.bounds.meets(area, @points) { continue }
    if node.halves is some((low, high)) {
      unsearched.extend([high, low])
    } else if passes(first) {
      return first
    }
  }

  none
}
