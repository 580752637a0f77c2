// A tree of upright boxes, to search many of a drawing's points. It's all exact.
import random { Rng }
import ./exact { Point, Rational }
import ./line { Line }
import ./measures { Distance }

// Returns small numbers that compare just as these do.
fn ranks(numbers: [Rational]) -> List<Size> {
  var rising = List<Size>.filled_by(numbers.size, index => index)
  rising.sort_with((a, b) => numbers[a].compare(numbers[b]) < 0)
  var found = List<Size>.filled(numbers.size, 0)
  for at in 1..rising.size {
    (before, index) = (rising[at - 1], rising[at])
    found[index] = if numbers[index] == numbers[before] { found[before] } else { at }
  }

  found
}

// The ranks of each point's x and y, which are much quicker to compare.
data Ranks { x: List<Size>, y: List<Size> }

// Each side is the index of a point that's on it.
data Bounds { left: Size, right: Size, bottom: Size, top: Size }

fn Bounds.at(point: Size) -> Bounds {
  Bounds { left: point, right: point, bottom: point, top: point }
}

fn Bounds.around(points: [Size], rank: Ranks) -> Bounds {
  require not points.is_empty()

  var all = Bounds.at(points[0])
  for point in points[1..] {
    if rank.x[point] < rank.x[all.left] { all.left = point }
    if rank.x[point] > rank.x[all.right] { all.right = point }
    if rank.y[point] < rank.y[all.bottom] { all.bottom = point }
    if rank.y[point] > rank.y[all.top] { all.top = point }
  }

  all
}

fn Bounds.meets(self, other: Bounds, rank: Ranks) -> Bool {
  rank.x[@left] <= rank.x[other.right]
    and rank.x[other.left] <= rank.x[@right]
    and rank.y[@bottom] <= rank.y[other.top]
    and rank.y[other.bottom] <= rank.y[@top]
}

fn Bounds.is_wide(self, points: [Point]) -> Bool {
  width = Distance(points[@left], points[@right].x, points[@left].y)
  height = Distance(points[@bottom], points[@bottom].x, points[@top].y)
  width.compare(height) >= 0
}

// Measures to the nearest place in the box.
fn Bounds.distance_from(self, from: Point, points: [Point]) -> Distance {
  x = from.x.clamp(points[@left].x, points[@right].x)
  y = from.y.clamp(points[@bottom].y, points[@top].y)
  Distance(from, x, y)
}

// `first` is the least item that's present under the node.
data Node {
  bounds: Bounds,
  halves: (Size, Size)? = none,
  parent: Size? = none,
  first: Size? = none,
}

// A set of items, which are numbered from 0 and are each at a point. An item's leaf is the node of
// the same number, and the root is the last node.
pub type BoxTree { points: [Point], rank: Ranks, nodes: List<Node> }

// Takes the index of each item's point. No item is present until it's added.
pub fn BoxTree.new(places: [Size], points: [Point]) -> BoxTree {
  rank = Ranks { x: ranks(points.map(point => point.x)), y: ranks(points.map(point => point.y)) }
  var tree = BoxTree { points, rank, nodes: places.map(place => Node { bounds: Bounds.at(place) }) }
  var items = List<Size>.filled_by(places.size, item => item)
  if not items.is_empty() { _ = tree.join(edit items, places) }
  tree
}

// Halves the items across their longer side, again and again. Returns the node above them all.
fn BoxTree.join(edit self, edit items: [Size], places: [Size]) -> Size {
  if items.size == 1 { return items[0] }

  bounds = Bounds.around(items.map(item => places[item]), @rank)
  is_wide = bounds.is_wide(@points)
  items.sort_by_int(item => if is_wide { @rank.x[places[item]] } else { @rank.y[places[item]] })

  middle = items.size / 2
  low = @join(edit items[..middle], places)
  high = @join(edit items[middle..], places)
  parent = @nodes.size
  @nodes[low].parent = parent
  @nodes[high].parent = parent
  @nodes.push(Node { bounds, halves: (low, high) })
  parent
}

pub fn BoxTree.add(edit self, item: Size) { @set_leaf(item, first: item) }
pub fn BoxTree.remove(edit self, item: Size) { @set_leaf(item, first: none) }

fn BoxTree.set_leaf(edit self, leaf: Size, first: Size?) {
  @nodes[leaf].first = first
  var node = leaf
  while @nodes[node].parent is some(parent) {
    (low, high) = @nodes[parent].halves else panic("a parent has halves")
    @nodes[parent].first = match (@nodes[low].first, @nodes[high].first) {
      (some(one), some(other)) => min(one, other)
      (one, other) => one else other
    }

    node = parent
  }
}

// No item under `node` is nearer than `distance`, or has a lower number than `first`.
data Prospect { node: Size, distance: Distance, first: Size }

fn Prospect.beats(self, rival: Prospect?) -> Bool {
  other = rival else return true
  (@distance.compare(other.distance), @first) < (0, other.first)
}

fn BoxTree.prospect(self, node: Size, from: Point) -> Prospect? {
  first = try @nodes[node].first
  Prospect { node, distance: @nodes[node].bounds.distance_from(from, @points), first }
}

// Returns the item whose point is nearest, and the least of those that are equally near.
pub fn BoxTree.nearest(self, from: Point) -> Size? {
  if @nodes.is_empty() { return none }
  var best: Prospect? = none
  @improve(edit best, @prospect(@nodes.size - 1, from), from)
  best?.first
}

fn BoxTree.improve(self, edit best: Prospect?, take offered: Prospect?, from: Point) {
  prospect = take offered else return
  if not prospect.beats(best) { return }
  (low, high) = @nodes[prospect.node].halves else {
    best = prospect
    return
  }

  // The better half goes first, since what's found there usually rules out the other.
  var better = @prospect(low, from), worse = @prospect(high, from)
  if worse is some(other) and other.beats(better) { swap(edit better, edit worse) }
  @improve(edit best, better, from)
  @improve(edit best, worse, from)
}

// One side of a border, which runs from the lesser of its points to the greater.
data Side { from: Size, to: Size, bounds: Bounds, line: Line }

fn BoxTree.side(self, one: Size, other: Size) -> Side? {
  order = @points[one].compare(@points[other])
  if order == 0 { return none }
  (from, to) = if order < 0 { (one, other) } else { (other, one) }
  line = Line.through(@points[from], @points[to])
  Side { from, to, bounds: Bounds.around([from, to], @rank), line }
}

fn BoxTree.touches(self, side: Side, box: Bounds) -> Bool {
  if not box.meets(side.bounds, @rank) { return false }
  if [side.from, side.to].any(end => box.meets(Bounds.at(end), @rank)) { return true }

  // These two corners are the farthest above and below the line.
  rises = @rank.y[side.from] <= @rank.y[side.to]
  (upper, lower) = if rises { (box.left, box.right) } else { (box.right, box.left) }
  side.line.side(Point { x: @points[upper].x, y: @points[box.top].y }) >= 0
    and side.line.side(Point { x: @points[lower].x, y: @points[box.bottom].y }) <= 0
}

data Search { area: Bounds, sides: List<Side>, limit: Size, rng: Rng }

// Returns some item below `limit` whose point is inside the border, which goes through these points
// and back to the first. `is_inside` has to agree on any two points that no side comes between, and
// be false outside the border's box. The seed chooses which item is found.
pub fn BoxTree.find_inside(
  self,
  border: [Size],
  limit: Size,
  seed: u64,
  is_inside: fn(Size) -> Bool,
) -> Size? {
  if @nodes.is_empty() { return none }
  var sides = List<Side>()
  for index, point in border {
    if @side(point, border[(index + 1) % border.size]) is some(side) { sides.push(side) }
  }

  var search = Search { area: Bounds.around(border, @rank), sides, limit, rng: random.new(seed) }
  all_sides = List<Size>.filled_by(search.sides.size, side => side)
  @find_under(@nodes.size - 1, all_sides, edit search, is_inside)
}

// Only the sides in `near` can touch the node's box.
fn BoxTree.find_under(
  self,
  index: Size,
  near: [Size],
  edit search: Search,
  is_inside: fn(Size) -> Bool,
) -> Size? {
  node = @nodes[index]
  first = try node.first
  if first >= search.limit or not node.bounds.meets(search.area, @rank) { return none }
  (low, high) = node.halves else return if is_inside(node.bounds.left) { first } else { none }

  // A box that no side touches is all inside, or all outside.
  touching = near.filter(side => @touches(search.sides[side], node.bounds))
  if touching.is_empty() and not is_inside(node.bounds.left) { return none }

  (one, other) = if search.rng.below(2) == 0 { (low, high) } else { (high, low) }
  @find_under(one, touching, edit search, is_inside)
    else @find_under(other, touching, edit search, is_inside)
}
