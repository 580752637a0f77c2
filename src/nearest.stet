// Chooses the order for --nearest. Throughout, a cut goes by its position in the usual order.
//
// Each of the three rules for waiting is a type, whose `mark_cut` returns the cuts that it then
// lets go. No cut waits for one that's later in the usual order, so some cut is always ready.
import ./boxes { BoxTree }
import ./drawing { Cut, Drawing, Faces }
import ./exact
import ./line { Line }

// Returns each cut once. The next is always the nearest of those that aren't waiting for another.
pub fn tour(cuts: [Cut], drawing: Drawing, faces: Faces) -> List<Size> {
  routes = cuts.map(cut => point_indexes(cut, drawing))
  may_be_plate = cuts.map(cut => is_no_part_of_closed_shape(cut, faces))
  var insides = InsideRule(cuts)
  var levels = LevelRule(cuts, may_be_plate)
  var curls = CurlRule(routes, may_be_plate, drawing)

  var ready = BoxTree(cuts.map(cut => cut.start), drawing.points)
  for index in 0..cuts.size {
    if not insides.holds_back(index) and not levels.holds_back(index) { ready.add(index) }
  }

  var done = List<Size>(), laser = exact.origin
  while ready.nearest(laser) is some(next) {
    ready.remove(next)

    // This rule takes a search, so it's only asked about the cut that would be next.
    if curls.set_aside(next, seed: u64(done.size + next)) { continue }

    done.push(next)
    laser = drawing.points[routes[next][routes[next].size - 1]]
    if insides.mark_cut(next) is some(outline) { ready.add(outline) }
    for path in levels.mark_cut(next) { ready.add(path) }
    for path in curls.mark_cut(next) { ready.add(path) }
  }

  done
}

// Whether the cut is a path that's no part of a closed shape, and so has one face on both sides.
// Such a path may be some of a plate with gaps, and the gaps won't hold that plate in the sheet.
fn is_no_part_of_closed_shape(cut: Cut, faces: Faces) -> Bool {
  sides = faces.sides[cut.edges[0]]
  sides.left == sides.right
}

// An outline waits for every cut inside it.
//
// Each face has an edge on the nearest outline around it, and that holds it until its other edges
// are cut. So no piece comes loose early, in whatever order those go.
type InsideRule { cuts: [Cut], uncut_inside: List<Int> }

fn InsideRule.new(cuts: [Cut]) -> InsideRule {
  var uncut_inside = List.filled(cuts.size, 0)
  for cut in cuts {
    if cut.inside is some(outline) { uncut_inside[outline] += 1 }
  }

  InsideRule { cuts, uncut_inside }
}

fn InsideRule.holds_back(self, cut: Size) -> Bool { @uncut_inside[cut] > 0 }

fn InsideRule.mark_cut(edit self, cut: Size) -> Size? {
  outline = try @cuts[cut].inside
  @uncut_inside[outline] -= 1
  if @holds_back(outline) { none } else { outline }
}

// A path that may be a plate waits for the outlines that precede it and have the same `inside`,
// since any of those may be its hole.
//
// There's a queue for each `inside`, in the usual order. It begins with the first outline that's
// uncut, and has the later outlines and the paths that are waiting.
type LevelRule {
  cuts: [Cut],
  may_be_plate: [Bool],
  queues: Map<Size?, Deque<Size>>,
  is_cut: List<Bool>,
}

fn LevelRule.new(cuts: [Cut], may_be_plate: [Bool]) -> LevelRule {
  var rule = LevelRule { cuts, may_be_plate, queues: Map(), is_cut: List.filled(cuts.size, false) }
  for index, cut in cuts {
    if cut.is_closed or rule.holds_back(index) {
      rule.queues.get_or_insert(cut.inside, Deque()).push_back(index)
    }
  }

  rule
}

fn LevelRule.holds_back(self, cut: Size) -> Bool {
  @may_be_plate[cut]
    and @queues.get(@cuts[cut].inside) is some(queue)
    and queue.first() is some(outline)
    and outline < cut
}

fn LevelRule.mark_cut(edit self, cut: Size) -> List<Size> {
  if not @cuts[cut].is_closed { return [] }
  @is_cut[cut] = true
  edit queue = @queues[@cuts[cut].inside]
  var freed = List<Size>()
  while queue.first() is some(first) and (@is_cut[first] or @may_be_plate[first]) {
    if @may_be_plate[first] { freed.push(first) }
    _ = queue.pop_front()
  }

  freed
}

// A path that may be a plate waits for each cut that precedes it and that it curls around.
//
// `uncut` has an item for each point of each cut that precedes such a path. A cut's items begin at
// its offset, and `owners` has each item's cut.
type CurlRule {
  routes: [List<Size>],
  may_be_plate: [Bool],
  drawing: read Drawing,
  uncut: BoxTree,
  offsets: List<Size>,
  owners: List<Size>,
  paths_waiting_for: List<List<Size>>,
}

fn CurlRule.new(routes: [List<Size>], may_be_plate: [Bool], drawing: Drawing) -> CurlRule {
  last_plate = may_be_plate.find_last_where(may_be => may_be)
  var places = List<Size>(), owners = List<Size>(), offsets: List<Size> = [0]
  for index, route in routes {
    if last_plate is some(last) and index < last {
      places.extend(route)
      owners.grow_by(route.size, index)
    }

    offsets.push(owners.size)
  }

  var uncut = BoxTree(places, drawing.points)
  for item in 0..owners.size { uncut.add(item) }
  paths_waiting_for = List.filled(routes.size, List<Size>())
  CurlRule { routes, may_be_plate, drawing, uncut, offsets, owners, paths_waiting_for }
}

// Returns whether the cut has to wait. If so, it's set aside until one of the cuts that it curls
// around is made. The seed picks that one at random, so it only has to look again a few times.
fn CurlRule.set_aside(edit self, cut: Size, seed: u64) -> Bool {
  route = @routes[cut]

  // One straight edge can't curl around anything, so it needs no search.
  is_one_edge = route.size == 2
  if not @may_be_plate[cut] or is_one_edge { return false }
  item = @uncut.find_inside(route, limit: @offsets[cut], seed, point => {
    curls_around(route, point, @drawing)
  }) else return false

  @paths_waiting_for[@owners[item]].push(cut)
  true
}

fn CurlRule.mark_cut(edit self, cut: Size) -> List<Size> {
  for item in @offsets[cut]..@offsets[cut + 1] { @uncut.remove(item) }
  replace(edit @paths_waiting_for[cut], [])
}

fn point_indexes(cut: Cut, drawing: Drawing) -> List<Size> {
  var route: List<Size> = [cut.start]
  for step, edge in cut.edges { route.push(drawing.edges[edge].far_end(route[step])) }
  route
}

// Whether the route winds around the point, once a straight line joins its ends. It doesn't if the
// point is on the way.
fn curls_around(route: [Size], point: Size, drawing: Drawing) -> Bool {
  var turns = 0
  for step, to in route {
    from = route[if step == 0 { route.size - 1 } else { step - 1 }]
    if point == to { return false }

    // Points are sorted by x, so their indexes show which stretches pass over or under this one.
    (left, right) = (min(from, to), max(from, to))
    if not (left < point < right) { continue }
    left_end = drawing.points[left]
    right_end = drawing.points[right]
    proof drawing.points_rise(left, right)
    side = Line.through(left_end, right_end).side(drawing.points[point])
    if side == 0 { return false }
    if side > 0 { turns += (to - from).sign() }
  }

  turns != 0
}
