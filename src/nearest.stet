// Chooses the order for --nearest. Throughout, a cut goes by its position in the usual order.
import ./boxes { BoxTree }
import ./drawing { Cut, Drawing, Faces }
import ./exact
import ./line { Line }

// The outlines and loose paths that have the same `inside`, in the usual order.
type Queue = Deque<Size>

// Readies each path that has no uncut outline ahead of it, since any of those may be its hole.
fn release_paths(edit queue: Queue, edit ready: BoxTree, cuts: [Cut], is_cut: [Bool]) {
  while queue.first() is some(first) and (is_cut[first] or not cuts[first].is_closed) {
    if not cuts[first].is_closed { ready.add(first) }
    _ = queue.pop_front()
  }
}

// Returns each cut once. The next is always the nearest of those that aren't waiting for another.
pub fn tour(cuts: [Cut], drawing: Drawing, faces: Faces) -> List<Size> {
  var uncut_inside = List.filled(cuts.size, 0)
  for cut in cuts {
    if cut.inside is some(outline) { uncut_inside[outline] += 1 }
  }

  // A path with one face on both sides may be some of a plate with gaps, which won't hold it.
  is_loose = cuts.map(cut => faces.sides[cut.edges[0]].left == faces.sides[cut.edges[0]].right)
  var ready = BoxTree(cuts.map(cut => cut.start), drawing.points)
  var queues = Map<Size?, Queue>(), is_cut = List.filled(cuts.size, false)
  for index, cut in cuts {
    if cut.is_closed or is_loose[index] {
      queues.get_or_insert(cut.inside, Queue()).push_back(index)
    }

    if uncut_inside[index] == 0 and not is_loose[index] { ready.add(index) }
  }

  for _, edit queue in queues { release_paths(edit queue, edit ready, cuts, is_cut) }

  routes = cuts.map(cut => point_indexes(cut, drawing))

  // `uncut` has an item for each point of each cut that precedes a loose path, and a cut's items
  // begin at its offset.
  last_loose = is_loose.find_last_where(loose => loose)
  var places = List<Size>(), owners = List<Size>(), offsets: List<Size> = [0]
  for index, route in routes {
    if last_loose is some(last) and index < last {
      places.extend(route)
      owners.grow_by(route.size, index)
    }

    offsets.push(owners.size)
  }

  var uncut = BoxTree(places, drawing.points)
  for item in 0..owners.size { uncut.add(item) }

  var paths_waiting_for = List.filled(cuts.size, List<Size>())
  var done = List<Size>(), laser = exact.origin
  while ready.nearest(laser) is some(next) {
    ready.remove(next)

    // No cut waits for one that's later in the usual order, so some cut is always ready.
    if is_loose[next] and cuts[next].edges.size > 1 {
      // If it waits for one of its holes at random, it only has to look again a few times.
      seed = u64(done.size + next)
      found = uncut.find_inside(routes[next], limit: offsets[next], seed, point => {
        curls_around(routes[next], point, drawing)
      })

      if found is some(item) {
        paths_waiting_for[owners[item]].push(next)
        continue
      }
    }

    done.push(next)
    is_cut[next] = true
    for item in offsets[next]..offsets[next + 1] { uncut.remove(item) }
    laser = drawing.points[routes[next][routes[next].size - 1]]
    for path in paths_waiting_for[next] { ready.add(path) }
    if cuts[next].is_closed {
      release_paths(edit queues[cuts[next].inside], edit ready, cuts, is_cut)
    }

    // Each face has an edge on the nearest outline around it, and that holds it until its other
    // edges are cut. So no piece comes loose early, in whatever order those go.
    if cuts[next].inside is some(outline) {
      uncut_inside[outline] -= 1
      if uncut_inside[outline] == 0 { ready.add(outline) }
    }
  }

  done
}

fn point_indexes(cut: Cut, drawing: Drawing) -> List<Size> {
  var route: List<Size> = [cut.start]
  for step, edge in cut.edges { route.push(drawing.edges[edge].far_end(route[step])) }
  route
}

// Whether the route winds around the point, once a straight line joins its ends. It doesn't if the
// point is on the way.
fn curls_around(route: [Size], point: Size, drawing: Drawing) -> Bool {
  var turns = 0
  for step, to in route {
    from = route[if step == 0 { route.size - 1 } else { step - 1 }]
    if point == to { return false }

    // Points are sorted by x, so their indexes show which stretches pass over or under this one.
    (left, right) = (min(from, to), max(from, to))
    if not (left < point < right) { continue }
    left_end = drawing.points[left]
    right_end = drawing.points[right]
    proof drawing.points_rise(left, right)
    side = Line.through(left_end, right_end).side(drawing.points[point])
    if side == 0 { return false }
    if side > 0 { turns += (to - from).sign() }
  }

  turns != 0
}
