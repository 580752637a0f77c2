// Chooses the order for --nearest. Throughout, a cut goes by its position in the usual order.
import ./boxes { Bounds, BoxTree }
import ./drawing { Cut, Drawing }
import ./exact

// Returns each cut once. The next is always the nearest of those that aren't waiting for another.
pub fn tour(cuts: [Cut], drawing: Drawing) -> List<Size> {
  var uncut_inside = List.filled(cuts.size, 0)
  for cut in cuts {
    if cut.inside is some(outline) { uncut_inside[outline] += 1 }
  }

  var ready = BoxTree(cuts.map(cut => Bounds.at(cut.start)), drawing.points)
  for index, count in uncut_inside {
    if count == 0 { ready.add(index) }
  }

  routes = cuts.map(cut => point_indexes(cut, drawing))
  var done = List<Size>(), laser = exact.origin
  while ready.nearest(laser) is some(next) {
    ready.remove(next)
    done.push(next)
    laser = drawing.points[routes[next][routes[next].size - 1]]

    // Each face has an edge on the nearest outline around it, and that holds it until its other
    // edges are cut. So no piece comes loose early, in whatever order those go.
    if cuts[next].inside is some(outline) {
      uncut_inside[outline] -= 1
      if uncut_inside[outline] == 0 { ready.add(outline) }
    }
  }

  done
}

fn point_indexes(cut: Cut, drawing: Drawing) -> List<Size> {
  var route: List<Size> = [cut.start]
  for step, edge in cut.edges { route.push(drawing.edges[edge].far_end(route[step])) }
  route
}
