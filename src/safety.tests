// Edges 0 and 1 are the halves of an outline, and edge 2 divides it. Edges 3 and 4 are a hole in
// one half.
const edges: List<Edge> = [
  Edge { from: 0, to: 1, source: 1 },
  Edge { from: 0, to: 1, source: 2 },
  Edge { from: 0, to: 1, source: 3 },
  Edge { from: 2, to: 3, source: 4 },
  Edge { from: 2, to: 3, source: 5 },
]

const part: List<Sides> = [
  Sides { left: 1, right: outside, nesting: 0 },
  Sides { left: outside, right: 2, nesting: 0 },
  Sides { left: 2, right: 1, nesting: 0 },
  Sides { left: 3, right: 1, nesting: 1 },
  Sides { left: 1, right: 3, nesting: 1 },
]

const hole = Cut { is_closed: true, start: 2, edges: [3, 4], inside: 2 }
const divider = Cut { is_closed: false, start: 0, edges: [2], inside: 2 }
const outline = Cut { is_closed: true, start: 0, edges: [0, 1] }

fn is_accepted(cuts: [Cut]) -> Bool {
  check(cuts, edges, part, Map.of_pairs([(1, 2), (2, 2), (3, 0)]))
}

expect is_accepted([hole, divider, outline])

test "the divider may be cut while it still has a half to hold it" {
  expect check_held([3, 4, 2, 0, 1], part)
  expect check_held([3, 4, 0, 2, 1], part)
  expect not check_held([3, 4, 0, 1, 2], part)
}

test "an order is refused if it repeats an edge, misses one or makes one up" {
  expect not is_accepted([hole, Cut { ..divider, edges: [2, 2, 2] }, outline])
  expect not check([Cut { ..hole, inside: 1 }, outline], edges, part, Map.of_pairs([
    (1, 1),
    (2, 1),
    (3, 0),
  ]))
  expect not is_accepted([hole, Cut { ..divider, edges: [2, 5] }, outline])
}

test "an order that begins a figure before its hole doesn't go outward, though it may be safe" {
  expect check_outward([hole, divider, outline], part)
  expect not check_outward([divider, hole, outline], part)
  expect check([divider, hole, outline], edges, part, Map.of_pairs([(1, 2), (2, 2), (3, 1)]))
}

test "an order is refused if it begins an outline before its hole" {
  hole_last = [Cut { ..divider, inside: 1 }, outline, Cut { ..hole, inside: 1 }]
  expect not check(hole_last, edges, part, Map.of_pairs([(1, 1), (2, 1), (3, 2)]))
  expect not is_accepted([hole, divider, Cut { ..outline, inside: 1 }])
}

test "an order is refused if a cut's outline is missing or wrong, whatever is said of the faces" {
  inside = each<Size?>(none, 0, 1)
  var around = Map<Size, Size>()
  for face in 0..4 {
    if each<Size?>(none, 0, 1, 2) is some(index) { around[face] = index }
  }

  expect not check([Cut { ..hole, inside }, divider, outline], edges, part, around)
  expect not check([hole, Cut { ..divider, inside }, outline], edges, part, around)
}

test "an order is refused if a cut starts elsewhere, goes clockwise or is of the wrong kind" {
  expect not is_accepted([hole, Cut { ..divider, start: 2 }, outline])
  expect not is_accepted([hole, divider, Cut { ..outline, start: 1 }])
  expect not is_accepted([hole, Cut { ..divider, is_closed: true }, outline])
  expect not is_accepted([Cut { ..hole, is_closed: false }, divider, outline])
}
