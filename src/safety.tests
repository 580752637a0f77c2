fn one_by_one(edges: [Size]) -> List<Cut> {
  edges.map(edge => Cut { is_closed: false, start: 0, edges: [edge] })
}

// Edges 0 and 1 are the halves of an outline, edge 2 divides it, and edge 3 is a hole in one half.
const part: List<Sides> = [
  Sides { left: 1, right: outside, nesting: 0 },
  Sides { left: 2, right: outside, nesting: 0 },
  Sides { left: 1, right: 2, nesting: 0 },
  Sides { left: 3, right: 1, nesting: 1 },
]

test "an order is accepted if the divider still has a half to hold it" {
  expect check(one_by_one([3, 2, 0, 1]), part)
  expect check(one_by_one([3, 0, 2, 1]), part)
  expect not check(one_by_one([3, 0, 1, 2]), part)
}

test "an order is refused if it repeats an edge, misses one or makes one up" {
  expect not check(one_by_one([3, 2, 0, 1, 1]), part)
  expect not check(one_by_one([3, 2, 0]), part)
  expect not check(one_by_one([3, 2, 0, 1, 4]), part)
}

test "an order is refused if it begins an outline before its hole" {
  expect not check(one_by_one([2, 3, 0, 1]), part)

  var cuts = one_by_one([3, 2, 0, 1])
  cuts[2].inside = 1
  expect not check(cuts, part)
}
