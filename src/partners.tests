import ./job { edges_of, gap_of }

// Points 0, 1 and 2 are the starts of three lines. The middle one is just the gap from the others,
// which are in other cells.
fn is_accepted(first_three: [List<Size>]) -> Bool {
  drawing = edges_of("-0.3 -0.4 9 -9; 0 0 9 0; 0.3 0.4 9 9")
  check(drawing, first_three + [[], [], []], gap_of("0.5"))
}

test "true partners are accepted in either order" {
  expect is_accepted([[1], each<List<Size>>([0, 2], [2, 0]), [1]])
}

test "a partner that's missing, repeated, too far, not there or on the same edge is refused" {
  expect not is_accepted([[1], each<List<Size>>([], [0], [2], [0, 0], [0, 9], [0, 1], [0, 4]), [1]])
  expect not is_accepted([each<List<Size>>([], [2], [1, 2]), [0, 2], [1]])
}
