import ./job { segments_of }

fn is_accepted(drawn: Str, edges: Str) -> Bool { check(segments_of(drawn), segments_of(edges)) }

test "edges may be split, turned around and in any order" {
  expect is_accepted(
    "0 0 3 1; 1.5 0.5 6 2; 0 0 0 2; 7 7 7 7",
    "6 2 0.3 0.1; 0 1 0 2; 0 0 0.3 0.1; 0 1 0 0",
  )
  expect is_accepted("", "")
}

test "edges are refused if two share a stretch, however short" {
  edges = each(
    "0 0 6 2; 6 2 0 0",
    "0 0 6 2; 1.5 0.5 3 1",
    "0 0 3.00000000000000000003 1.00000000000000000001; 3 1 6 2",
  )

  expect not is_accepted("0 0 6 2", edges)
  expect not is_accepted("0 0 0 2; 5 5 6 6", "0 0 0 2; 5 5 6 6; 0 1 0 2")
}

test "edges are refused if a stretch is lost, made up or moved by a hair" {
  edges = each(
    "",
    "0 0 3 1",
    "0 0 3 1; 3.00000000000000000003 1.00000000000000000001 6 2",
    "0 0 9 3",
    "0 0 6 2; 1 5 2 5",
    "0 0 6 2.00000000000000000001",
  )

  expect not is_accepted("0 0 6 2", edges)
}
