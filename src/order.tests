// The usual order, and the check on a tour that changes it.
import sim
import tasks
import ./job { cuts, problems_in, reported }
import ./sketches { rectangle }

test "a square hole is cut before its square plate" {
  drawing = "0 0 9 0; 9 0 9 9; 9 9 0 9; 0 9 0 0; 3 3 6 3; 6 3 6 6; 6 6 3 6; 3 6 3 3"
  expect reported("", drawing, gap: "0")
    == ["cut 1: outline inside cut 2: 3,3 6,3 6,6 3,6 3,3", "cut 2: outline: 0,0 9,0 9,9 0,9 0,0"]
}

test "an island is cut before its hole, and the hole before its outline" {
  expect cuts("{rectangle(0, 0, 9, 9)}; {rectangle(2, 2, 3, 3)}; {rectangle(1, 1, 8, 8)}") == [
    "1: outline inside cut 2: 2,2 3,2 3,3 2,3 2,2",
    "2: outline inside cut 3: 1,1 8,1 8,8 1,8 1,1",
    "3: outline: 0,0 9,0 9,9 0,9 0,0",
  ]
}

test "a hole that touches its outline is still cut first" {
  expect cuts("{rectangle(0, 0, 9, 9)}; 0 0 5 1; 5 1 1 5; 1 5 0 0")
    == ["1: outline inside cut 2: 0,0 5,1 1,5 0,0", "2: outline: 0,0 9,0 9,9 0,9 0,0"]
}

test "a side that two parts share is cut once, after their holes and before they come loose" {
  expect cuts("{rectangle(0, 0, 4, 4)}; {rectangle(4, 0, 8, 4)}; {rectangle(5, 1, 6, 2)}") == [
    "1: outline inside cut 3: 5,1 6,1 6,2 5,2 5,1",
    "2: path inside cut 3: 4,0 4,4",
    "3: outline: 0,0 4,0 8,0 8,4 4,4 0,4 0,0",
  ]
}

test "outlines that touch at a corner are separate cuts" {
  expect cuts("{rectangle(0, 0, 1, 1)}; {rectangle(1, 1, 2, 2)}")
    == ["1: outline: 0,0 1,0 1,1 0,1 0,0", "2: outline: 1,1 2,1 2,2 1,2 1,1"]
}

test "a hole comes first whether or not the gap in its outline is closed" {
  drawing = "0 0 9 0; 9 0 0 9; 0 9 0 0.1; {rectangle(1, 1, 2, 2)}"
  expect cuts(drawing, gap: "0.1")
    == ["1: outline inside cut 2: 1,1 2,1 2,2 1,2 1,1", "2: outline: 0,0 9,0 0,9 0,0"]
  expect cuts(drawing) == ["1: outline: 1,1 2,1 2,2 1,2 1,1", "2: path: 0,0 9,0 0,9 0,0.1"]
}

test "a hole with a gap is cut before its plate with a gap" {
  plate = "0 0 40 0; 40 0 40 20; 40 20 0 20; 0 20 0 0.15"
  expect reported("", "{plate}; 5 5 15 5; 15 5 10 12.5; 10 12.5 5 5.15", gap: "0.1") == [
    "cut 1: path: 5,5 15,5 10,12.5 5,5.15",
    "cut 2: path: 0,0 40,0 40,20 0,20 0,0.15",
    "problem: loose end at 0,0 (line 1): no other loose end is within the gap",
    "problem: loose end at 0,0.15 (line 4): no other loose end is within the gap",
    "problem: loose end at 5,5 (line 5): no other loose end is within the gap",
    "problem: loose end at 5,5.15 (line 7): no other loose end is within the gap",
  ]
}

test "paths at one level go by their width plus their height, and then by the input's order" {
  plate = "0 0 40 0; 40 0 40 20; 40 20 0 20; 0 20 0 0"
  drawing = "{plate}; 30 5 36 5; 20 5 22 8; 10 5 10 10; 5 15 7 15; 50 0 51 0"
  expect cuts(drawing, gap: "0.1") == [
    "1: path inside cut 5: 5,15 7,15",
    "2: path inside cut 5: 20,5 22,8",
    "3: path inside cut 5: 10,5 10,10",
    "4: path inside cut 5: 30,5 36,5",
    "5: outline: 0,0 40,0 40,20 0,20 0,0",
    "6: path: 50,0 51,0",
  ]
  expect problems_in(drawing, gap: "0.1").size == 10
}

test "a path's size is exact, and is measured after repairs" {
  expect cuts("0 0 1.00000000000000000001 0; 5 0 5 1")[0] == "1: path: 5,0 5,1"
  expect cuts("0 0 3 0; 3.5 0 6 0; 0 9 5 9", gap: "0.5")[0] == "1: path: 0,9 5,9"
}

test "a tie goes to the cut that was begun first in the input" {
  expect cuts("5 5 6 6; 20 0 23 0; 4 5 5 5") == ["1: path: 4,5 5,5 6,6", "2: path: 20,0 23,0"]
}

test "the middle of a grid is cut before the lines that hold it" {
  drawing = "{rectangle(0, 0, 3, 3)}; 1 0 1 3; 2 0 2 3; 0 1 3 1; 0 2 3 2"
  order = cuts(drawing)
  expect order.size == 10
  expect order[0] == "1: outline inside cut 10: 1,2 1,1 2,1 2,2 1,2"
  expect order[9].starts_with("10: outline: 0,0 1,0 2,0 3,0")
}

const hole_cut = Cut { is_closed: true, start: 1, edges: [0, 1, 2], inside: 1 }
const plate_cut = Cut { is_closed: true, start: 0, edges: [3, 4, 5] }
const stray_cut = Cut { is_closed: false, start: 6, edges: [6] }

expect reorder([hole_cut, plate_cut, stray_cut], [0, 2, 1])
  == [Cut { ..hole_cut, inside: 2 }, stray_cut, plate_cut]

test "the job stops if a tour loses a cut, repeats one or makes one up" {
  sim.allow_panics(1)
  tour = each<List<Size>>([0, 1], [0, 1, 1], [0, 1, 2, 2], [0, 1, 3])
  expect tasks.isolated(() => reorder([hole_cut, plate_cut, stray_cut], tour).size) fails _
}
