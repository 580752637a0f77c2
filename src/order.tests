import sim
import tasks

const hole = Cut { is_closed: true, start: 1, edges: [0, 1, 2], inside: 1 }
const plate = Cut { is_closed: true, start: 0, edges: [3, 4, 5] }
const stray = Cut { is_closed: false, start: 6, edges: [6] }

expect reorder([hole, plate, stray], [0, 2, 1]) == [Cut { ..hole, inside: 2 }, stray, plate]

test "the job stops if a tour loses a cut, repeats one or makes one up" {
  sim.allow_panics(1)
  tour = each<List<Size>>([0, 1], [0, 1, 1], [0, 1, 2, 2], [0, 1, 3])
  expect tasks.isolated(() => reorder([hole, plate, stray], tour).size) fails _
}
