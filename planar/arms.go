package planar

import "iter"

// A graph is a drawing's points, each with the points at the other ends of its edges.
type graph struct {
	points    []*Point
	neighbors [][]int
}

// An arm is the straight line that leads to a loose end, however it's divided. It has the points
// from that end back to its anchor, which stays put as the end moves.
type arm []int

func (a arm) end() int        { return a[0] }
func (a arm) anchor() int     { return last(a) }
func (a arm) isOneEdge() bool { return len(a) == 2 }

func last(points []int) int { return points[len(points)-1] }

func (g graph) armOf(end int) arm { return g.straightRun(end, g.neighbors[end][0]) }

// straightRun takes the two ends of an edge, and returns the points from the first to where its
// line ends, bends or meets another. It stops at a junction because a join mustn't move one.
func (g graph) straightRun(from, via int) []int {
	run := []int{from}
	for point := range g.walkStraight(from, via) {
		run = append(run, point)
		if len(g.neighbors[point]) > 2 {
			break
		}
	}
	return run
}

// areEndsOfOneLine reports whether edges lead straight from one of the pair to the other. It goes
// through junctions, because a line that others cross is still one line.
func (g graph) areEndsOfOneLine(pair Pair) bool {
	for point := range g.walkStraight(pair.First, g.neighbors[pair.First][0]) {
		if point == pair.Second {
			return true
		}
	}
	return false
}

// walkStraight takes the two ends of an edge. It yields via, and then each point that edges lead
// straight on to.
func (g graph) walkStraight(from, via int) iter.Seq[int] {
	return func(yield func(int) bool) {
		for behind, at := from, via; yield(at); {
			next, goesOn := g.straightOn(behind, at)
			if !goesOn {
				return
			}
			behind, at = at, next
		}
	}
}

// straightOn returns the neighbor of via that's straight ahead, coming from another point.
func (g graph) straightOn(from, via int) (next int, goesOn bool) {
	p, q := g.points[from], g.points[via]
	for _, neighbor := range g.neighbors[via] {
		if r := g.points[neighbor]; isBetween(p, q, r) && turn(p, q, r) == 0 {
			return neighbor, true
		}
	}
	return 0, false
}
