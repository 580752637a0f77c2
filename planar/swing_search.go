package planar

import (
	"math/rand/v2"
	"slices"
)

// A group is some points, and the swings that may hold them.
type group struct {
	points []*Point
	swings []*swing
}

func (g group) work() int { return len(g.points) * len(g.swings) }

// search sets holdsPoint in each swing that holds another point, and overwrites the group's slices.
//
// It divides the group by a line, again and again, so that few pairs need a test. The lines are
// picked at random, which only changes how long it takes.
func (g group) search() {
	for tries := 1; g.work() > 0; tries++ {
		at := rand.IntN(len(g.points))
		point := g.points[at]

		// Tries that fail mustn't cost much more than testing every pair would.
		if 4*tries < min(len(g.points), len(g.swings)) && g.searchInParts(point) {
			return
		}

		g.swings = slices.DeleteFunc(g.swings, func(s *swing) bool {
			s.holdsPoint = s.holdsPoint || s.holdsOther(point)
			return s.holdsPoint
		})
		g.points[at] = g.points[0]
		g.points = g.points[1:]
	}
}

// searchInParts does nothing unless one of three lines saves a quarter of the work. An upright or a
// level one parts short swings. An edge's own line parts long ones that lie side by side, which the
// boxes of a boxTree can't do if they're slanted.
func (g group) searchInParts(through *Point) bool {
	edge := g.swings[rand.IntN(len(g.swings))].corners
	for _, sideOf := range []func(*Point) int{
		func(p *Point) int { return compareX(p, through) },
		func(p *Point) int { return compareY(p, through) },
		func(p *Point) int { return turn(edge[0], edge[1], p) },
	} {
		parts := g.divide(sideOf)
		if 4*(parts[0].work()+parts[1].work()+parts[2].work()) <= 3*g.work() {
			for _, part := range parts {
				part.search()
			}
			return true
		}
	}
	return false
}

// divide returns what's on side -1 of a line, on the line, and on side 1.
func (g group) divide(sideOf func(*Point) int) (parts [3]group) {
	for _, p := range g.points {
		part := &parts[sideOf(p)+1]
		part.points = append(part.points, p)
	}
	for _, s := range g.swings {
		least, greatest := s.reach(sideOf)
		for side := least; side <= greatest; side++ {
			parts[side+1].swings = append(parts[side+1].swings, s)
		}
	}
	return parts
}
