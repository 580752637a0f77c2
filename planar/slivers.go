package planar

import (
	"math/big"
	"slices"
)

// A sliver's length is over this many times the gap.
const sliverLengthInGaps = 20

// onSlivers reports, for each place, whether it's on a sliver, as NOTES.md defines that.
func (d Drawing) onSlivers(places []*Point, gap *big.Rat) []bool {
	neighbors := d.neighbors()
	isJudged, isOnSliver := make([]bool, len(d.Points)), make([]bool, len(d.Points))
	found := make([]bool, len(places))
	d.locate(places, func(place, start int) {
		if !isJudged[start] {
			route, isClosed := follow(start, neighbors, isJudged)
			if isClosed && d.isLongAndThin(route, gap) {
				for _, point := range route {
					isOnSliver[point] = true
				}
			}
		}
		found[place] = isOnSliver[start]
	})
	return found
}

// locate visits each place that's on the drawing, with an end of an edge that it's on. A meeting
// place is usually an end itself, but not if its edges were merged into a longer one.
func (d Drawing) locate(places []*Point, visit func(place, point int)) {
	var others []int
	for place, p := range places {
		if point, isEnd := slices.BinarySearchFunc(d.Points, p, comparePoints); isEnd {
			visit(place, point)
		} else {
			others = append(others, place)
		}
	}

	tree := newBoxTree(len(others), func(item int) box { return places[others[item]].box() })
	for _, edge := range d.Edges {
		from, to := d.Points[edge.From], d.Points[edge.To]
		area := from.box().union(to.box())
		tree.search(&area, from, func(item int) {
			if p := places[others[item]]; turn(from, to, p) == 0 && isBetween(from, p, to) {
				visit(others[item], edge.From)
			}
		})
	}
}

// follow goes one way from start, through points that have two edges and aren't seen yet, and marks
// them as seen. The route is closed if it comes back to start, which is then its last point too.
func follow(start int, neighbors [][]int, isSeen []bool) (route []int, isClosed bool) {
	route = []int{start}
	from, at := neighbors[start][0], start
	for len(neighbors[at]) == 2 && !isSeen[at] {
		isSeen[at] = true
		from, at = at, otherOfTwo(neighbors[at], from)
		route = append(route, at)
	}
	return route, len(route) > 1 && at == start
}

func otherOfTwo(points []int, one int) int {
	if points[0] == one {
		return points[1]
	}
	return points[0]
}

// isLongAndThin reports whether a closed route has a sliver's length and area.
func (d Drawing) isLongAndThin(route []int, gap *big.Rat) bool {
	m := d.measure(route)
	least := new(big.Rat).Mul(gap, big.NewRat(sliverLengthInGaps, 1))
	return isOver(m.length, m.scale, least) && !isOver(new(big.Int).Abs(m.twiceArea), m.length, gap)
}

// isOver reports whether top / bottom is over the limit. The bottom is positive.
func isOver(top, bottom *big.Int, limit *big.Rat) bool {
	return determinant(top, bottom, limit.Num(), limit.Denom()).Sign() > 0
}

// A measure has a route's length, and twice the area that it sweeps around 0,0, both times scale.
type measure struct{ length, twiceArea, scale *big.Int }

// measure adds up the sides by halves. Each corner that's a crossing may bring its own denominator,
// so a running total would be a huge fraction at every step.
func (d Drawing) measure(route []int) measure {
	if len(route) > 2 {
		middle := len(route) / 2
		return d.measure(route[:middle+1]).plus(d.measure(route[middle:]))
	}
	from, to := d.Points[route[0]].homogeneous, d.Points[route[1]].homogeneous
	line := from.cross(to)
	height, width := line[0].Abs(line[0]), line[1].Abs(line[1])
	return measure{width.Add(width, height), line[2], new(big.Int).Mul(from[2], to[2])}
}

func (m measure) plus(n measure) measure {
	ratio := new(big.Rat).SetFrac(m.scale, n.scale)
	add := func(ofM, ofN *big.Int) *big.Int {
		sum := new(big.Int).Mul(ofM, ratio.Denom())
		return sum.Add(sum, new(big.Int).Mul(ofN, ratio.Num()))
	}
	scale := new(big.Int).Mul(m.scale, ratio.Denom())
	return measure{add(m.length, n.length), add(m.twiceArea, n.twiceArea), scale}
}
