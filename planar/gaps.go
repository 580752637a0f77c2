package planar

import (
	"math"
	"math/big"
	"slices"
)

// Partners returns, for each loose end, other loose ends that are at most gap away, apart from
// the far end of its own edge. Two are enough to show that there's a choice, so it stops there.
// The result is indexed by point.
func (d Drawing) Partners(gap *big.Rat) [][]int {
	neighbors := d.neighbors()
	var ends []int
	for point := range d.Points {
		if len(neighbors[point]) == 1 {
			ends = append(ends, point)
		}
	}

	tree := newBoxTree(len(ends), func(item int) box { return d.Points[ends[item]].box() })
	gapSquared := square(gap)
	partners := make([][]int, len(d.Points))
	for _, end := range ends {
		at := d.Points[end]
		area := boxWithin(at, gap)
		tree.search(&area, at, func(item int) {
			other := ends[item]
			if other == end || other == neighbors[end][0] {
				return
			}
			if distanceSquared(at, d.Points[other]).Cmp(gapSquared) <= 0 {
				partners[end] = append(partners[end], other)
			}
			if len(partners[end]) == 2 {
				area = nowhere
			}
		})
		slices.Sort(partners[end])
	}
	return partners
}

// nowhere meets no box, since nothing compares with a NaN.
var nowhere = box{left: math.NaN()}

func boxWithin(center *Point, reach *big.Rat) box {
	return box{
		nearest(new(big.Rat).Sub(center.X, reach)), nearest(new(big.Rat).Sub(center.Y, reach)),
		nearest(new(big.Rat).Add(center.X, reach)), nearest(new(big.Rat).Add(center.Y, reach)),
	}
}

func square(number *big.Rat) *big.Rat { return new(big.Rat).Mul(number, number) }

func distanceSquared(p, q *Point) *big.Rat {
	return new(big.Rat).Add(square(new(big.Rat).Sub(p.X, q.X)), square(new(big.Rat).Sub(p.Y, q.Y)))
}
