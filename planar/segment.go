package planar

import (
	"math/big"
	"slices"
)

// A Segment runs from the lesser of its two ends to the greater.
type Segment struct {
	From, To *Point
	Source   int    // The caller's number for it.
	line     triple // In lowest terms, so that segments on the same line have equal triples.
}

// NewSegment takes two different points, in either order.
func NewSegment(from, to *Point, source int) Segment {
	if comparePoints(from, to) > 0 {
		from, to = to, from
	}
	line := from.homogeneous.cross(to.homogeneous)
	common := new(big.Int).GCD(nil, nil, line[0], line[1])
	common.GCD(nil, nil, common, line[2])
	for _, coefficient := range line {
		coefficient.Quo(coefficient, common)
	}
	return Segment{from, to, source, line}
}

func compareLines(s, t Segment) int {
	return slices.CompareFunc(s.line[:], t.line[:], (*big.Int).Cmp)
}
