package planar

import (
	"math/big"
	"slices"
)

// A Segment runs from the lesser of its two ends to the greater.
type Segment struct {
	From, To *Point
	Source   int    // The caller's number for it.
	line     triple // In lowest terms, so that segments on the same line have equal triples.
}

// noSource is the source of a segment that wasn't drawn, and is only measured against.
const noSource = 0

// NewSegment takes two different points, in either order.
func NewSegment(from, to *Point, source int) Segment {
	if comparePoints(from, to) > 0 {
		from, to = to, from
	}
	line := from.homogeneous.cross(to.homogeneous)
	common := new(big.Int).GCD(nil, nil, line[0], line[1])
	common.GCD(nil, nil, common, line[2])
	for _, coefficient := range line {
		coefficient.Quo(coefficient, common)
	}
	return Segment{from, to, source, line}
}

func compareLines(s, t Segment) int {
	return slices.CompareFunc(s.line[:], t.line[:], (*big.Int).Cmp)
}

// compareDirections orders segments counterclockwise, from just past straight down to straight up.
func compareDirections(s, t Segment) int {
	return -determinant(s.line[0], s.line[1], t.line[0], t.line[1]).Sign()
}

// A sideTester reuses its integers, since allocating them would take most of each test's time.
type sideTester struct{ sum, term big.Int }

// side is 1 for a point on the left of the segment's line, -1 on its right, and 0 on the line.
func (t *sideTester) side(s Segment, p *Point) int {
	t.sum.SetInt64(0)
	for index, coefficient := range s.line {
		t.sum.Add(&t.sum, t.term.Mul(coefficient, p.homogeneous[index]))
	}
	return t.sum.Sign()
}

// corner returns the point where the two segments' lines meet, or nil if they're parallel.
func corner(s, t Segment) *Point {
	at := s.line.cross(t.line)
	if at[2].Sign() == 0 {
		return nil
	}
	return NewPoint(new(big.Rat).SetFrac(at[0], at[2]), new(big.Rat).SetFrac(at[1], at[2]))
}

// crossing returns the point where each segment passes from one side of the other to its other
// side, or nil if there's none.
func crossing(s, t Segment, tester *sideTester) *Point {
	if tester.side(s, t.From)*tester.side(s, t.To) >= 0 ||
		tester.side(t, s.From)*tester.side(t, s.To) >= 0 {
		return nil
	}
	return corner(s, t)
}
