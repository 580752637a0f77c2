package planar

import (
	"slices"
	"sort"
)

// A sweep visits points in the order of comparePoints. Its front has the segments that it has begun
// and not yet finished. They stay in order as long as it visits every point where two of them meet.
type front struct {
	segments []Segment
	open     []int // Indexes of segments, from the lowest to the highest.
	tester   sideTester
}

// through returns the range of open whose segments go through the sweep's next point. The segments
// before that range pass below the point.
func (f *front) through(p *Point) (low, high int) {
	low = sort.Search(len(f.open), func(at int) bool { return f.side(at, p) <= 0 })
	high = low
	for high < len(f.open) && f.side(high, p) == 0 {
		high++
	}
	return low, high
}

// side is 1 if the point is above the segment at this position, -1 if it's below, and 0 if on it.
func (f *front) side(at int, p *Point) int { return f.tester.side(f.segments[f.open[at]], p) }

// pass replaces the segments that go through a point with those that leave it, lowest first.
func (f *front) pass(low, high int, leaving []int) {
	f.open = slices.Replace(f.open, low, high, leaving...)
}

// crossingBefore returns the point where the segment at this position crosses the one before it.
// It's nil if they don't cross, or if either is missing.
func (f *front) crossingBefore(at int) *Point {
	if at == 0 || at == len(f.open) {
		return nil
	}
	return crossing(f.segments[f.open[at-1]], f.segments[f.open[at]], &f.tester)
}
