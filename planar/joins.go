package planar

import (
	"math/big"
	"slices"
)

// A Join would move both ends of a pair to one place, with their lines' points beyond it.
type Join struct {
	Pair
	Place
}

func (j Join) points() []int { return append([]int{j.First, j.Second}, j.Beyond...) }

// UnsafeJoins reports, for each join, whether it would swing an edge over a point, or be on a
// sliver once all the joins that wouldn't are made.
//
// A sliver meets no other line, so leaving out its joins can't turn another outline into one.
func (d Drawing) UnsafeJoins(joins []Join, gap *big.Rat) []bool {
	isUnsafe := d.swingOverPoints(joins)
	moved := slices.Clone(d.Points)
	meetings := make([]*Point, len(joins))
	for index, join := range joins {
		meetings[index] = join.At
		if !isUnsafe[index] {
			for _, point := range join.points() {
				moved[point] = join.At
			}
		}
	}
	for index, isOnSliver := range d.redrawn(moved).onSlivers(meetings, gap) {
		isUnsafe[index] = isUnsafe[index] || isOnSliver
	}
	return isUnsafe
}

// redrawn returns the drawing that the edges make once each point is at its place in moved.
func (d Drawing) redrawn(moved []*Point) Drawing {
	var segments []Segment
	for _, edge := range d.Edges {
		if from, to := moved[edge.From], moved[edge.To]; !isSamePoint(from, to) {
			segments = append(segments, NewSegment(from, to, edge.Source))
		}
	}
	trimmed, _ := TrimOverlaps(segments)
	return Split(trimmed)
}
