package planar

import "slices"

// A swing is the smallest convex area that holds an edge's ends, as drawn and as moved.
type swing struct {
	corners    []*Point // The first two are the ends as drawn.
	partners   []*Point // The loose ends of the joins that move its ends.
	tiltedBy   []int    // The joins that move an end off the edge's line.
	holdsPoint bool     // Whether a search has found another point in it.
}

// swingOverPoints reports, for each join, whether it tilts an edge whose swing holds another
// point. Each is judged as if all of the joins were made.
func (d Drawing) swingOverPoints(joins []Join) []bool {
	points := slices.Clone(d.Points)
	for _, join := range joins {
		points = append(points, join.At)
	}
	swings := d.tiltedSwings(joins)
	group{points, slices.Clone(swings)}.search()

	isUnsafe := make([]bool, len(joins))
	for _, s := range swings {
		for _, join := range s.tiltedBy {
			isUnsafe[join] = isUnsafe[join] || s.holdsPoint
		}
	}
	return isUnsafe
}

// tiltedSwings returns the swing of each edge that a join tilts.
func (d Drawing) tiltedSwings(joins []Join) []*swing {
	movedBy := map[int]int{} // The join of each point that changes place.
	for index, join := range joins {
		for _, point := range join.points() {
			if !isSamePoint(d.Points[point], join.At) {
				movedBy[point] = index
			}
		}
	}

	var swings []*swing
	for _, edge := range d.Edges {
		from, to := d.Points[edge.From], d.Points[edge.To]
		s := swing{corners: []*Point{from, to}}
		for _, end := range []int{edge.From, edge.To} {
			if index, doesMove := movedBy[end]; doesMove {
				join := joins[index]
				s.corners = append(s.corners, join.At)
				s.partners = append(s.partners, d.Points[join.First], d.Points[join.Second])
				if turn(from, to, join.At) != 0 {
					s.tiltedBy = append(s.tiltedBy, index)
				}
			}
		}
		if len(s.tiltedBy) > 0 {
			swings = append(swings, &s)
		}
	}
	return swings
}

// holdsOther reports whether a point is in the swing or on its border, and isn't one of its own.
func (s *swing) holdsOther(p *Point) bool {
	isHere := func(own *Point) bool { return isSamePoint(own, p) }
	if slices.ContainsFunc(s.corners, isHere) || slices.ContainsFunc(s.partners, isHere) {
		return false
	}

	// The corners aren't all in line, so a line through two of them parts the swing from any point
	// that's outside it. An upright or a level line often does too, and is quicker to try.
	isPartedBy := func(sideOf func(*Point) int) bool {
		least, greatest := s.reach(sideOf)
		side := sideOf(p)
		return side < least || side > greatest
	}
	if isPartedBy(func(q *Point) int { return compareX(q, p) }) ||
		isPartedBy(func(q *Point) int { return compareY(q, p) }) {
		return false
	}
	for index, from := range s.corners {
		for _, to := range s.corners[:index] {
			if isPartedBy(func(q *Point) int { return turn(from, to, q) }) {
				return false
			}
		}
	}
	return true
}

// reach returns the least and the greatest of the sides of a line that the swing has points on.
func (s *swing) reach(sideOf func(*Point) int) (least, greatest int) {
	least, greatest = 1, -1
	for _, corner := range s.corners {
		side := sideOf(corner)
		least, greatest = min(least, side), max(greatest, side)
	}
	return least, greatest
}
