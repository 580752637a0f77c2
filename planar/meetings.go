package planar

import "math/big"

// A Pair is two loose ends, by the indexes of their points.
type Pair struct{ First, Second int }

// MeetingPlaces returns the places where each pair could be joined, with the best first. It's for
// the caller to say which of them are near enough.
func (d Drawing) MeetingPlaces(pairs []Pair) [][]*Point {
	// A loose end's anchor is the other end of its edge, which stays put as the loose end moves.
	neighbors := d.neighbors()
	anchorOf := func(end int) int { return neighbors[end][0] }

	trimmedAt := map[int]int{}
	for _, pair := range pairs {
		if anchor := anchorOf(pair.First); anchor == anchorOf(pair.Second) {
			trimmedAt[anchor] += 2
		}
	}

	places := make([][]*Point, len(pairs))
	for index, pair := range pairs {
		firstAnchor, secondAnchor := anchorOf(pair.First), anchorOf(pair.Second)
		if firstAnchor != secondAnchor {
			places[index] = placesAcrossGap(
				d.Points[firstAnchor], d.Points[pair.First], d.Points[secondAnchor], d.Points[pair.Second])
		} else if len(neighbors[firstAnchor])-trimmedAt[firstAnchor] >= 2 {
			// Two lines overshoot their corner, and any other place would fold one onto the other.
			// With fewer edges left, trimming would erase a small V or X, or leave a new loose end.
			places[index] = []*Point{d.Points[firstAnchor]}
		}
	}
	return places
}

// placesAcrossGap prefers the corner that the edges point to, since both then stay straight.
func placesAcrossGap(firstAnchor, first, secondAnchor, second *Point) []*Point {
	middle := NewPoint(mean(first.X, second.X), mean(first.Y, second.Y))
	at := corner(NewSegment(firstAnchor, first, 0), NewSegment(secondAnchor, second, 0))
	if at != nil && isDecimal(at.X) && isDecimal(at.Y) &&
		isAhead(firstAnchor, first, at) && isAhead(secondAnchor, second, at) {
		return []*Point{at, middle}
	}
	return []*Point{middle}
}

// isAhead reports whether a place on an edge's line is on the same side of the anchor as its end.
func isAhead(anchor, end, place *Point) bool {
	return comparePoints(anchor, place) == comparePoints(anchor, end)
}

func isDecimal(number *big.Rat) bool {
	_, isExact := number.FloatPrec()
	return isExact
}

func mean(a, b *big.Rat) *big.Rat {
	sum := new(big.Rat).Add(a, b)
	return sum.Mul(sum, big.NewRat(1, 2))
}
