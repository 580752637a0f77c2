package planar

import "math/big"

// A Pair is two loose ends, by the indexes of their points.
type Pair struct{ First, Second int }

// MeetingPlaces returns the places where each pair could be joined, with the best first. It's for
// the caller to say which of them are near enough.
func (d Drawing) MeetingPlaces(pairs []Pair) [][]*Point {
	// A loose end's anchor is the other end of its edge, which stays put as the loose end moves.
	neighbors := d.neighbors()
	anchorOf := func(end int) int { return neighbors[end][0] }

	// If a pair shares its anchor, any other place would fold one edge onto the other. Meeting there
	// erases both, so each has to be the tip of a line that stays. A small tick, V or X isn't.
	mayBeErased := make([]bool, len(d.Points))
	for _, pair := range pairs {
		if anchorOf(pair.First) == anchorOf(pair.Second) {
			mayBeErased[pair.First], mayBeErased[pair.Second] = true, true
		}
	}
	overshoots := func(end int) bool {
		next, goesOn := d.straightOn(end, anchorOf(end), neighbors)
		return goesOn && !mayBeErased[next]
	}

	places := make([][]*Point, len(pairs))
	for index, pair := range pairs {
		if d.areEndsOfOneLine(pair, neighbors) {
			continue // There's no gap between them, and a join would fold the line onto itself.
		}
		firstAnchor, secondAnchor := anchorOf(pair.First), anchorOf(pair.Second)
		if firstAnchor != secondAnchor {
			places[index] = placesAcrossGap(
				d.Points[firstAnchor], d.Points[pair.First], d.Points[secondAnchor], d.Points[pair.Second])
		} else if overshoots(pair.First) && overshoots(pair.Second) {
			places[index] = []*Point{d.Points[firstAnchor]}
		}
	}
	return places
}

// areEndsOfOneLine reports whether edges lead straight from one of the pair to the other.
func (d Drawing) areEndsOfOneLine(pair Pair, neighbors [][]int) bool {
	from, at := pair.First, neighbors[pair.First][0]
	for {
		next, goesOn := d.straightOn(from, at, neighbors)
		if !goesOn {
			return at == pair.Second
		}
		from, at = at, next
	}
}

// straightOn takes the two ends of an edge, and returns the neighbor of via that's straight ahead.
func (d Drawing) straightOn(from, via int, neighbors [][]int) (next int, goesOn bool) {
	var tester sideTester
	arriving := NewSegment(d.Points[from], d.Points[via], 0)
	for _, neighbor := range neighbors[via] {
		if neighbor != from && tester.side(arriving, d.Points[neighbor]) == 0 {
			return neighbor, true
		}
	}
	return 0, false
}

// placesAcrossGap prefers the corner that the edges point to, since both then stay straight.
func placesAcrossGap(firstAnchor, first, secondAnchor, second *Point) []*Point {
	middle := NewPoint(mean(first.X, second.X), mean(first.Y, second.Y))
	at := corner(NewSegment(firstAnchor, first, 0), NewSegment(secondAnchor, second, 0))
	if at != nil && isDecimal(at.X) && isDecimal(at.Y) &&
		isAhead(firstAnchor, first, at) && isAhead(secondAnchor, second, at) {
		return []*Point{at, middle}
	}
	return []*Point{middle}
}

// isAhead reports whether a place on an edge's line is on the same side of the anchor as its end.
func isAhead(anchor, end, place *Point) bool {
	return comparePoints(anchor, place) == comparePoints(anchor, end)
}

func isDecimal(number *big.Rat) bool {
	_, isExact := number.FloatPrec()
	return isExact
}

func mean(a, b *big.Rat) *big.Rat {
	sum := new(big.Rat).Add(a, b)
	return sum.Mul(sum, big.NewRat(1, 2))
}
