package planar

import "math/big"

// A Pair is two loose ends, by the indexes of their points.
type Pair struct{ First, Second int }

// A Place is where a pair could be joined. If it's their corner, Beyond has their lines' points
// between it and their ends, which go there too.
type Place struct {
	At     *Point
	Beyond []int
}

// MeetingPlaces returns the places where each pair could be joined, with the best first. It's for
// the caller to say which of them are near enough.
func (d Drawing) MeetingPlaces(pairs []Pair) [][]Place {
	neighbors := d.neighbors()
	lines := d.newArms(pairs, neighbors, func(from, via int) []int {
		return d.straightRun(from, via, neighbors)
	})
	edges := d.newArms(pairs, neighbors, func(_, via int) []int { return []int{via} })

	places := make([][]Place, len(pairs))
	for index, pair := range pairs {
		if d.areEndsOfOneLine(pair, neighbors) {
			continue // There's no gap between them, and a join would fold the line onto itself.
		}
		corner := lines.cornerOf(pair)
		if corner == nil {
			corner = edges.cornerOf(pair) // This trims one side of an X whose other side is divided.
		}
		if corner != nil {
			places[index] = []Place{{corner, lines.pointsBeyond(pair, corner)}}
		}
		if !edges.shareAnchor(pair) {
			first, second := d.Points[pair.First], d.Points[pair.Second]
			middle := NewPoint(mean(first.X, second.X), mean(first.Y, second.Y))
			places[index] = append(places[index], Place{At: middle})
		}
	}
	return places
}

// A loose end's arm runs straight to its anchor, which stays put as the loose end moves.
type arms struct {
	Drawing
	neighbors [][]int

	// run takes the two ends of an arm's first edge, and returns its points from via to its anchor.
	run func(from, via int) []int

	// If a pair shares its anchor, any other place would fold one arm onto the other. Meeting there
	// erases both, so each has to be the tip of a line that stays. A small tick, V or X isn't.
	mayBeErased []bool
}

func (d Drawing) newArms(pairs []Pair, neighbors [][]int, run func(from, via int) []int) arms {
	a := arms{d, neighbors, run, make([]bool, len(d.Points))}
	for _, pair := range pairs {
		if a.shareAnchor(pair) {
			a.mayBeErased[pair.First], a.mayBeErased[pair.Second] = true, true
		}
	}
	return a
}

func last(points []int) int { return points[len(points)-1] }

func (a arms) of(end int) []int     { return a.run(end, a.neighbors[end][0]) }
func (a arms) anchorOf(end int) int { return last(a.of(end)) }

func (a arms) shareAnchor(pair Pair) bool {
	return a.anchorOf(pair.First) == a.anchorOf(pair.Second)
}

func (a arms) overshoots(end int) bool {
	anchor := a.anchorOf(end)
	next, goesOn := a.straightOn(end, anchor, a.neighbors)
	return goesOn && !a.mayBeErased[last(a.run(anchor, next))]
}

// cornerOf returns the place where the pair could meet with both arms still straight, or else nil.
func (a arms) cornerOf(pair Pair) *Point {
	first, firstAnchor := a.Points[pair.First], a.Points[a.anchorOf(pair.First)]
	second, secondAnchor := a.Points[pair.Second], a.Points[a.anchorOf(pair.Second)]
	if firstAnchor == secondAnchor && a.overshoots(pair.First) && a.overshoots(pair.Second) {
		return firstAnchor
	}
	at := corner(NewSegment(firstAnchor, first, 0), NewSegment(secondAnchor, second, 0))
	if at != nil && isDecimal(at.X) && isDecimal(at.Y) &&
		isAhead(firstAnchor, first, at) && isAhead(secondAnchor, second, at) {
		return at
	}
	return nil
}

func (a arms) pointsBeyond(pair Pair, corner *Point) (beyond []int) {
	for _, end := range []int{pair.First, pair.Second} {
		for _, point := range a.of(end) {
			if isBetween(corner, a.Points[point], a.Points[end]) {
				beyond = append(beyond, point)
			}
		}
	}
	return beyond
}

// straightRun takes the two ends of an edge, and returns the points from via to where its line
// ends, bends or meets another.
func (d Drawing) straightRun(from, via int, neighbors [][]int) []int {
	run := []int{via}
	for len(neighbors[via]) == 2 {
		next, goesOn := d.straightOn(from, via, neighbors)
		if !goesOn {
			break
		}
		from, via, run = via, next, append(run, next)
	}
	return run
}

// areEndsOfOneLine reports whether edges lead straight from one of the pair to the other.
func (d Drawing) areEndsOfOneLine(pair Pair, neighbors [][]int) bool {
	from, at := pair.First, neighbors[pair.First][0]
	for {
		next, goesOn := d.straightOn(from, at, neighbors)
		if !goesOn {
			return at == pair.Second
		}
		from, at = at, next
	}
}

// straightOn returns the neighbor of via that's straight ahead, coming from another point.
func (d Drawing) straightOn(from, via int, neighbors [][]int) (next int, goesOn bool) {
	p, q := d.Points[from], d.Points[via]
	for _, neighbor := range neighbors[via] {
		if r := d.Points[neighbor]; isBetween(p, q, r) && turn(p, q, r) == 0 {
			return neighbor, true
		}
	}
	return 0, false
}

// isAhead reports whether a place on an arm's line is on the same side of the anchor as its end.
func isAhead(anchor, end, place *Point) bool {
	return comparePoints(anchor, place) == comparePoints(anchor, end)
}

func isDecimal(number *big.Rat) bool {
	_, isExact := number.FloatPrec()
	return isExact
}

func mean(a, b *big.Rat) *big.Rat {
	sum := new(big.Rat).Add(a, b)
	return sum.Mul(sum, big.NewRat(1, 2))
}
