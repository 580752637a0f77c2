package planar

import "math/big"

// A Pair is two loose ends, by the indexes of their points.
type Pair struct{ First, Second int }

// A Place is where a pair could be joined. If it's their corner, Beyond has their lines' points
// between it and their ends, which go there too.
type Place struct {
	At     *Point
	Beyond []int
}

// MeetingPlaces returns the places where each pair could be joined, with the best first. It's for
// the caller to say which of them are near enough.
func (d Drawing) MeetingPlaces(pairs []Pair) [][]Place {
	g := graph{d.Points, d.neighbors()}
	armsOfPairs := make([]arms, len(pairs))
	forks := forksByEnd{}
	for index, pair := range pairs {
		both := arms{g.armOf(pair.First), g.armOf(pair.Second)}
		armsOfPairs[index] = both
		if both.areFork() {
			forks[pair.First], forks[pair.Second] = both, both
		}
	}

	places := make([][]Place, len(pairs))
	for index, pair := range pairs {
		if g.areEndsOfOneLine(pair) {
			continue // There's no gap between them, and a join would fold the line onto itself.
		}
		both := armsOfPairs[index]
		if corner := g.cornerOf(both, forks); corner != nil {
			places[index] = []Place{{corner, g.pointsBeyond(both, corner)}}
		}

		// Meeting halfway moves just each arm's last edge, and would fold a whole fork's two into one.
		if !both.areWholeFork() {
			first, second := d.Points[pair.First], d.Points[pair.Second]
			middle := NewPoint(mean(first.X, second.X), mean(first.Y, second.Y))
			places[index] = append(places[index], Place{At: middle})
		}
	}
	return places
}

// arms has the arm of each of a pair's ends.
type arms [2]arm

// areFork reports whether the arms share their anchor, as those of a V or of one side of an X do.
func (a arms) areFork() bool { return a[0].anchor() == a[1].anchor() }

// areWholeFork reports whether they're a fork, and neither is divided.
func (a arms) areWholeFork() bool { return a.areFork() && a[0].isOneEdge() && a[1].isOneEdge() }

type forksByEnd map[int]arms

// cornerOf returns the place where the arms could meet with both still straight, or else nil.
func (g graph) cornerOf(both arms, forks forksByEnd) *Point {
	first, firstAnchor := g.points[both[0].end()], g.points[both[0].anchor()]
	second, secondAnchor := g.points[both[1].end()], g.points[both[1].anchor()]
	if both.areFork() {
		if g.isOvershoot(both, forks) {
			return firstAnchor
		}
		return nil
	}
	at := corner(NewSegment(firstAnchor, first, noSource), NewSegment(secondAnchor, second, noSource))
	if at != nil && isDecimal(at.X) && isDecimal(at.Y) &&
		isAhead(firstAnchor, first, at) && isAhead(secondAnchor, second, at) {
		return at
	}
	return nil
}

// isOvershoot reports whether a fork may be trimmed to its anchor. That erases both arms, so each
// has to be the tip of a line that goes straight on behind the anchor, and stays. The arms of a
// small tick, V or X aren't.
func (g graph) isOvershoot(fork arms, forks forksByEnd) bool {
	for _, tip := range fork {
		next, goesOn := g.straightOn(tip.end(), tip.anchor())
		if !goesOn {
			return false
		}

		// If another fork is behind this one, they're an X, and trimming both would erase it. One side
		// is trimmed only if it's whole and the other is divided, since that one meets halfway.
		behind := g.straightRun(tip.anchor(), next)
		if other, isX := forks[last(behind)]; isX && (other.areWholeFork() || !fork.areWholeFork()) {
			return false
		}
	}
	return true
}

func (g graph) pointsBeyond(both arms, corner *Point) (beyond []int) {
	for _, one := range both {
		for _, point := range one[1:] {
			if isBetween(corner, g.points[point], g.points[one.end()]) {
				beyond = append(beyond, point)
			}
		}
	}
	return beyond
}

// isAhead reports whether a place on an arm's line is on the same side of the anchor as its end.
func isAhead(anchor, end, place *Point) bool {
	return comparePoints(anchor, place) == comparePoints(anchor, end)
}

func isDecimal(number *big.Rat) bool {
	_, isExact := number.FloatPrec()
	return isExact
}

func mean(a, b *big.Rat) *big.Rat {
	sum := new(big.Rat).Add(a, b)
	return sum.Mul(sum, big.NewRat(1, 2))
}
