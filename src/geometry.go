// The Go side of geometry.stet, which converts between Stet's records and the planar package.
// stet adds its types and a main function to this package.
package main

import (
	"math/big"

	"preflight/planar"
)

func TrimOverlaps(segments []Segment) Trimmed {
	kept, overlaps := planar.TrimOverlaps(convert(segments, toSegment))
	return Trimmed{Segments: convert(kept, fromSegment), Overlaps: convert(overlaps, fromOverlap)}
}

func Split(segments []Segment) Drawing {
	drawing := planar.Split(convert(segments, toSegment))
	return Drawing{Points: convert(drawing.Points, fromPoint), Edges: convert(drawing.Edges, fromEdge)}
}

func Partners(drawing Drawing, gap Rational) [][]Int {
	return toDrawing(drawing).Partners(toRat(gap))
}

func MeetingPlaces(drawing Drawing, pairs []Pair) [][]Place {
	places := toDrawing(drawing).MeetingPlaces(convert(pairs, toPair))
	return convert(places, func(ofPair []planar.Place) []Place { return convert(ofPair, fromPlace) })
}

func UnsafeJoins(drawing Drawing, joins []Join, gap Rational) []bool {
	if len(joins) == 0 {
		return nil // Most drawings have none, and converting a large one takes time.
	}
	return toDrawing(drawing).UnsafeJoins(convert(joins, toJoin), toRat(gap))
}

func FindFaces(drawing Drawing) (Faces, error) {
	count, sides, err := toDrawing(drawing).Faces()
	return Faces{Count: count, Sides: convert(sides, fromSides)}, err
}

func convert[From, To any](items []From, one func(From) To) []To {
	converted := make([]To, len(items))
	for index, item := range items {
		converted[index] = one(item)
	}
	return converted
}

// toRat takes a number in lowest terms, so it skips the reduction that SetFrac would make.
func toRat(number Rational) *big.Rat {
	rat := new(big.Rat).SetInt(number.Numerator)
	rat.Denom().Set(number.Denominator) // Denom is a reference, once the Rat has been set.
	return rat
}

func fromRat(number *big.Rat) Rational {
	return Rational{Numerator: number.Num(), Denominator: number.Denom()}
}

func toPoint(point Point) *planar.Point {
	return planar.NewPoint(toRat(point.X), toRat(point.Y))
}

func fromPoint(point *planar.Point) Point {
	return Point{X: fromRat(point.X), Y: fromRat(point.Y)}
}

func toSegment(segment Segment) planar.Segment {
	return planar.NewSegment(toPoint(segment.From), toPoint(segment.To), segment.Source)
}

func fromSegment(segment planar.Segment) Segment {
	return Segment{From: fromPoint(segment.From), To: fromPoint(segment.To), Source: segment.Source}
}

func fromOverlap(overlap planar.Overlap) Overlap {
	return Overlap{
		From:         fromPoint(overlap.From),
		To:           fromPoint(overlap.To),
		FirstSource:  overlap.FirstSource,
		SecondSource: overlap.SecondSource,
	}
}

func toDrawing(drawing Drawing) planar.Drawing {
	return planar.Drawing{Points: convert(drawing.Points, toPoint), Edges: convert(drawing.Edges, toEdge)}
}

func toEdge(edge Edge) planar.Edge { return planar.Edge(edge) }

func fromEdge(edge planar.Edge) Edge { return Edge(edge) }

func toPair(pair Pair) planar.Pair { return planar.Pair(pair) }

func toPlace(place Place) planar.Place {
	return planar.Place{At: toPoint(place.At), Beyond: place.Beyond}
}

func fromPlace(place planar.Place) Place {
	return Place{At: fromPoint(place.At), Beyond: place.Beyond}
}

func toJoin(join Join) planar.Join {
	return planar.Join{Pair: toPair(join.Pair), Place: toPlace(join.Place)}
}

func fromSides(sides planar.Sides) Sides { return Sides(sides) }
