package planar

import (
	"cmp"
	"slices"
)

// An Overlap is a stretch that two segments share.
type Overlap struct {
	From, To                  *Point
	FirstSource, SecondSource int
}

// TrimOverlaps returns segments that cover the same points, with no stretch covered twice. There's
// an overlap for each segment that was shortened or dropped.
func TrimOverlaps(segments []Segment) (kept []Segment, overlaps []Overlap) {
	// Go along each line. Of two segments that start together, the longer comes first and is kept.
	sorted := slices.SortedStableFunc(slices.Values(segments), func(s, t Segment) int {
		if order := compareLines(s, t); order != 0 {
			return order
		}
		return cmp.Or(comparePoints(s.From, t.From), comparePoints(t.To, s.To))
	})

	for _, segment := range sorted {
		if len(kept) > 0 {
			last := kept[len(kept)-1]
			if compareLines(last, segment) == 0 && comparePoints(segment.From, last.To) < 0 {
				overlaps = append(overlaps, overlapOf(last, segment))
				if comparePoints(segment.To, last.To) <= 0 {
					continue
				}
				segment.From = last.To
			}
		}
		kept = append(kept, segment)
	}

	slices.SortStableFunc(kept, func(s, t Segment) int { return cmp.Compare(s.Source, t.Source) })
	slices.SortStableFunc(overlaps, func(o, p Overlap) int {
		return cmp.Compare(o.SecondSource, p.SecondSource)
	})
	return kept, overlaps
}

// overlapOf takes a segment that begins within earlier, as that was before it was trimmed.
func overlapOf(earlier, segment Segment) Overlap {
	return Overlap{
		From:         segment.From,
		To:           slices.MinFunc([]*Point{earlier.To, segment.To}, comparePoints),
		FirstSource:  min(earlier.Source, segment.Source),
		SecondSource: max(earlier.Source, segment.Source),
	}
}
