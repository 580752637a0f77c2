package planar

import "slices"

// An Edge joins two of a drawing's points, by their indexes. From is the lesser.
type Edge struct{ From, To, Source int }

// A Drawing has distinct points in the order of comparePoints, and edges that meet only at their
// ends.
type Drawing struct {
	Points []*Point
	Edges  []Edge
}

// Split breaks segments wherever they meet. No two of them may share a stretch.
func Split(segments []Segment) Drawing {
	stops := stopsAlong(segments)
	drawing := Drawing{Points: sortedDistinct(slices.Concat(stops...))}
	for index, segment := range segments {
		from := drawing.indexOf(stops[index][0])
		for _, stop := range stops[index][1:] {
			to := drawing.indexOf(stop)
			drawing.Edges = append(drawing.Edges, Edge{from, to, segment.Source})
			from = to
		}
	}
	return drawing
}

// stopsAlong returns, in order for each segment, its ends and the points where others meet it.
func stopsAlong(segments []Segment) [][]*Point {
	stops := make([][]*Point, len(segments))
	add := func(index int, stop *Point) {
		// Where many lines go through one point, this keeps it from being stored for each pair.
		if count := len(stops[index]); count == 0 || !isSamePoint(stops[index][count-1], stop) {
			stops[index] = append(stops[index], stop)
		}
	}

	var tester sideTester
	tree := newBoxTree(len(segments), func(index int) box { return segments[index].box() })
	for index, segment := range segments {
		area := segment.box()
		tree.search(&area, segment.From, func(other int) {
			if other <= index {
				return
			}
			if stop := intersection(segment, segments[other], &tester); stop != nil {
				add(index, stop)
				add(other, stop)
			}
		})
		stops[index] = sortedDistinct(append(stops[index], segment.From, segment.To))
	}
	return stops
}

func sortedDistinct(points []*Point) []*Point {
	slices.SortFunc(points, comparePoints)
	return slices.CompactFunc(points, isSamePoint)
}

func (d Drawing) indexOf(point *Point) int {
	index, _ := slices.BinarySearchFunc(d.Points, point, comparePoints)
	return index
}

// neighbors returns, for each point, the points at the other ends of its edges.
func (d Drawing) neighbors() [][]int {
	neighbors := make([][]int, len(d.Points))
	for _, edge := range d.Edges {
		neighbors[edge.From] = append(neighbors[edge.From], edge.To)
		neighbors[edge.To] = append(neighbors[edge.To], edge.From)
	}
	return neighbors
}
