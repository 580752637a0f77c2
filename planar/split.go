package planar

import (
	"container/heap"
	"slices"
)

// Split breaks segments wherever they meet. No two of them may share a stretch.
//
// This is Bentley and Ottmann's sweep. Two segments are next to each other in its front before they
// cross, so no other pairs need a test.
func Split(segments []Segment) Drawing {
	var ahead pointQueue
	waiting := make([]int, len(segments)) // Those that haven't begun, in the order that they will.
	for index, segment := range segments {
		ahead = append(ahead, segment.From, segment.To)
		waiting[index] = index
	}
	heap.Init(&ahead)
	slices.SortFunc(waiting, func(a, b int) int {
		return comparePoints(segments[a].From, segments[b].From)
	})

	var points []*Point
	stops := make([][]int, len(segments)) // By segment, the indexes of the points that are on it.
	sweep := front{segments: segments}
	for len(ahead) > 0 {
		p := heap.Pop(&ahead).(*Point)
		if len(points) > 0 && comparePoints(p, points[len(points)-1]) <= 0 {
			continue // Several segments may end at a point, and a crossing may be found again.
		}

		low, high := sweep.through(p)
		here := slices.Clone(sweep.open[low:high])
		for len(waiting) > 0 && isSamePoint(segments[waiting[0]].From, p) {
			here, waiting = append(here, waiting[0]), waiting[1:]
		}
		for _, index := range here {
			stops[index] = append(stops[index], len(points))
		}
		points = append(points, p)

		leaving := slices.DeleteFunc(here, func(a int) bool { return isSamePoint(segments[a].To, p) })
		slices.SortFunc(leaving, func(a, b int) int { return compareDirections(segments[a], segments[b]) })
		sweep.pass(low, high, leaving)
		for _, at := range []int{low, low + len(leaving)} {
			if found := sweep.crossingBefore(at); found != nil {
				heap.Push(&ahead, found)
			}
		}
	}
	return Drawing{points, edgesBetween(stops, segments)}
}

func edgesBetween(stops [][]int, segments []Segment) []Edge {
	var edges []Edge
	for index, along := range stops {
		for at := 1; at < len(along); at++ {
			edges = append(edges, Edge{along[at-1], along[at], segments[index].Source})
		}
	}
	return edges
}

// A pointQueue is a heap with the least point first.
type pointQueue []*Point

func (q pointQueue) Len() int           { return len(q) }
func (q pointQueue) Less(i, j int) bool { return comparePoints(q[i], q[j]) < 0 }
func (q pointQueue) Swap(i, j int)      { q[i], q[j] = q[j], q[i] }
func (q *pointQueue) Push(p any)        { *q = append(*q, p.(*Point)) }

func (q *pointQueue) Pop() any {
	last := (*q)[len(*q)-1]
	*q = (*q)[:len(*q)-1]
	return last
}
