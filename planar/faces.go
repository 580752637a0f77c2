package planar

import (
	"cmp"
	"errors"
	"slices"
)

// A face is a part of the sheet that would come loose once every edge is cut. Face 0 is the rest of
// the sheet, outside everything. A figure is a set of edges that are connected to each other.
const (
	outside = 0
	unknown = -1
)

// Sides has the faces beside an edge, as it runs from From to To with y pointing up. Nesting is the
// number of other figures that enclose it.
type Sides struct{ Left, Right, Nesting int }

// A half is an edge in one direction: 2e runs along edge e, and 2e+1 runs back.
type half int

func along(edge int) half   { return half(2 * edge) }
func (h half) edge() int    { return int(h / 2) }
func (h half) back() half   { return h ^ 1 }
func (h half) isBack() bool { return h%2 == 1 }

type faceFinder struct {
	Drawing
	segments []Segment // By edge.
	leaving  [][]half  // By point, counterclockwise from just past straight down.
	next     []half    // By half, the one that follows it around the face on its left.
	leftFace []int     // By half.
	nesting  []int     // By face, the nesting of a figure that lies in it.
}

// Faces returns the number of faces, and the sides of each edge. It fails if two edges meet other
// than at their ends.
func (d Drawing) Faces() (int, []Sides, error) {
	f := newFaceFinder(d)
	edgesBelow, err := f.edgesBelow()
	if err != nil {
		return 0, nil, err
	}
	sides := make([]Sides, len(d.Edges))

	// Figures come in order of their least points, so whatever is around one is already known.
	isSeen := make([]bool, len(d.Points))
	for least, below := range edgesBelow {
		if isSeen[least] {
			continue
		}
		around := outside
		if below != noEdge {
			around = f.leftFace[along(below)]
		}
		f.label(f.leaving[least][len(f.leaving[least])-1], around)
		halves := f.figure(least, isSeen)
		for _, h := range halves {
			if f.leftFace[h] == unknown {
				f.label(h, len(f.nesting))
				f.nesting = append(f.nesting, f.nesting[around]+1)
			}
		}
		for _, h := range halves {
			if !h.isBack() {
				sides[h.edge()] = Sides{f.leftFace[h], f.leftFace[h.back()], f.nesting[around]}
			}
		}
	}
	return len(f.nesting), sides, nil
}

func newFaceFinder(d Drawing) *faceFinder {
	f := &faceFinder{
		Drawing:  d,
		leaving:  make([][]half, len(d.Points)),
		next:     make([]half, 2*len(d.Edges)),
		leftFace: slices.Repeat([]int{unknown}, 2*len(d.Edges)),
		nesting:  []int{outside: 0},
	}
	for index, edge := range d.Edges {
		f.segments = append(f.segments, NewSegment(d.Points[edge.From], d.Points[edge.To], edge.Source))
		f.leaving[edge.From] = append(f.leaving[edge.From], along(index))
		f.leaving[edge.To] = append(f.leaving[edge.To], along(index).back())
	}

	for _, halves := range f.leaving {
		slices.SortFunc(halves, f.compareAngles)
		for index, h := range halves {
			f.next[h.back()] = halves[(index+len(halves)-1)%len(halves)]
		}
	}
	return f
}

// compareAngles relies on every edge running rightward or straight up, within half a turn.
func (f *faceFinder) compareAngles(g, h half) int {
	if g.isBack() != h.isBack() {
		return cmp.Compare(g%2, h%2)
	}
	return compareDirections(f.segments[g.edge()], f.segments[h.edge()])
}

// label goes once around the face on the left of start.
func (f *faceFinder) label(start half, face int) {
	for h := start; f.leftFace[h] == unknown; h = f.next[h] {
		f.leftFace[h] = face
	}
}

// figure returns all the halves that are connected to a point, and marks their points as seen.
func (f *faceFinder) figure(start int, isSeen []bool) []half {
	isSeen[start] = true
	halves := slices.Clone(f.leaving[start])
	for index := 0; index < len(halves); index++ {
		edge := f.Edges[halves[index].edge()]
		for _, point := range []int{edge.From, edge.To} {
			if !isSeen[point] {
				isSeen[point] = true
				halves = append(halves, f.leaving[point]...)
			}
		}
	}
	return halves
}

const noEdge = -1

// edgesBelow sweeps the drawing, and returns for each point the nearest edge that passes below it.
//
// It also checks that edges meet only at their ends. Two edges are seen to be in order both where
// they become neighbors in the front and where they cease to be, so they can't cross in between.
func (f *faceFinder) edgesBelow() ([]int, error) {
	below := slices.Repeat([]int{noEdge}, len(f.Points))
	sweep := front{segments: f.segments}
	for point, p := range f.Points {
		low, high := sweep.through(p)
		if low > 0 {
			below[point] = sweep.open[low-1]
		}

		var starting, ending []int
		for _, h := range f.leaving[point] {
			if h.isBack() {
				ending = append(ending, h.edge())
			} else {
				starting = append(starting, h.edge())
			}
		}
		slices.Reverse(ending)
		isOutOfOrder := high < len(sweep.open) && sweep.side(high, p) > 0
		if isOutOfOrder || !slices.Equal(sweep.open[low:high], ending) {
			return nil, errors.New("two edges meet where they weren't split")
		}
		sweep.pass(low, high, starting)
	}
	return below, nil
}
