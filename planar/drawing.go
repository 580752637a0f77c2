package planar

// An Edge joins two of a drawing's points, by their indexes. From is the lesser.
type Edge struct{ From, To, Source int }

// A Drawing has distinct points in the order of comparePoints, and edges that meet only at their
// ends.
type Drawing struct {
	Points []*Point
	Edges  []Edge
}

// neighbors returns, for each point, the points at the other ends of its edges.
func (d Drawing) neighbors() [][]int {
	neighbors := make([][]int, len(d.Points))
	for _, edge := range d.Edges {
		neighbors[edge.From] = append(neighbors[edge.From], edge.To)
		neighbors[edge.To] = append(neighbors[edge.To], edge.From)
	}
	return neighbors
}
