package planar

import (
	"cmp"
	"slices"
)

// A box has the nearest floats to its exact bounds. Two boxes meet whenever their exact bounds do,
// so boxes can rule a pair out, but only an exact test can rule one in.
type box struct{ left, bottom, right, top float64 }

func (p *Point) box() box { return box{p.nearX, p.nearY, p.nearX, p.nearY} }

func (b box) meets(c box) bool {
	return b.left <= c.right && c.left <= b.right && b.bottom <= c.top && c.bottom <= b.top
}

func (b box) union(c box) box {
	return box{min(b.left, c.left), min(b.bottom, c.bottom), max(b.right, c.right), max(b.top, c.top)}
}

// A boxTree finds the items whose boxes meet an area. The empty tree is nil.
type boxTree struct {
	bounds    box
	low, high *boxTree // Both are nil in a leaf.
	item      int      // The item of a leaf.
}

// newBoxTree holds the items from 0 up to count.
func newBoxTree(count int, boxOf func(item int) box) *boxTree {
	if count == 0 {
		return nil
	}
	leaves := make([]*boxTree, count)
	for item := range leaves {
		leaves[item] = &boxTree{bounds: boxOf(item), item: item}
	}
	return joinLeaves(leaves)
}

// joinLeaves halves the leaves across the axis on which their centers are most spread out.
func joinLeaves(leaves []*boxTree) *boxTree {
	if len(leaves) == 1 {
		return leaves[0]
	}
	spread := leaves[0].center()
	for _, leaf := range leaves {
		spread = spread.union(leaf.center())
	}
	isWide := spread.right-spread.left >= spread.top-spread.bottom
	slices.SortFunc(leaves, func(a, b *boxTree) int {
		if isWide {
			return cmp.Compare(a.center().left, b.center().left)
		}
		return cmp.Compare(a.center().bottom, b.center().bottom)
	})
	low, high := joinLeaves(leaves[:len(leaves)/2]), joinLeaves(leaves[len(leaves)/2:])
	return &boxTree{bounds: low.bounds.union(high.bounds), low: low, high: high}
}

// center only shapes the tree, so its rounding can't change an answer.
func (t *boxTree) center() box {
	x, y := (t.bounds.left+t.bounds.right)/2, (t.bounds.bottom+t.bounds.top)/2
	return box{x, y, x, y}
}

// distanceTo only orders a search, so its rounding can't hide an item.
func (t *boxTree) distanceTo(p *Point) float64 {
	return max(t.bounds.left-p.nearX, p.nearX-t.bounds.right, 0) +
		max(t.bounds.bottom-p.nearY, p.nearY-t.bounds.top, 0)
}

// search visits each item whose box meets area, roughly in order of distance from start. To skip
// the items that it no longer needs, visit may shrink the area.
func (t *boxTree) search(area *box, start *Point, visit func(item int)) {
	if t == nil || !t.bounds.meets(*area) {
		return
	}
	if t.low == nil {
		visit(t.item)
		return
	}
	nearer, farther := t.high, t.low
	if farther.distanceTo(start) < nearer.distanceTo(start) {
		nearer, farther = farther, nearer
	}
	nearer.search(area, start, visit)
	farther.search(area, start, visit)
}
