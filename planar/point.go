// Package planar does exact geometry on straight segments, with the rationals of math/big.
package planar

import (
	"cmp"
	"math"
	"math/big"
)

// A triple is a point (x/w, y/w), or the line ax + by + c = 0, in homogeneous coordinates. These
// need no division, so they're much quicker than rationals in tests that are made for many pairs.
type triple [3]*big.Int

// determinant returns ad - bc.
func determinant(a, b, c, d *big.Int) *big.Int {
	product := new(big.Int).Mul(a, d)
	return product.Sub(product, new(big.Int).Mul(b, c))
}

// cross returns the line through two points, or the point on two lines.
func (t triple) cross(u triple) triple {
	return triple{
		determinant(t[1], t[2], u[1], u[2]),
		determinant(t[2], t[0], u[2], u[0]),
		determinant(t[0], t[1], u[0], u[1]),
	}
}

// A Point never changes once it's made.
type Point struct {
	X, Y        *big.Rat
	homogeneous triple // Its w is positive.

	// The nearest floats. Rounding never reverses the order of two numbers, so where these differ
	// they give the exact order. Only turn calculates from them, and it allows for the rounding.
	nearX, nearY float64
}

func NewPoint(x, y *big.Rat) *Point {
	return &Point{
		X: x,
		Y: y,
		homogeneous: triple{
			new(big.Int).Mul(x.Num(), y.Denom()),
			new(big.Int).Mul(y.Num(), x.Denom()),
			new(big.Int).Mul(x.Denom(), y.Denom()),
		},
		nearX: nearest(x),
		nearY: nearest(y),
	}
}

func nearest(number *big.Rat) float64 {
	// Floats hold both parts exactly, so their quotient is rounded just once.
	if number.Num().BitLen() <= 53 && number.Denom().BitLen() <= 53 {
		return float64(number.Num().Int64()) / float64(number.Denom().Int64())
	}
	near, _ := number.Float64()
	return near
}

func compareNumbers(a, b *big.Rat, nearA, nearB float64) int {
	if nearA != nearB {
		return cmp.Compare(nearA, nearB)
	}
	if a.Denom().Cmp(b.Denom()) == 0 {
		return a.Num().Cmp(b.Num())
	}
	return a.Cmp(b)
}

func compareX(p, q *Point) int { return compareNumbers(p.X, q.X, p.nearX, q.nearX) }
func compareY(p, q *Point) int { return compareNumbers(p.Y, q.Y, p.nearY, q.nearY) }

// comparePoints orders points by x and then by y, which is also their order along any line.
func comparePoints(p, q *Point) int {
	if p == q {
		return 0
	}
	if order := compareX(p, q); order != 0 {
		return order
	}
	return compareY(p, q)
}

func isSamePoint(p, q *Point) bool { return comparePoints(p, q) == 0 }

// isBetween takes three points on one line, and reports whether q is strictly between the others.
func isBetween(p, q, r *Point) bool { return comparePoints(p, q)*comparePoints(q, r) > 0 }

// turn is 1 if r is on the left of the line from p to q, -1 if it's on the right, and else 0.
func turn(p, q, r *Point) int {
	if r == p || r == q {
		return 0
	}

	// Rounding moves each difference by at most 2^-51 of size, and the margin is over twice what that
	// and the products' rounding can add up to. If the area overflows, so does the margin.
	qx, qy, rx, ry := q.nearX-p.nearX, q.nearY-p.nearY, r.nearX-p.nearX, r.nearY-p.nearY
	size := max(p.size(), q.size(), r.size())
	lengths := math.Abs(qx) + math.Abs(qy) + math.Abs(rx) + math.Abs(ry) + size*0x1p-50
	if area := qx*ry - qy*rx; math.Abs(area) > 4*size*lengths*0x1p-51+0x1p-1000 {
		return cmp.Compare(area, 0)
	}

	// This is p.cross(q) times r, with far fewer integers to allocate.
	var sum, minor, term big.Int
	a, b, c := p.homogeneous, q.homogeneous, r.homogeneous
	for i := range c {
		j, k := (i+1)%3, (i+2)%3
		minor.Sub(minor.Mul(a[j], b[k]), term.Mul(a[k], b[j]))
		sum.Add(&sum, term.Mul(&minor, c[i]))
	}
	return sum.Sign()
}

func (p *Point) size() float64 { return max(math.Abs(p.nearX), math.Abs(p.nearY)) }
