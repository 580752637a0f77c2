// A grid of squares whose side is the gap. A point that's within the gap of another is in the same
// cell or in one of the eight around it.
import big { Integer }
import ./exact { Point, Rational }
import ./nearness { is_near }

pub data Cell { column: Integer, row: Integer }

// Says that index <= number / side < index + 1.
spec fn is_in_band(number: Rational, index: Int, side: Rational) -> Bool {
  unit = side.numerator.value() * number.denominator.value()
  index * unit <= number.numerator.value() * side.denominator.value() < index * unit + unit
}

pub spec fn Cell.holds(self, point: Point, side: Rational) -> Bool {
  opaque

  is_in_band(point.x, @column.value(), side) and is_in_band(point.y, @row.value(), side)
}

fn band_of(number: Rational, side: Rational) -> Integer {
  proved require side.numerator.value() > 0
  claim is_in_band(number, result.value(), side)

  unit = side.numerator.mul(number.denominator)
  division =
    number.numerator.mul(side.denominator).div_rem_floor(unit) else panic("a side isn't zero")
  division.quotient
}

pub fn Cell.of(point: Point, side: Rational) -> Cell {
  proved require side.numerator.value() > 0
  claim result.holds(point, side)

  Cell { column: band_of(point.x, side), row: band_of(point.y, side) }
}

pub spec fn Cell.touches(self, other: Cell) -> Bool {
  -1 <= @column.value() - other.column.value() <= 1 and -1 <= @row.value() - other.row.value() <= 1
}

fn with_neighbors(index: Integer) -> List<Integer> {
  claim every other: Integer {
    if -1 <= index.value() - other.value() <= 1 { result.has(other) }
  }

  before = index.add_int(-1)
  after = index.add_int(1)
  prove every other: Integer {
    if -1 <= index.value() - other.value() <= 1 {
      other == before or other == index or other == after
    }
  } by {
    other.equals_by_value(before)
    other.equals_by_value(index)
    other.equals_by_value(after)
  }

  [before, index, after]
}

// Returns this cell and the eight around it.
pub fn Cell.block(self) -> List<Cell> {
  claim every other: Cell {
    if @touches(other) { result.has(other) }
  }

  rows = with_neighbors(@row)
  var block = List<Cell>()
  columns = with_neighbors(@column)
  for at, column in columns {
    invariant every other: Cell {
      if columns[..at].has(other.column) and rows.has(other.row) { block.has(other) }
    }

    block.extend(rows.map(row => Cell { column, row }))
  }

  block
}

proof fn close_numbers_are_in_close_bands(
  a: Rational,
  a_band: Int,
  b: Rational,
  b_band: Int,
  side: Rational,
) {
  require side.numerator.value() > 0, is_in_band(a, a_band, side), is_in_band(b, b_band, side)
  require nearness.is_at_most_above(a, b, side)
  claim a_band - b_band <= 1

  a_scale = a.denominator.value()
  b_scale = b.denominator.value()
  length = side.numerator.value()
  scaling_keeps_order(
    a_band * length * a_scale,
    a.numerator.value() * side.denominator.value(),
    b_scale,
  )
  scaling_keeps_order(
    b.numerator.value() * side.denominator.value(),
    (b_band + 1) * length * b_scale,
    a_scale,
  )
}

pub proof fn near_points_are_in_touching_cells(
  a: Point,
  a_cell: Cell,
  b: Point,
  b_cell: Cell,
  side: Rational,
) {
  require side.numerator.value() > 0,
    a_cell.holds(a, side),
    b_cell.holds(b, side),
    is_near(a, b, side)
  claim a_cell.touches(b_cell)

  nearness.near_points_have_near_coordinates(a, b, side)
  close_numbers_are_in_close_bands(a.x, a_cell.column.value(), b.x, b_cell.column.value(), side)
  close_numbers_are_in_close_bands(b.x, b_cell.column.value(), a.x, a_cell.column.value(), side)
  close_numbers_are_in_close_bands(a.y, a_cell.row.value(), b.y, b_cell.row.value(), side)
  close_numbers_are_in_close_bands(b.y, b_cell.row.value(), a.y, a_cell.row.value(), side)
}
