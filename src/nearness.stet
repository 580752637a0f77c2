// Whether two points are within a distance of each other, and what follows if they are.
import big { Integer }
import ./exact { Point, Rational, difference, scaled_difference }

// Says that (a.x - b.x)² + (a.y - b.y)² <= distance², with the denominators multiplied out.
pub spec fn is_near(a: Point, b: Point, distance: Rational) -> Bool {
  x_scale = a.x.denominator.value() * b.x.denominator.value()
  y_scale = a.y.denominator.value() * b.y.denominator.value()
  across = scaled_difference(a.x, b.x) * y_scale * distance.denominator.value()
  up = scaled_difference(a.y, b.y) * x_scale * distance.denominator.value()
  reach = distance.numerator.value() * x_scale * y_scale
  in_circle(across, up, reach)
}

spec fn in_circle(x: Int, y: Int, radius: Int) -> Bool { x * x + y * y <= radius * radius }

fn is_in_circle(x: Integer, y: Integer, radius: Integer) -> Bool {
  claim result == in_circle(x.value(), y.value(), radius.value())

  x.mul(x).add(y.mul(y)).compare(radius.mul(radius)) <= 0
}

pub fn are_within(a: Point, b: Point, distance: Rational) -> Bool {
  claim result == is_near(a, b, distance)

  x_scale = a.x.denominator.mul(b.x.denominator)
  y_scale = a.y.denominator.mul(b.y.denominator)
  across = difference(a.x, b.x).mul(y_scale).mul(distance.denominator)
  up = difference(a.y, b.y).mul(x_scale).mul(distance.denominator)
  reach = distance.numerator.mul(x_scale).mul(y_scale)
  is_in_circle(across, up, reach)
}

// Says that a - b <= distance.
pub spec fn is_at_most_above(a: Rational, b: Rational, distance: Rational) -> Bool {
  scaled_difference(a, b) * distance.denominator.value()
    <= distance.numerator.value() * a.denominator.value() * b.denominator.value()
}

proof fn circle_is_in_square(x: Int, y: Int, radius: Int) {
  require radius >= 0, in_circle(x, y, radius)
  claim -radius <= x <= radius and -radius <= y <= radius
}

pub proof fn near_points_have_near_coordinates(a: Point, b: Point, distance: Rational) {
  require distance.numerator.value() >= 0, is_near(a, b, distance)
  claim is_at_most_above(a.x, b.x, distance) and is_at_most_above(b.x, a.x, distance)
  claim is_at_most_above(a.y, b.y, distance) and is_at_most_above(b.y, a.y, distance)

  x_scale = a.x.denominator.value() * b.x.denominator.value()
  y_scale = a.y.denominator.value() * b.y.denominator.value()
  across = scaled_difference(a.x, b.x) * distance.denominator.value()
  up = scaled_difference(a.y, b.y) * distance.denominator.value()
  length = distance.numerator.value()
  circle_is_in_square(across * y_scale, up * x_scale, length * x_scale * y_scale)
  scaling_keeps_order(across, length * x_scale, y_scale)
  scaling_keeps_order(-across, length * x_scale, y_scale)
  scaling_keeps_order(up, length * y_scale, x_scale)
  scaling_keeps_order(-up, length * y_scale, x_scale)
}

pub proof fn no_distance_is_one_place(a: Point, b: Point, distance: Rational) {
  require distance.numerator.value() == 0, is_near(a, b, distance)
  claim a.order(b) == 0

  near_points_have_near_coordinates(a, b, distance)
}

pub proof fn nearness_is_mutual(a: Point, b: Point, distance: Rational) {
  claim is_near(a, b, distance) == is_near(b, a, distance)
}
