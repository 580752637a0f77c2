// The order of lines is a true order, and two lines tie in it just if they're the same line.
part of line

pub proof fn lines_are_ordered(first: Line, second: Line, third: Line) {
  claim is_transitive(first.order(second), second.order(third), first.order(third))

  k = first.equation()
  l = second.equation()
  m = third.equation()

  // Lines of one kind are ordered by fractions.
  if k.b > 0 and l.b > 0 and m.b > 0 {
    exact.fractions_are_ordered(k.a, k.b, l.a, l.b, m.a, m.b)
    exact.fractions_are_ordered(k.c, k.b, l.c, l.b, m.c, m.b)
  } else if k.b == 0 and l.b == 0 and m.b == 0 {
    exact.fractions_are_ordered(k.c, k.a, l.c, l.a, m.c, m.a)
  }
}

proof fn factor_cancels(n: Int, factor: Int) { claim (n * factor == 0) == (n == 0 or factor == 0) }

// Two equations that are multiples of each other have the same solutions.
proof fn multiples_agree(k: Equation, k_factor: Int, l: Equation, l_factor: Int, p: Scaled) {
  require k_factor > 0, l_factor > 0
  require k.a * k_factor == l.a * l_factor,
    k.b * k_factor == l.b * l_factor,
    k.c * k_factor == l.c * l_factor
  claim (k.at(p) == 0) == (l.at(p) == 0)

  prove k.at(p) * k_factor == l.at(p) * l_factor
}

pub proof fn tied_lines_agree(first: Line, second: Line, point: Point) {
  require first.order(second) == 0
  claim first.has(point) == second.has(point)

  k = first.equation()
  l = second.equation()
  if k.b == 0 {
    multiples_agree(k, l.a, l, k.a, scaled(point))
  } else {
    multiples_agree(k, l.b, l, k.b, scaled(point))
  }
}

// A line through two points runs in the direction from one to the other.
proof fn follows_direction(k: Equation, p: Scaled, q: Scaled) {
  require k.at(p) == 0, k.at(q) == 0
  claim k.a * (q.x * p.scale - p.x * q.scale) == k.b * (q.y * p.scale - p.y * q.scale)
}

proof fn one_direction_is_one_slope(k: Equation, l: Equation, across: Int, up: Int) {
  require across != 0 or up != 0, k.a * across == k.b * up, l.a * across == l.b * up
  claim k.a * l.b == l.a * k.b
}

proof fn parallels_that_meet_are_one(k: Equation, l: Equation, p: Scaled) {
  require p.scale > 0, k.a * l.b == l.a * k.b, k.at(p) == 0, l.at(p) == 0
  claim k.c * l.b == l.c * k.b and k.c * l.a == l.c * k.a
}

proof fn places_differ(from: Point, to: Point) {
  require from.order(to) != 0
  claim scaled(to).x * scaled(from).scale != scaled(from).x * scaled(to).scale
    or scaled(to).y * scaled(from).scale != scaled(from).y * scaled(to).scale

  factor_cancels(
    exact.scaled_difference(to.x, from.x),
    from.y.denominator.value() * to.y.denominator.value(),
  )
  factor_cancels(
    exact.scaled_difference(to.y, from.y),
    from.x.denominator.value() * to.x.denominator.value(),
  )
}

pub proof fn two_places_fix_a_line(first: Line, second: Line, from: Point, to: Point) {
  require from.order(to) != 0, first.has(from), first.has(to), second.has(from), second.has(to)
  claim first.order(second) == 0

  k = first.equation()
  l = second.equation()
  p = scaled(from)
  q = scaled(to)
  places_differ(from, to)
  follows_direction(k, p, q)
  follows_direction(l, p, q)
  one_direction_is_one_slope(k, l, q.x * p.scale - p.x * q.scale, q.y * p.scale - p.y * q.scale)
  parallels_that_meet_are_one(k, l, p)
}

// The way from one point to another, times both their scales.
spec data Step { across: Int, up: Int }

spec fn step(from: Scaled, to: Scaled) -> Step {
  Step { across: to.x * from.scale - from.x * to.scale, up: to.y * from.scale - from.y * to.scale }
}

// Is 1 for a step forward in the order of points, and -1 for one back.
spec fn Step.sign(self) -> Int {
  if @across != 0 { sign_of(@across) } else { sign_of(@up) }
}

spec fn Step.times(self, factor: Int) -> Step {
  Step { across: @across * factor, up: @up * factor }
}

spec fn Step.plus(self, other: Step) -> Step {
  Step { across: @across + other.across, up: @up + other.up }
}

proof fn scaling_keeps_sign(n: Int, factor: Int) {
  require factor > 0
  claim sign_of(n * factor) == sign_of(n)
}

proof fn steps_follow_order(from: Point, to: Point) {
  claim step(scaled(from), scaled(to)).sign() == -from.order(to)

  across = exact.scaled_difference(to.x, from.x)
  up = exact.scaled_difference(to.y, from.y)
  x_scale = from.x.denominator.value() * to.x.denominator.value()
  y_scale = from.y.denominator.value() * to.y.denominator.value()
  prove step(scaled(from), scaled(to)).across == across * y_scale
  prove step(scaled(from), scaled(to)).up == up * x_scale
  scaling_keeps_sign(across, y_scale)
  scaling_keeps_sign(up, x_scale)
}

proof fn multiple_has_sign(way: Step, factor: Int) {
  require way.sign() >= 0 or factor == 0
  claim way.times(factor).sign() == if way.sign() > 0 { sign_of(factor) } else { 0 }
}

// Areas and steps among any five points are related like this.
proof fn areas_weigh_steps(a: Scaled, b: Scaled, c: Scaled, d: Scaled, p: Scaled) {
  claim step(c, d).times(determinant(a, b, p))
    == step(a, b)
      .times(determinant(c, d, p))
      .plus(step(p, d).times(determinant(a, b, c)))
      .plus(step(c, p).times(determinant(a, b, d)))
}

// If the segment from c to d is nowhere below the line from a to b, a point beside the segment is
// at least as far above that line as above its own. The same goes the other way up. If c is on the
// line, the point may be beyond d.
pub proof fn sides_carry_over(a: Point, b: Point, c: Point, d: Point, p: Point) {
  require a.order(b) < 0, c.order(d) < 0, c.order(p) <= 0, p.order(d) <= 0 or turn(a, b, c) == 0
  claim if turn(a, b, c) >= 0 and turn(a, b, d) >= 0 { turn(a, b, p) >= turn(c, d, p) }
  claim if turn(a, b, c) <= 0 and turn(a, b, d) <= 0 { turn(a, b, p) <= turn(c, d, p) }

  steps_follow_order(a, b)
  steps_follow_order(c, d)
  steps_follow_order(c, p)
  steps_follow_order(p, d)
  areas_weigh_steps(scaled(a), scaled(b), scaled(c), scaled(d), scaled(p))
  multiple_has_sign(step(scaled(c), scaled(d)), area(a, b, p))
  multiple_has_sign(step(scaled(a), scaled(b)), area(c, d, p))
  multiple_has_sign(step(scaled(p), scaled(d)), area(a, b, c))
  multiple_has_sign(step(scaled(c), scaled(p)), area(a, b, d))
}

spec fn area(p: Point, q: Point, r: Point) -> Int { determinant(scaled(p), scaled(q), scaled(r)) }
