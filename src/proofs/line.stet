// The order of lines is a true order, and two lines tie in it just if they're the same line.
part of line

pub proof fn lines_are_ordered(first: Line, second: Line, third: Line) {
  claim is_transitive(first.order(second), second.order(third), first.order(third))

  k = first.equation()
  l = second.equation()
  m = third.equation()

  // Lines of one kind are ordered by fractions.
  if k.b > 0 and l.b > 0 and m.b > 0 {
    exact.fractions_are_ordered(k.a, k.b, l.a, l.b, m.a, m.b)
    exact.fractions_are_ordered(k.c, k.b, l.c, l.b, m.c, m.b)
  } else if k.b == 0 and l.b == 0 and m.b == 0 {
    exact.fractions_are_ordered(k.c, k.a, l.c, l.a, m.c, m.a)
  }
}

proof fn factor_cancels(n: Int, factor: Int) { claim (n * factor == 0) == (n == 0 or factor == 0) }

// Two equations that are multiples of each other have the same solutions.
proof fn multiples_agree(k: Equation, k_factor: Int, l: Equation, l_factor: Int, p: Scaled) {
  require k_factor > 0, l_factor > 0
  require k.a * k_factor == l.a * l_factor,
    k.b * k_factor == l.b * l_factor,
    k.c * k_factor == l.c * l_factor
  claim (k.at(p) == 0) == (l.at(p) == 0)

  prove k.at(p) * k_factor == l.at(p) * l_factor
}

pub proof fn tied_lines_agree(first: Line, second: Line, point: Point) {
  require first.order(second) == 0
  claim first.has(point) == second.has(point)

  k = first.equation()
  l = second.equation()
  if k.b == 0 {
    multiples_agree(k, l.a, l, k.a, scaled(point))
  } else {
    multiples_agree(k, l.b, l, k.b, scaled(point))
  }
}

// A line through two points runs in the direction from one to the other.
proof fn follows_direction(k: Equation, p: Scaled, q: Scaled) {
  require k.at(p) == 0, k.at(q) == 0
  claim k.a * (q.x * p.scale - p.x * q.scale) == k.b * (q.y * p.scale - p.y * q.scale)
}

proof fn one_direction_is_one_slope(k: Equation, l: Equation, across: Int, up: Int) {
  require across != 0 or up != 0, k.a * across == k.b * up, l.a * across == l.b * up
  claim k.a * l.b == l.a * k.b
}

proof fn parallels_that_meet_are_one(k: Equation, l: Equation, p: Scaled) {
  require p.scale > 0, k.a * l.b == l.a * k.b, k.at(p) == 0, l.at(p) == 0
  claim k.c * l.b == l.c * k.b and k.c * l.a == l.c * k.a
}

proof fn places_differ(from: Point, to: Point) {
  require from.order(to) != 0
  claim scaled(to).x * scaled(from).scale != scaled(from).x * scaled(to).scale
    or scaled(to).y * scaled(from).scale != scaled(from).y * scaled(to).scale

  factor_cancels(
    exact.scaled_difference(to.x, from.x),
    from.y.denominator.value() * to.y.denominator.value(),
  )
  factor_cancels(
    exact.scaled_difference(to.y, from.y),
    from.x.denominator.value() * to.x.denominator.value(),
  )
}

pub proof fn two_places_fix_a_line(first: Line, second: Line, from: Point, to: Point) {
  require from.order(to) != 0, first.has(from), first.has(to), second.has(from), second.has(to)
  claim first.order(second) == 0

  k = first.equation()
  l = second.equation()
  p = scaled(from)
  q = scaled(to)
  places_differ(from, to)
  follows_direction(k, p, q)
  follows_direction(l, p, q)
  one_direction_is_one_slope(k, l, q.x * p.scale - p.x * q.scale, q.y * p.scale - p.y * q.scale)
  parallels_that_meet_are_one(k, l, p)
}
