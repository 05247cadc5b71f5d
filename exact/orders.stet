// The geometry that a sweep relies on: the order of points from left to right, and the order of
// lines from bottom to top.

part of plane

pub proof fn points_are_ordered(a: Point, b: Point) {
  about precedes(a, b)
  claim not (precedes(a, b) and precedes(b, a))
  claim precedes(a, b) or precedes(b, a) or a == b

  a.x.equals_by_value(b.x)
  a.y.equals_by_value(b.y)
}

pub proof fn order_is_transitive(a: Point, b: Point, c: Point) {
  about precedes(a, b), precedes(b, c)
  claim if precedes(a, b) and precedes(b, c) { precedes(a, c) }

  gaps_add_up(a.x, b.x, c.x)
  gaps_add_up(a.y, b.y, c.y)
}

proof fn gaps_add_up(a: Fraction, b: Fraction, c: Fraction) {
  claim if gap(a, b) >= 0 and gap(b, c) >= 0 {
    sign_of(gap(a, c)) == sign_of(gap(a, b) + gap(b, c))
  }

  prove gap(a, c) * b.bottom.value() == gap(a, b) * c.bottom.value() + gap(b, c) * a.bottom.value()
}

pub proof fn turn_reverses(first: Line, second: Line) {
  about first.turn_to(second)
  claim first.turn_to(second) == -second.turn_to(first)
}

pub proof fn slopes_are_ordered(first: Line, second: Line, third: Line) {
  require first.runs_rightward(), second.runs_rightward(), third.runs_rightward()
  claim if first.turn_to(second) >= 0 and second.turn_to(third) >= 0 {
    first.turn_to(third) == max(first.turn_to(second), second.turn_to(third))
  }
}

// Two lines meet at (x / scale, y / scale). If they're parallel, the scale is 0.
spec data Meeting { x: Int, y: Int, scale: Int }

spec fn meeting(first: Line, second: Line) -> Meeting {
  Meeting {
    x: first.b.value() * second.c.value() - second.b.value() * first.c.value(),
    y: first.c.value() * second.a.value() - second.c.value() * first.a.value(),
    scale: first.a.value() * second.b.value() - second.a.value() * first.b.value(),
  }
}

// Is 1, 0 or -1 as the first line is under the second, meets it or is over it, where the sweep line
// passes through this point.
spec fn clearance(lower: Line, upper: Line, point: Point) -> Int {
  opaque

  met = meeting(lower, upper)
  (x, y) = (excess(point.x, met.x, met.scale), excess(point.y, met.y, met.scale))
  if x != 0 { sign_of(x) } else { sign_of(y) }
}

// number * scale - limit, multiplied by the number's denominator.
spec fn excess(number: Fraction, limit: Int, scale: Int) -> Int {
  opaque

  number.top.value() * scale - limit * number.bottom.value()
}

proof fn clearance_from_sides(lower: Line, upper: Line, point: Point) {
  require lower.runs_rightward(), upper.runs_rightward()
  claim if lower.side_of(point) != upper.side_of(point) or lower.side_of(point) == 0 {
    clearance(lower, upper, point) == sign_of(lower.side_of(point) - upper.side_of(point))
  }

  met = meeting(lower, upper)
  (over_lower, over_upper) = (lower.offset(point), upper.offset(point))
  (x, y) = (excess(point.x, met.x, met.scale), excess(point.y, met.y, met.scale))
  sign_of_blend(
    lower,
    upper,
    over_lower,
    over_upper,
    x * point.y.bottom.value(),
    y * point.x.bottom.value(),
  )
}

proof fn sign_of_blend(lower: Line, upper: Line, p: Int, q: Int, x: Int, y: Int) {
  require lower.runs_rightward(), upper.runs_rightward()
  require x == upper.b.value() * p - lower.b.value() * q,
    y == lower.a.value() * q - upper.a.value() * p
  claim if sign_of(p) != sign_of(q) or p == 0 {
    (if x != 0 { sign_of(x) } else { sign_of(y) }) == sign_of(sign_of(p) - sign_of(q))
  }
}

// How the sign of a quantity that rises, stays level or falls may go from one value to another.
pub spec fn drifts(trend: Int, earlier: Int, later: Int) -> Bool {
  if trend == 0 { return earlier == later }
  if trend > 0 { earlier < 0 or later > 0 } else { earlier > 0 or later < 0 }
}

proof fn clearance_drifts(lower: Line, upper: Line, earlier: Point, later: Point) {
  require precedes(earlier, later)
  claim drifts(
    lower.turn_to(upper),
    clearance(lower, upper, earlier),
    clearance(lower, upper, later),
  )

  met = meeting(lower, upper)
  excess_drifts(earlier.x, later.x, met.x, met.scale)
  excess_drifts(earlier.y, later.y, met.y, met.scale)
}

// Going along either of two lines, the other one only gains on it, or only loses.
pub proof fn gap_drifts(first: Line, second: Line, earlier: Point, later: Point) {
  require first.runs_rightward(), second.runs_rightward()
  claim if precedes(earlier, later)
      and (first.side_of(earlier) == 0 or second.side_of(earlier) == 0)
      and (first.side_of(later) == 0 or second.side_of(later) == 0) {
    drifts(
      first.turn_to(second),
      first.side_of(earlier) - second.side_of(earlier),
      first.side_of(later) - second.side_of(later),
    )
  }

  clearance_from_sides(first, second, earlier)
  clearance_from_sides(first, second, later)
  if precedes(earlier, later) { clearance_drifts(first, second, earlier, later) }
}

proof fn excess_drifts(earlier: Fraction, later: Fraction, limit: Int, scale: Int) {
  claim if gap(earlier, later) >= 0 {
    drifts(
      if gap(earlier, later) == 0 { 0 } else { scale },
      sign_of(excess(earlier, limit, scale)),
      sign_of(excess(later, limit, scale)),
    )
  }

  prove excess(later, limit, scale) * earlier.bottom.value()
    == excess(earlier, limit, scale) * later.bottom.value() + scale * gap(earlier, later)
}

// Whether one line is under another just before the sweep line gets to the point.
pub spec fn is_under_before(lower: Line, upper: Line, point: Point) -> Bool {
  opaque

  lower.runs_rightward()
    and upper.runs_rightward()
    and is_forward(clearance(lower, upper, point), -lower.turn_to(upper))
}

// Whether one line is under another just after the sweep line has passed the point.
pub spec fn is_under_after(lower: Line, upper: Line, point: Point) -> Bool {
  opaque

  lower.runs_rightward()
    and upper.runs_rightward()
    and is_forward(clearance(lower, upper, point), lower.turn_to(upper))
}

// Two lines leave a point in order if it's between them, or if they fan out from it.
pub proof fn leave_in_order(lower: Line, upper: Line, point: Point) {
  require lower.runs_rightward(), upper.runs_rightward()
  claim if lower.side_of(point) > upper.side_of(point) { is_under_after(lower, upper, point) }
  claim if lower.side_of(point) == 0 and upper.side_of(point) == 0 and lower.turn_to(upper) > 0 {
    is_under_after(lower, upper, point)
  }

  clearance_from_sides(lower, upper, point)
}

// Two lines only change places at a point that's on both.
pub proof fn pass_in_order(lower: Line, upper: Line, point: Point) {
  require is_under_before(lower, upper, point)
  claim lower.side_of(point) >= upper.side_of(point)
  claim is_under_after(lower, upper, point)
    or (lower.side_of(point) == 0 and upper.side_of(point) == 0)
  claim if lower.side_of(point) == 0 and upper.side_of(point) == 0 { lower.turn_to(upper) < 0 }

  clearance_from_sides(lower, upper, point)
  if clearance(lower, upper, point) == 0 {
    met = meeting(lower, upper)
    stays_on_line(lower, point, met.x, met.y, met.scale)
    stays_on_line(upper, point, met.x, met.y, met.scale)
  }
}

// Two lines that are in order at two points are in order all the way between them.
pub proof fn stay_in_order(lower: Line, upper: Line, start: Point, point: Point, end: Point) {
  claim if is_under_after(lower, upper, start)
      and is_under_before(lower, upper, end)
      and precedes(start, point)
      and not precedes(end, point) {
    is_under_before(lower, upper, point)
  }

  if precedes(start, point) { clearance_drifts(lower, upper, start, point) }
}

// A later point on either line shows whether they have changed places by then.
pub proof fn order_at_end(lower: Line, upper: Line, start: Point, end: Point) {
  require is_under_after(lower, upper, start), precedes(start, end)
  require lower.side_of(end) == 0 or upper.side_of(end) == 0
  claim if lower.side_of(end) >= upper.side_of(end) {
    is_under_before(lower, upper, end)
  } else {
    lower.turn_to(upper) < 0
  }

  clearance_from_sides(lower, upper, end)
  clearance_drifts(lower, upper, start, end)
}

// Lines that are closing in cross further on, and are in order until then.
pub proof fn order_at_crossing(lower: Line, upper: Line, start: Point, crossing: Point) {
  require is_under_after(lower, upper, start), lower.turn_to(upper) < 0
  require lower.side_of(crossing) == 0, upper.side_of(crossing) == 0
  claim precedes(start, crossing) and is_under_before(lower, upper, crossing)

  clearance_from_sides(lower, upper, crossing)
  if precedes(crossing, start) { clearance_drifts(lower, upper, crossing, start) }
}

pub spec fn cross_at(first: Line, second: Line, point: Point) -> Bool {
  first.turn_to(second) != 0 and first.side_of(point) == 0 and second.side_of(point) == 0
}

pub proof fn cross_only_once(first: Line, second: Line, a: Point, b: Point) {
  require first.runs_rightward(), second.runs_rightward()
  claim if cross_at(first, second, a) and cross_at(first, second, b) { a == b }

  clearance_from_sides(first, second, a)
  clearance_from_sides(first, second, b)
  if precedes(a, b) { clearance_drifts(first, second, a, b) }
  if precedes(b, a) { clearance_drifts(first, second, b, a) }
}

pub spec fn coincide(first: Line, second: Line) -> Bool {
  opaque

  claim if first == second { result }

  every point: Point { first.side_of(point) == second.side_of(point) }
}

pub proof fn same_sides(first: Line, second: Line, point: Point) {
  about coincide(first, second), first.side_of(point)
  claim if coincide(first, second) { first.side_of(point) == second.side_of(point) }
}

pub proof fn parallels_coincide(first: Line, second: Line, common: Point) {
  require first.runs_rightward(), second.runs_rightward(), first.turn_to(second) == 0
  require first.side_of(common) == 0, second.side_of(common) == 0
  claim coincide(first, second)

  clearance_from_sides(first, second, common)
  prove every point: Point { first.side_of(point) == second.side_of(point) } by {
    clearance_from_sides(first, second, point)
    if precedes(common, point) { clearance_drifts(first, second, common, point) }
    if precedes(point, common) { clearance_drifts(first, second, point, common) }
  }
}
