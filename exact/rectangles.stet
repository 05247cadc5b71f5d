// Upright rectangles, and what they show about the points in them. Their twin is in quick/.

part of plane

// It includes its sides.
pub data Rectangle { low: Point, high: Point }

pub fn Rectangle.at(point: Point) -> Rectangle {
  claim result.has(point)

  Rectangle { low: point, high: point }
}

pub fn Rectangle.include(edit self, point: Point) {
  claim @has(point)
  claim every other: Point {
    if (old self).has(other) { @has(other) }
  } by {
    if (old self).has(other) { (old self).lies_beyond(point, other) }
  }

  if point.x.compare(@low.x) < 0 { @low.x = point.x }
  if point.y.compare(@low.y) < 0 { @low.y = point.y }
  if point.x.compare(@high.x) > 0 { @high.x = point.x }
  if point.y.compare(@high.y) > 0 { @high.y = point.y }
}

pub fn Rectangle.join(self, other: Rectangle) -> Rectangle {
  claim every point: Point {
    if @has(point) or other.has(point) { result.has(point) }
  } by {
    result.lies_beyond(point, other.low)
    result.lies_beyond(point, other.high)
  }

  var both = copy self
  both.include(other.low)
  both.include(other.high)
  both
}

// Whether both points are beyond the same one of its sides.
pub fn Rectangle.excludes(self, a: Point, b: Point) -> Bool {
  claim result == (are_aside(a, b, @low, @low) or are_aside(@high, @high, a, b))

  (a.x.compare(@low.x) < 0 and b.x.compare(@low.x) < 0)
    or (a.x.compare(@high.x) > 0 and b.x.compare(@high.x) > 0)
    or (a.y.compare(@low.y) < 0 and b.y.compare(@low.y) < 0)
    or (a.y.compare(@high.y) > 0 and b.y.compare(@high.y) > 0)
}

pub proof fn Rectangle.keeps_aside(self, a: Point, b: Point, c: Point, d: Point) {
  require @has(c), @has(d)
  claim if are_aside(a, b, @low, @low) { are_aside(a, b, c, d) }
  claim if are_aside(@high, @high, a, b) { are_aside(c, d, a, b) }

  @lies_beyond(a, c)
  @lies_beyond(a, d)
  @lies_beyond(b, c)
  @lies_beyond(b, d)
}

// Returns the side of the line that all of it is on, or 0 if the line meets it.
pub fn Rectangle.side(self, line: Line) -> Int {
  claim every point: Point {
    if result != 0 and @has(point) { line.side_of(point) == result }
  } by {
    grows_toward(line, @corner(line, 1), point)
    grows_toward(line, point, @corner(line, -1))
  }

  if line.side(@corner(line, -1)) > 0 { return 1 }
  if line.side(@corner(line, 1)) < 0 { -1 } else { 0 }
}

// Returns the corner that's furthest toward one side of the line.
fn Rectangle.corner(self, line: Line, side: Int) -> Point {
  Point {
    x: if line.a.sign() == side { @high.x } else { @low.x },
    y: if line.b.sign() == side { @high.y } else { @low.y },
  }
}

pub spec fn Rectangle.has(self, point: Point) -> Bool {
  not (is_less(point.x, @low.x)
    or is_less(@high.x, point.x)
    or is_less(point.y, @low.y)
    or is_less(@high.y, point.y))
}

// The first two points are to the left of the other two, or below them.
pub spec fn are_aside(a: Point, b: Point, c: Point, d: Point) -> Bool {
  are_less(a.x, b.x, c.x, d.x) or are_less(a.y, b.y, c.y, d.y)
}

spec fn are_less(a: Fraction, b: Fraction, c: Fraction, d: Fraction) -> Bool {
  is_less(a, c) and is_less(a, d) and is_less(b, c) and is_less(b, d)
}

spec fn is_less(a: Fraction, b: Fraction) -> Bool {
  opaque

  gap(a, b) > 0
}

// What's beyond one of its sides is beyond each of its points.
proof fn Rectangle.lies_beyond(self, outer: Point, inner: Point) {
  require @has(inner)
  claim if is_less(outer.x, @low.x) { is_less(outer.x, inner.x) }
  claim if is_less(outer.y, @low.y) { is_less(outer.y, inner.y) }
  claim if is_less(@high.x, outer.x) { is_less(inner.x, outer.x) }
  claim if is_less(@high.y, outer.y) { is_less(inner.y, outer.y) }

  gaps_add_up(outer.x, @low.x, inner.x)
  gaps_add_up(outer.y, @low.y, inner.y)
  gaps_add_up(inner.x, @high.x, outer.x)
  gaps_add_up(inner.y, @high.y, outer.y)
}

proof fn grows_toward(line: Line, far: Point, near: Point) {
  claim if (line.a.value() <= 0 or not is_less(far.x, near.x))
      and (line.a.value() >= 0 or not is_less(near.x, far.x))
      and (line.b.value() <= 0 or not is_less(far.y, near.y))
      and (line.b.value() >= 0 or not is_less(near.y, far.y)) {
    line.side_of(far) >= line.side_of(near)
  }

  prove line.offset(far) * (near.x.bottom.value() * near.y.bottom.value())
      - line.offset(near) * (far.x.bottom.value() * far.y.bottom.value())
    == line.a.value() * step(near, far).0 + line.b.value() * step(near, far).1
}

// Two parts of lines can't meet if one is to the left of the other, or below it.
pub proof fn miss_if_aside(first: Line, a: Point, b: Point, second: Line, c: Point, d: Point) {
  require is_part_of(first, a, b), is_part_of(second, c, d), are_aside(a, b, c, d)
  claim precedes(b, c) or precedes(d, a) or are_beside(c, d, first) or are_beside(a, b, second)

  if precedes(b, c) or precedes(d, a) or are_beside(c, d, first) or are_beside(a, b, second) {
    return
  }

  prove are_less(a.y, b.y, c.y, d.y)
  stays_between(first, a, c, b)
  stays_between(second, c, a, d)
  if a == b or c == d { return }

  if first.turn_to(second) == 0 {
    gap_drifts(first, second, a, b)
    gap_drifts(first, second, c, d)
  } else {
    cross_at_one_height(first, second, a, c)
    cross_at_one_height(first, second, a, d)
    cross_at_one_height(first, second, b, c)
    cross_at_one_height(first, second, b, d)
  }
}

spec fn is_part_of(line: Line, left: Point, right: Point) -> Bool {
  line.side_of(left) == 0
    and line.side_of(right) == 0
    and (left == right or (precedes(left, right) and line.runs_rightward()))
}

pub spec fn are_beside(a: Point, b: Point, line: Line) -> Bool {
  line.side_of(a) != 0 and line.side_of(a) == line.side_of(b)
}

proof fn stays_between(line: Line, left: Point, point: Point, right: Point) {
  require is_part_of(line, left, right)
  claim if line.side_of(point) == 0 and not precedes(point, left) and not precedes(right, point) {
    not (is_less(point.y, left.y) and is_less(point.y, right.y))
      and not (is_less(left.y, point.y) and is_less(right.y, point.y))
  }

  if point == left or point == right or left == right or line.side_of(point) != 0 { return }
  rises_with(line, left, point)
  rises_with(line, point, right)
}

proof fn rises_with(line: Line, earlier: Point, later: Point) {
  require line.runs_rightward(), line.side_of(earlier) == 0, line.side_of(later) == 0
  claim if precedes(earlier, later) { sign_of(gap(earlier.y, later.y)) == -sign_of(line.a.value()) }

  offset_by_step(line, earlier, later)
}

// Where two lines cross isn't both below one point and above a higher one.
proof fn cross_at_one_height(first: Line, second: Line, lower: Point, upper: Point) {
  require first.side_of(lower) == 0, second.side_of(upper) == 0, is_less(lower.y, upper.y)
  claim drifts(
    first.turn_to(second),
    sign_of(first.a.value()) * second.side_of(lower),
    -sign_of(second.a.value()) * first.side_of(upper),
  )

  met = meeting(first, second)
  excess_drifts(lower.y, upper.y, met.y, met.scale)
  height_from_side(first, second, lower)
  height_from_side(second, first, upper)
}

proof fn height_from_side(line: Line, other: Line, point: Point) {
  spec met = meeting(line, other)

  require line.side_of(point) == 0

  claim sign_of(excess(point.y, met.y, met.scale)) == sign_of(line.a.value()) * other.side_of(point)

  prove excess(point.y, met.y, met.scale) * point.x.bottom.value()
    == line.a.value() * other.offset(point) - other.a.value() * line.offset(point)
}
