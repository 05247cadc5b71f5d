// Upright rectangles, and what they show about the points in them.

part of plane

// It includes its sides.
pub data Rectangle { low: Point, high: Point }

pub fn Rectangle.at(point: Point) -> Rectangle {
  claim result.has(point)

  Rectangle { low: point, high: point }
}

pub fn Rectangle.include(edit self, point: Point) {
  claim @has(point)
  claim every other: Point {
    if (old self).has(other) { @has(other) }
  }

  if point.x.compare(@low.x) < 0 { @low.x = point.x }
  if point.y.compare(@low.y) < 0 { @low.y = point.y }
  if point.x.compare(@high.x) > 0 { @high.x = point.x }
  if point.y.compare(@high.y) > 0 { @high.y = point.y }
}

pub fn Rectangle.join(self, other: Rectangle) -> Rectangle {
  claim every point: Point {
    if @has(point) or other.has(point) { result.has(point) }
  }

  var both = copy self
  both.include(other.low)
  both.include(other.high)
  both
}

// Whether both points are beyond the same one of its sides.
pub fn Rectangle.excludes(self, a: Point, b: Point) -> Bool {
  claim every c: Point {
    every d: Point {
      if result and @has(c) and @has(d) { are_aside(a, b, c, d) or are_aside(c, d, a, b) }
    }
  }

  (a.x.compare(@low.x) < 0 and b.x.compare(@low.x) < 0)
    or (a.x.compare(@high.x) > 0 and b.x.compare(@high.x) > 0)
    or (a.y.compare(@low.y) < 0 and b.y.compare(@low.y) < 0)
    or (a.y.compare(@high.y) > 0 and b.y.compare(@high.y) > 0)
}

// Returns the side of the line that all of it is on, or 0 if the line meets it.
pub fn Rectangle.side(self, line: Line) -> Int {
  claim every point: Point {
    if result != 0 and @has(point) { line.side_of(point) == result }
  } by {
    grows_toward(line, @corner(line, 1), point)
    grows_toward(line, point, @corner(line, -1))
  }

  if line.side(@corner(line, -1)) > 0 { return 1 }
  if line.side(@corner(line, 1)) < 0 { -1 } else { 0 }
}

// Returns the corner that's furthest toward one side of the line.
fn Rectangle.corner(self, line: Line, side: Int) -> Point {
  Point {
    x: if line.a.sign() == side { @high.x } else { @low.x },
    y: if line.b.sign() == side { @high.y } else { @low.y },
  }
}

pub spec fn Rectangle.has(self, point: Point) -> Bool {
  not (is_less(point.x, @low.x)
    or is_less(@high.x, point.x)
    or is_less(point.y, @low.y)
    or is_less(@high.y, point.y))
}

// The first two points are to the left of the other two, or below them.
pub spec fn are_aside(a: Point, b: Point, c: Point, d: Point) -> Bool {
  are_less(a.x, b.x, c.x, d.x) or are_less(a.y, b.y, c.y, d.y)
}

spec fn are_less(a: Fraction, b: Fraction, c: Fraction, d: Fraction) -> Bool {
  is_less(a, c) and is_less(a, d) and is_less(b, c) and is_less(b, d)
}

spec fn is_less(a: Fraction, b: Fraction) -> Bool {
  opaque

  gap(a, b) > 0
}

proof fn numbers_are_ordered(a: Fraction, b: Fraction, c: Fraction) {
  about is_less(a, c), is_less(b, c)
  claim if is_less(a, c) { is_less(a, b) or is_less(b, c) }

  gaps_add_up(c, b, a)
}

proof fn grows_toward(line: Line, far: Point, near: Point) {
  claim if (line.a.value() <= 0 or not is_less(far.x, near.x))
      and (line.a.value() >= 0 or not is_less(near.x, far.x))
      and (line.b.value() <= 0 or not is_less(far.y, near.y))
      and (line.b.value() >= 0 or not is_less(near.y, far.y)) {
    line.side_of(far) >= line.side_of(near)
  }

  prove line.offset(far) * (near.x.bottom.value() * near.y.bottom.value())
      - line.offset(near) * (far.x.bottom.value() * far.y.bottom.value())
    == line.a.value() * step(near, far).0 + line.b.value() * step(near, far).1
}
