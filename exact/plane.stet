// Points and lines. Throughout the package, words such as "above" and "counterclockwise" take y to
// point up.

part orders, rectangles, sides

import ./fraction { Fraction }
import ./whole { Whole, compare_products, sign_of }

pub data Point { x: Fraction, y: Fraction }

pub Point is Shown {
  fn text(self) -> Text { "({@x}, {@y})" }
}

pub fn Point.new(x: Int, y: Int) -> Point {
  claim result.x.is_ratio(x, 1) and result.y.is_ratio(y, 1)

  Point { x: Fraction(x), y: Fraction(y) }
}

// Returns the point at exactly these coordinates, or none if one is a NaN or an infinity.
pub fn Point.from_floats(x: F64, y: F64) -> Point? {
  Point { x: try Fraction.from_float(x), y: try Fraction.from_float(y) }
}

// Orders points from left to right, and those with the same x from bottom to top.
pub fn is_before(a: Point, b: Point) -> Bool {
  claim result == precedes(a, b)

  by_x = a.x.compare(b.x)
  by_x < 0 or (by_x == 0 and a.y.compare(b.y) < 0)
}

// A line with a direction. a * x + b * y + c is 0 on it, and positive to its left. The coefficients
// are integers, so that testing a point never has to reduce a fraction.
pub type Line { a: Whole, b: Whole, c: Whole }

pub fn Line.through(start: Point, end: Point) -> Line {
  claim result.side_of(start) == 0 and result.side_of(end) == 0
  claim result.is_through(start, end)
  claim result.runs_rightward() == precedes(start, end)

  (p, q) = (scaled(start), scaled(end))
  Line {
    a: p.y.mul(q.scale).sub(q.y.mul(p.scale)),
    b: q.x.mul(p.scale).sub(p.x.mul(q.scale)),
    c: p.x.mul(q.y).sub(q.x.mul(p.y)),
  }
}

// Returns 1 if the point is to the line's left, -1 if it's to the right, and 0 if it's on the line.
pub fn Line.side(self, point: Point) -> Int {
  claim result == @side_of(point)

  if point.x.bottom == Whole(1) and point.y.bottom == Whole(1) {
    return @a.mul(point.x.top).add(@b.mul(point.y.top)).add(@c).sign()
  }

  p = scaled(point)
  @a.mul(p.x).add(@b.mul(p.y)).add(@c.mul(p.scale)).sign()
}

// Returns 1 if the other line heads to the left of this one, -1 if it heads to the right, and 0 if
// they're parallel.
pub fn Line.turn(self, other: Line) -> Int {
  claim result == @turn_to(other)

  compare_products(@a, other.b, other.a, @b)
}

// Returns the point where two lines cross.
pub fn Line.crossing(self, other: Line) -> Point {
  proved require @turn_to(other) != 0
  claim @side_of(result) == 0 and other.side_of(result) == 0

  scale = @a.mul(other.b).sub(other.a.mul(@b))
  x = @b.mul(other.c).sub(other.b.mul(@c))
  y = @c.mul(other.a).sub(other.c.mul(@a))
  point = Point { x: Fraction.reduced(x, scale), y: Fraction.reduced(y, scale) }
  proof stays_on_line(self, point, x.value(), y.value(), scale.value())
  proof stays_on_line(other, point, x.value(), y.value(), scale.value())
  point
}

// The point (x / scale, y / scale), where scale is positive.
internal data Scaled { x: Whole, y: Whole, scale: Whole }

internal fn scaled(point: Point) -> Scaled {
  Scaled {
    x: point.x.top.mul(point.y.bottom),
    y: point.y.top.mul(point.x.bottom),
    scale: point.x.bottom.mul(point.y.bottom),
  }
}

pub spec fn precedes(a: Point, b: Point) -> Bool {
  opaque

  is_forward(gap(a.x, b.x), gap(a.y, b.y))
}

// Whether a step goes to the right, or straight up.
spec fn is_forward(x: Int, y: Int) -> Bool { x > 0 or (x == 0 and y > 0) }

pub spec fn Line.side_of(self, point: Point) -> Int {
  opaque

  claim -1 <= result <= 1

  sign_of(@offset(point))
}

pub spec fn Line.turn_to(self, other: Line) -> Int {
  opaque

  sign_of(@a.value() * other.b.value() - other.a.value() * @b.value())
}

pub spec fn Line.is_through(self, start: Point, end: Point) -> Bool {
  opaque

  @a.value() == -gap(start.y, end.y) * start.x.bottom.value() * end.x.bottom.value()
    and @b.value() == gap(start.x, end.x) * start.y.bottom.value() * end.y.bottom.value()
    and @c.value()
      == start.x.top.value() * start.y.bottom.value() * end.y.top.value() * end.x.bottom.value()
        - end.x.top.value() * end.y.bottom.value() * start.y.top.value() * start.x.bottom.value()
}

pub spec fn Line.runs_rightward(self) -> Bool {
  opaque

  is_forward(@b.value(), -@a.value())
}

// a * x + b * y + c, multiplied by the point's two denominators.
pub spec fn Line.offset(self, point: Point) -> Int {
  (x, y) = (point.x, point.y)
  @a.value() * x.top.value() * y.bottom.value()
    + @b.value() * y.top.value() * x.bottom.value()
    + @c.value() * x.bottom.value() * y.bottom.value()
}

// If (x / scale, y / scale) is on a line, it still is once its fractions have been reduced.
proof fn stays_on_line(line: Line, point: Point, x: Int, y: Int, scale: Int) {
  require scale != 0, point.x.is_ratio(x, scale), point.y.is_ratio(y, scale)
  require line.a.value() * x + line.b.value() * y + line.c.value() * scale == 0
  claim line.offset(point) == 0
}

// A point's side is the sign of the textbook cross product.
pub proof fn side_is_exact(start: Point, end: Point, point: Point) {
  claim Line.through(start, end).side(point) == sign_of(cross_product(start, end, point))

  side_by_ends(Line.through(start, end), start, end, point)
}

// The point's side of the line from start to end.
pub spec fn side_of(start: Point, end: Point, point: Point) -> Int {
  opaque

  claim -1 <= result <= 1
  claim if point == start or point == end { result == 0 }

  sign_of(cross_product(start, end, point))
}

// (end - start) × (point - start), multiplied by all six denominators, which are positive.
pub spec fn cross_product(start: Point, end: Point, point: Point) -> Int {
  gap(start.x, end.x) * gap(start.y, point.y) * end.y.bottom.value() * point.x.bottom.value()
    - gap(start.y, end.y) * gap(start.x, point.x) * end.x.bottom.value() * point.y.bottom.value()
}

// end - start, multiplied by both denominators.
spec fn gap(start: Fraction, end: Fraction) -> Int {
  end.top.value() * start.bottom.value() - start.top.value() * end.bottom.value()
}
