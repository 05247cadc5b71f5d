expect is_before(Point(0, 9), Point(1, 0)) and is_before(Point(1, 0), Point(1, 1))
expect not is_before(Point(1, 1), Point(1, 1))
expect Point.from_floats(0.5, -3.0) == Point { x: Fraction(1, 2), y: Fraction(-3) }
expect Point.from_floats(0.5, F64.infinity()) is none

test "a point keeps every digit of both of its floats" (x: F64, y: F64) {
  floats = Point.from_floats(x, y).map(point => (point.x.to_float(), point.y.to_float()))
  expect floats == if x.is_finite() and y.is_finite() { some((some(x), some(y))) } else { none }
}

test "a line knows its left from its right" {
  line = Line.through(Point(0, 0), Point(3, 1))
  expect line.side(Point(0, 1)) == 1 and line.side(Point(1, 0)) == -1
  expect line.side(Point { x: Fraction(1), y: Fraction(1, 3) }) == 0
  expect line.turn(Line.through(Point(5, 5), Point(5, 6))) == 1
  expect line.turn(Line.through(Point(5, 5), Point(6, 5))) == -1
  expect line.turn(Line.through(Point(5, 5), Point(11, 7))) == 0
}

test "lines cross at an exact fraction" {
  crossing = Line.through(Point(0, 0), Point(3, 1)).crossing(Line.through(Point(0, 1), Point(2, 0)))
  expect "{crossing}" == "(6/5, 2/5)"
}

test "a point that floats would put on a line is off it" {
  far = Int.max_value()
  expect Line.through(Point(0, 0), Point(far, far - 1)).side(Point(far - 1, far - 2)) == -1
}
