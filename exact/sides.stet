// Relates a line's coefficients to the cross product of three points.

part of plane

pub proof fn side_by_ends(line: Line, start: Point, end: Point, point: Point) {
  require line.is_through(start, end)
  claim line.side_of(point) == side_of(start, end, point)
}

// Any two points of a line give the same sides as it does, or the opposite if they run backward.
pub proof fn side_by_points(line: Line, start: Point, end: Point, point: Point) {
  require line.runs_rightward(), line.side_of(start) == 0, line.side_of(end) == 0
  claim side_of(start, end, point)
    == if start == end {
      0
    } else if precedes(start, end) {
      line.side_of(point)
    } else {
      -line.side_of(point)
    }

  offset_by_step(line, start, end)
  offset_by_step(line, start, point)
  cross_product_by_steps(start, end, point)
}

// end - start, multiplied by all four denominators.
spec fn step(start: Point, end: Point) -> (Int, Int) {
  opaque

  claim is_forward(result.0, result.1) == precedes(start, end)
  claim is_forward(-result.0, -result.1) == precedes(end, start)

  (
    gap(start.x, end.x) * (start.y.bottom.value() * end.y.bottom.value()),
    gap(start.y, end.y) * (start.x.bottom.value() * end.x.bottom.value()),
  )
}

proof fn offset_by_step(line: Line, start: Point, point: Point) {
  spec change = line.a.value() * step(start, point).0 + line.b.value() * step(start, point).1

  require line.side_of(start) == 0

  claim line.side_of(point) == sign_of(change)

  prove change == line.offset(point) * (start.x.bottom.value() * start.y.bottom.value())
}

proof fn cross_product_by_steps(start: Point, end: Point, point: Point) {
  spec cross = step(start, end).0 * step(start, point).1 - step(start, end).1 * step(start, point).0

  claim side_of(start, end, point) == sign_of(cross)

  prove cross
    == cross_product(start, end, point) * (start.x.bottom.value() * start.y.bottom.value())
}

// Two points in line with two others give the same sides as those, or the opposite if they run the
// other way.
pub proof fn side_by_others(start: Point, end: Point, a: Point, b: Point, point: Point) {
  require start != end, side_of(start, end, a) == 0, side_of(start, end, b) == 0
  claim side_of(a, b, point)
    == if a == b {
      0
    } else if precedes(a, b) == precedes(start, end) {
      side_of(start, end, point)
    } else {
      -side_of(start, end, point)
    }

  side_by_step(start, end, a, b)
  side_by_step(start, end, a, point)
  cross_product_by_steps(a, b, point)
  parallel_steps(step(start, end), step(a, b), step(a, point))
}

proof fn side_by_step(start: Point, end: Point, from: Point, point: Point) {
  spec cross = step(start, end).0 * step(from, point).1 - step(start, end).1 * step(from, point).0

  require side_of(start, end, from) == 0

  claim side_of(start, end, point) == sign_of(cross)

  prove cross
    == cross_product(start, end, point) * (from.x.bottom.value() * from.y.bottom.value())
      - cross_product(start, end, from) * (point.x.bottom.value() * point.y.bottom.value())
}

proof fn parallel_steps(a: (Int, Int), b: (Int, Int), other: (Int, Int)) {
  require a.0 * b.1 - a.1 * b.0 == 0, a != (0, 0)
  claim sign_of(b.0 * other.1 - b.1 * other.0)
    == if b == (0, 0) {
      0
    } else if is_forward(a.0, a.1) == is_forward(b.0, b.1) {
      sign_of(a.0 * other.1 - a.1 * other.0)
    } else {
      -sign_of(a.0 * other.1 - a.1 * other.0)
    }
}
