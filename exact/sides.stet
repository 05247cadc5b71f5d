// Relates a line's coefficients to the cross product of three points.

part of plane

pub proof fn side_by_ends(line: Line, start: Point, end: Point, point: Point) {
  require line.is_through(start, end)
  claim line.side_of(point) == side_of(start, end, point)
}

// Any two points of a line give the same sides as it does, or the opposite if they run backward.
pub proof fn side_by_points(line: Line, start: Point, end: Point, point: Point) {
  require line.runs_rightward(), line.side_of(start) == 0, line.side_of(end) == 0
  claim side_of(start, end, point)
    == if start == end {
      0
    } else if precedes(start, end) {
      line.side_of(point)
    } else {
      -line.side_of(point)
    }

  offset_by_step(line, start, end)
  offset_by_step(line, start, point)
  cross_product_by_steps(start, end, point)
}

// end - start, multiplied by all four denominators.
spec fn step(start: Point, end: Point) -> (Int, Int) {
  opaque

  claim is_forward(result.0, result.1) == precedes(start, end)
  claim is_forward(-result.0, -result.1) == precedes(end, start)

  (
    gap(start.x, end.x) * (start.y.bottom.value() * end.y.bottom.value()),
    gap(start.y, end.y) * (start.x.bottom.value() * end.x.bottom.value()),
  )
}

proof fn offset_by_step(line: Line, start: Point, point: Point) {
  spec change = line.a.value() * step(start, point).0 + line.b.value() * step(start, point).1

  require line.side_of(start) == 0

  claim line.side_of(point) == sign_of(change)

  prove change == line.offset(point) * (start.x.bottom.value() * start.y.bottom.value())
}

proof fn cross_product_by_steps(start: Point, end: Point, point: Point) {
  spec cross = step(start, end).0 * step(start, point).1 - step(start, end).1 * step(start, point).0

  claim side_of(start, end, point) == sign_of(cross)

  prove cross
    == cross_product(start, end, point) * (start.x.bottom.value() * start.y.bottom.value())
}
