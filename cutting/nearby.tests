// So far out that rounding can't tell the grid's points apart, and so far that no float holds them.
fn offsets() -> List<Fraction> {
  largest = Fraction.from_float(F64.max_value()) else panic("it's finite")
  [Fraction(0), Fraction(1 << 53), largest, largest.mul(Fraction(-2))]
}

test "a stroke is near just if it meets the bounds, however its coordinates round" {
  offset = offsets()[each(0..4)]
  ends = [
    (2, 2, 6, 6),  // This gives the bounds.
    (3, 3, 4, 5),  // It's inside.
    (9, 4, 0, 4),  // It passes through.
    (0, 4, 4, 0),  // It touches a corner.
    (6, 0, 6, 9),  // It runs along a side.
    (0, 3, 3, 0),  // It passes a corner.
    (0, 4, 1, 4),  // These stop short.
    (9, 4, 7, 4),
    (4, 0, 4, 1),
    (4, 9, 4, 7),
  ]

  strokes = ends.map(((a, b, c, d)) => BoardEdge {
    start: Point { x: offset.add(Fraction(a)), y: offset.add(Fraction(b)) },
    end: Point { x: offset.add(Fraction(c)), y: offset.add(Fraction(d)) },
    origin: :blade(0, 0),
  })

  expect strokes_in(Bounds.around(strokes[..1]), split_into_runs(strokes)) == strokes[..5]
}
