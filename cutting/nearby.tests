import random
import ../exact/fraction { Fraction }
import ../exact/plane { Point }

// So far out that rounding can't tell the grid's points apart, and so far that no float holds them.
fn offsets() -> List<Fraction> {
  largest = Fraction.from_float(F64.max_value()) else panic("it's finite")
  [Fraction(0), Fraction(1 << 53), largest, largest.mul(Fraction(-2))]
}

test "a stroke is near just if it meets the bounds, however its coordinates round" {
  offset = offsets()[each(0..4)]
  ends = [
    (2, 2, 6, 6),  // This gives the bounds.
    (3, 3, 4, 5),  // It's inside.
    (9, 4, 0, 4),  // It passes through.
    (0, 4, 4, 0),  // It touches a corner.
    (6, 0, 6, 9),  // It runs along a side.
    (0, 3, 3, 0),  // It passes a corner.
    (0, 4, 1, 4),  // These stop short.
    (9, 4, 7, 4),
    (4, 0, 4, 1),
    (4, 9, 4, 7),
  ]

  strokes = ends.map(((a, b, c, d)) => BoardEdge {
    start: Point { x: offset.add(Fraction(a)), y: offset.add(Fraction(b)) },
    end: Point { x: offset.add(Fraction(c)), y: offset.add(Fraction(d)) },
    origin: :blade(0, 0),
  })

  expect StrokeTree(strokes).strokes_in(Bounds.around(strokes[..1])) == strokes[..5]
}

test "a tree finds the strokes that a search of all of them does, in order" (seed: u64) {
  var rng = random.new(seed)
  strokes = List.filled_by(rng.between(1, 200), at => {
    (x, y) = (rng.below(40), rng.below(40))
    end = Point(x + rng.between(-5, 5), y + rng.between(-5, 5))
    BoardEdge { start: Point(x, y), end, origin: :blade(at, 0) }
  })

  bounds = Bounds.around(strokes.first_items(2))
  expect StrokeTree(strokes).strokes_in(bounds)
    == strokes.filter(stroke => bounds.meets_span(Span.of(stroke)))
}
