import random { Rng }
import ../../exact/fraction { Fraction }
import ../../exact/plane { Line, Point, is_before }
import ../polygon { Polygon }
import ./board_edges { bounds_of, name_sides }

// So far out that rounding can't tell the grid's points apart, and so far that no float holds them.
fn offsets() -> List<Fraction> {
  largest = Fraction.from_float(F64.max_value()) else panic("it's finite")
  [Fraction(0), Fraction(1 << 53), largest, largest.mul(Fraction(-2))]
}

test "a stroke is found just if it meets a square, however its coordinates round" {
  offset = offsets()[each(0..4)]
  ends = [
    (2, 2, 6, 6),  // This is its diagonal.
    (3, 3, 4, 5),  // It's inside.
    (9, 4, 0, 4),  // It passes through.
    (0, 4, 4, 0),  // It touches a corner.
    (6, 0, 6, 9),  // It runs along a side.
    (0, 3, 3, 0),  // It passes a corner.
    (0, 4, 1, 4),  // These stop short.
    (9, 4, 7, 4),
    (4, 0, 4, 1),
    (4, 9, 4, 7),
  ]

  strokes = ends.map(((a, b, c, d)) => BoardEdge {
    start: Point { x: offset.add(Fraction(a)), y: offset.add(Fraction(b)) },
    end: Point { x: offset.add(Fraction(c)), y: offset.add(Fraction(d)) },
    origin: :blade(0, 0),
  })

  (low, high) = (strokes[0].start, strokes[0].end)
  square = [low, Point { x: high.x, y: low.y }, high, Point { x: low.x, y: high.y }]
  outline = name_sides(:outline, square)
  expect StrokeTree(strokes).strokes_in(bounds_of(outline), outline, []) == strokes[..5]
}

fn share_a_point(first: BoardEdge, second: BoardEdge) -> Bool {
  [(first, second), (second, first)].all(((a, b)) => {
    line = Line.through(a.start, a.end)
    line.side(b.start) * line.side(b.end) <= 0
      and not [a.start, a.end].all(end => is_before(end, b.start) and is_before(end, b.end))
  })
}

fn random_point(edit rng: Rng, grid: Int) -> Point { Point(rng.below(grid), rng.below(grid)) }

// They're either short and scattered, or copies of one stroke with each end moved.
fn random_strokes(edit rng: Rng, grid: Int) -> List<BoardEdge> {
  (start, end) = (random_point(edit rng, grid), random_point(edit rng, grid))
  (is_long, spread) = (rng.chance(0.5), rng.between(1, grid))
  List.filled_by(rng.below(120), at => {
    from = shifted(if is_long { start } else { random_point(edit rng, grid) }, edit rng, spread)
    to = if is_long { shifted(end, edit rng, spread) } else { shifted(from, edit rng, 2) }
    BoardEdge { start: from, end: to, origin: :blade(at, 0) }
  })
}

fn shifted(point: Point, edit rng: Rng, most: Int) -> Point {
  (x, y) = (rng.between(-most, most), rng.between(-most, most))
  Point { x: point.x.add(Fraction(x)), y: point.y.add(Fraction(y)) }
}

// The rings needn't be valid, since only the count of edges below a point says where it is.
test "a tree finds just the strokes that reach a piece, in order" (seed: u64) {
  var rng = random.new(seed)
  grid = rng.between(2, 30)
  strokes = random_strokes(edit rng, grid)
  tree = StrokeTree(strokes)
  for _ in 0..5 {
    rings = List.filled_by(rng.between(1, 3), _ => {
      List.filled_by(rng.between(3, 5), _ => random_point(edit rng, grid))
    })

    shape = Polygon.unchecked(rings[0], copy rings[1..], is_clockwise: false)
    sides = rings.map(ring => name_sides(:outline, ring))
    border = sides.join([])
    expect tree.strokes_in(bounds_of(border), sides[0], sides[1..]) == strokes.filter(stroke => {
      shape.locate(stroke.start) != :outside or border.any(side => share_a_point(side, stroke))
    })
  }
}
