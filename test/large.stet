// Times large cuts, and checks their piece counts and areas. An optional argument says about how
// many points each one has.

import knife { Fraction, Point, Polygon }
import math { tau }
import random

data Case {
  name: Text,
  outline: List<Point>,
  holes: List<List<Point>> = [],
  blade: List<Point>,
  piece_count: Int? = none,
}

fn box(left: Int, bottom: Int, size: Int) -> List<Point> {
  (right, top) = (left + size, bottom + size)
  [Point(left, bottom), Point(right, bottom), Point(right, top), Point(left, top)]
}

// Every edge is on the sweep line at once.
fn comb(size: Int) -> Case {
  teeth = size / 2
  var outline = List.filled_by(2 * teeth + 1, y => Point(1 + y % 2 * 1000, y))
  outline.extend([Point(0, 2 * teeth), Point(0, 0)])
  Case {
    name: "comb",
    outline,
    blade: [Point(400, -1), Point(600, size + 1)],
    piece_count: teeth + 1,
  }
}

// The blade winds through every hole.
fn sieve(size: Int) -> Case {
  rows = (size / 4).isqrt()
  Case {
    name: "sieve",
    outline: box(0, 0, 4 * rows),
    holes: List.filled_by(rows * rows, at => box(at % rows * 4 + 1, at / rows * 4 + 1, 2)),
    blade: List.filled_by(2 * rows, at => Point((at + 1) / 2 % 2 * 4 * rows, at / 2 * 4 + 2)),
    piece_count: rows + 1,
  }
}

// Each coordinate uses all of a float's digits.
fn disc(size: Int) -> Case {
  shares = List.filled_by(size / 2, at => F64(at) / F64(size / 2))
  Case {
    name: "disc",
    outline: shares.map(share => exactly((tau * share).cos(), (tau * share).sin())),
    blade: shares.map(share => exactly(1.8 * share - 0.9, 1.5 * (10.0 * tau * share).cos())),
    piece_count: 21,
  }
}

fn exactly(x: F64, y: F64) -> Point { Point.from_floats(x, y) else panic("it's finite") }

// The blade is short, but crosses itself about `size` times.
fn scribble(size: Int) -> Case {
  var rng = random.new(1)
  blade = List.filled_by(3 * size.isqrt(), _ => Point(rng.below(4000), rng.below(4000)))
  Case { name: "scribble", outline: box(500, 500, 3000), blade }
}

// The blade is short, but saws along one line, and each stroke ends a little short of the last. So
// its strokes pass over its points about `size` times.
fn saw(size: Int) -> Case {
  count = (2 * size).isqrt()
  Case {
    name: "saw",
    outline: box(-5, -5, 10),
    blade: List.filled_by(count, at => Point((2 * count - at) * (at % 2 * 2 - 1), 0)),
    piece_count: 2,
  }
}

fn run(case: Case) {
  started = Clock.monotonic()
  shape = Polygon(copy case.outline, copy case.holes)
  built = Clock.monotonic()
  pieces = knife.cut(shape, case.blade).pieces
  finished = Clock.monotonic()

  var total = Fraction(0)
  for piece in pieces { total = total.add(piece.polygon().area()) }
  if total != shape.area() { panic("the areas don't add up") }
  if case.piece_count is some(count) and count != pieces.size { panic("the piece count is wrong") }

  Console.print(
    "{case.name}: polygon {built - started}, cut {finished - built}, areas {Clock.monotonic() - finished}, {pieces.size} pieces"
  )
}

fn main() -> u8 {
  size = if Env.args() is [argument] { argument.to_int() } else { some(20_000) }
  if size is some(points) and points >= 1000 {
    for case in [comb(points), sieve(points), disc(points), scribble(points), saw(points)] {
      run(case)
    }

    return 0
  }

  Log.line("give a number of points, of at least 1000")
  2
}
