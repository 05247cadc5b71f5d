// Times large cuts, and checks their piece counts and areas. An optional argument says about how
// many points each one has.

import knife { Fraction, Point, Polygon }
import math { tau }
import random
import ./figures { box, check, circle, exactly, random_jumps, requested_size, saw, sieve, square }

data Case {
  name: Text,
  outline: List<Point>,
  holes: List<List<Point>> = [],
  blade: List<Point>,
  piece_count: Int? = none,
}

// Every edge is on the sweep line at once.
fn across_a_comb(size: Int) -> Case {
  teeth = size / 2
  var outline = List.filled_by(2 * teeth + 1, y => Point(1 + y % 2 * 1000, y))
  outline.extend([Point(0, 2 * teeth), Point(0, 0)])
  Case {
    name: "comb",
    outline,
    blade: [Point(400, -1), Point(600, size + 1)],
    piece_count: teeth + 1,
  }
}

// The blade winds through every hole.
fn through_a_sieve(size: Int) -> Case {
  rows = (size / 4).isqrt()
  shape = sieve(rows)
  Case {
    name: "sieve",
    outline: shape.outline,
    holes: shape.holes,
    blade: List.filled_by(2 * rows, at => Point((at + 1) / 2 % 2 * 4 * rows, at / 2 * 4 + 2)),
    piece_count: rows + 1,
  }
}

// Each coordinate uses all of a float's digits.
fn over_a_disc(size: Int) -> Case {
  shares = List.filled_by(size / 2, at => F64(at) / F64(size / 2))
  Case {
    name: "disc",
    outline: circle(1.0, size / 2),
    blade: shares.map(share => exactly(1.8 * share - 0.9, 1.5 * (10.0 * tau * share).cos())),
    piece_count: 21,
  }
}

// The blade is short, but crosses itself about `size` times.
fn jumping(size: Int) -> Case {
  var rng = random.new(1)
  blade = random_jumps(edit rng, 3 * size.isqrt())
  Case { name: "jumps", outline: box(500, 500, 3500, 3500), blade }
}

// The blade is short, but its strokes pass over its points about `size` times.
fn sawing(size: Int) -> Case {
  count = (2 * size).isqrt()
  Case { name: "saw", outline: square(5), blade: saw(count, 2 * count, 0), piece_count: 2 }
}

fn run(case: Case) {
  started = Clock.monotonic()
  shape = Polygon(copy case.outline, copy case.holes)
  built = Clock.monotonic()
  pieces = knife.cut(shape, case.blade).pieces
  finished = Clock.monotonic()

  var total = Fraction(0)
  for piece in pieces { total = total.add(piece.polygon().area()) }
  check(total == shape.area(), "the areas add up")
  if case.piece_count is some(count) { check(pieces.size == count, "the piece count is right") }

  Console.print(
    "{case.name}: polygon {built - started}, cut {finished - built}, areas {Clock.monotonic() - finished}, {pieces.size} pieces"
  )
}

fn main() -> u8 {
  size = requested_size() else return 2
  run(across_a_comb(size))
  run(through_a_sieve(size))
  run(over_a_disc(size))
  run(jumping(size))
  run(sawing(size))
  0
}
