// Figures and checks that the timing scripts share.

import knife { Board, Point, Polygon }
import math { tau }
import random { Rng }

pub fn check(is_true: Bool, rule: Str) {
  if is_true { return }
  Log.line("expected: {rule}")
  panic("a check failed")
}

// Returns how long the addition took.
pub fn timed_add(edit board: Board, take blades: List<List<Point>>) -> Duration {
  started = Clock.monotonic()
  board.add_all(blades)
  Clock.monotonic() - started
}

// Returns how many points the script's optional argument asks for, or none if it has refused that.
pub fn requested_size() -> Int? {
  size = if Env.args() is [argument] { argument.to_int() } else { some(20_000) }
  if size is some(points) and points >= 1000 { return points }

  Log.line("give a number of points, of at least 1000")
  none
}

pub fn exactly(x: F64, y: F64) -> Point { Point.from_floats(x, y) else panic("it's finite") }

pub fn box(left: Int, bottom: Int, right: Int, top: Int) -> List<Point> {
  [Point(left, bottom), Point(right, bottom), Point(right, top), Point(left, top)]
}

// Its center is the origin.
pub fn square(half: Int) -> List<Point> { box(-half, -half, half, half) }

// Each coordinate uses all of a float's digits.
pub fn circle(radius: F64, size: Int) -> List<Point> {
  List.filled_by(size, at => {
    angle = tau * F64(at) / F64(size)
    exactly(radius * angle.cos(), radius * angle.sin())
  })
}

// A square of cells that are 4 wide, each with a hole that's 2 wide in its middle.
pub fn sieve(rows: Int) -> Polygon {
  holes = List.filled_by(rows * rows, at => {
    (x, y) = (at % rows * 4, at / rows * 4)
    box(x + 1, y + 1, x + 3, y + 3)
  })

  Polygon(box(0, 0, 4 * rows, 4 * rows), holes)
}

// It stays within 1 of the origin, and a third of all pairs of its strokes cross.
pub fn scribble(size: Int) -> List<Point> {
  List.filled_by(size, at => exactly(F64(at * at).cos(), F64(at * at).sin()))
}

// It jumps between random whole points, whose coordinates are from 0 up to 4,000.
pub fn random_jumps(edit rng: Rng, size: Int) -> List<Point> {
  List.filled_by(size, _ => Point(rng.below(4000), rng.below(4000)))
}

// It goes back and forth along one level line, and each stroke ends a little short of the last.
pub fn saw(size: Int, reach: Int, y: Int) -> List<Point> {
  List.filled_by(size, at => Point((reach - at) * (at % 2 * 2 - 1), y))
}
