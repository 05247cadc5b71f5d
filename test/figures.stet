// Figures and checks that the timing scripts share.

import knife { Board, Point }
import math { tau }

pub fn box(left: Int, bottom: Int, right: Int, top: Int) -> List<Point> {
  [Point(left, bottom), Point(right, bottom), Point(right, top), Point(left, top)]
}

pub fn check(is_true: Bool, rule: Str) {
  if is_true { return }
  Log.line("expected: {rule}")
  panic("a check failed")
}

// Returns how long the addition took.
pub fn timed_add(edit board: Board, take blades: List<List<Point>>) -> Duration {
  started = Clock.monotonic()
  board.add_all(blades)
  Clock.monotonic() - started
}

pub fn square(half: Int) -> List<Point> { box(-half, -half, half, half) }

pub fn exactly(x: F64, y: F64) -> Point { Point.from_floats(x, y) else panic("it's finite") }

pub fn circle(radius: F64, size: Int) -> List<Point> {
  List.filled_by(size, at => {
    angle = tau * F64(at) / F64(size)
    exactly(radius * angle.cos(), radius * angle.sin())
  })
}

// It stays within 1 of the origin, and a third of all pairs of its strokes cross.
pub fn scribble(size: Int) -> List<Point> {
  List.filled_by(size, at => exactly(F64(at * at).cos(), F64(at * at).sin()))
}
