// Figures and checks that the timing scripts share.

import knife { Board, Point }

pub fn box(left: Int, bottom: Int, right: Int, top: Int) -> List<Point> {
  [Point(left, bottom), Point(right, bottom), Point(right, top), Point(left, top)]
}

pub fn check(is_true: Bool, rule: Str) {
  if is_true { return }
  Log.line("expected: {rule}")
  panic("a check failed")
}

// Returns how long the addition took.
pub fn timed_add(edit board: Board, take blades: List<List<Point>>) -> Duration {
  started = Clock.monotonic()
  board.add_all(blades)
  Clock.monotonic() - started
}
