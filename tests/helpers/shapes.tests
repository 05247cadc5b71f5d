// Shorthand for writing shapes in tests.

import knife { Point, Polygon }

pub fn path(pairs: [(Int, Int)]) -> List<Point> { pairs.map(((x, y)) => Point(x, y)) }

// It runs counterclockwise, and its edges are the bottom, the right, the top and the left.
pub fn box(left: Int, bottom: Int, right: Int, top: Int) -> List<Point> {
  path([(left, bottom), (right, bottom), (right, top), (left, top)])
}

pub fn frame() -> Polygon { Polygon(box(0, 0, 9, 9), [box(3, 3, 6, 6)]) }

// Its hole touches its outline, and it's small enough to try every short blade on.
pub fn notched_square() -> Polygon {
  Polygon(path([(0, 0), (3, 0), (2, 2), (3, 3), (0, 3)]), [path([(0, 1), (1, 1), (1, 2)])])
}
