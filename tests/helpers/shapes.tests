// Shorthand for writing shapes in tests.

import knife { Point, Polygon }

pub fn path(pairs: [(Int, Int)]) -> List<Point> { pairs.map(((x, y)) => Point(x, y)) }

// It runs counterclockwise, and its edges are the bottom, the right, the top and the left.
pub fn box(left: Int, bottom: Int, right: Int, top: Int) -> List<Point> {
  path([(left, bottom), (right, bottom), (right, top), (left, top)])
}

pub fn frame() -> Polygon { Polygon(box(0, 0, 9, 9), [box(3, 3, 6, 6)]) }
