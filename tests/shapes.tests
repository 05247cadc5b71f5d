// Shorthand for writing shapes in tests.

import knife { Point, Polygon }
import random { Rng }

pub fn path(pairs: [(Int, Int)]) -> List<Point> { pairs.map(((x, y)) => Point(x, y)) }

// It runs counterclockwise, and its edges are the bottom, the right, the top and the left.
pub fn box(left: Int, bottom: Int, right: Int, top: Int) -> List<Point> {
  path([(left, bottom), (right, bottom), (right, top), (left, top)])
}

pub fn frame() -> Polygon { Polygon(box(0, 0, 9, 9), [box(3, 3, 6, 6)]) }

// On a small grid, points and lines often coincide.
pub fn random_path(edit rng: Rng, size: Int, grid: Int) -> List<Point> {
  List.filled_by(size, _ => Point(rng.between(0, grid), rng.between(0, grid)))
}
