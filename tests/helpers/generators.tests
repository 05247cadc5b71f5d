// Makes the random tests' inputs.

import knife { Fraction, Point, Polygon }
import random { Rng }
import ./shapes { box }

// On a small grid, points and lines often coincide.
pub fn random_path(edit rng: Rng, size: Int, grid: Int) -> List<Point> {
  List.filled_by(size, _ => Point(rng.between(0, grid), rng.between(0, grid)))
}

// Dents a square and punches holes in it, and keeps each change that leaves it valid.
pub fn random_shape(edit rng: Rng, grid: Int) -> Polygon {
  square = box(0, 0, grid, grid)
  var shape = Polygon(if rng.chance(0.5) { square.reversed() } else { square })
  for _ in 0..rng.below(14) {
    var outline = copy shape.outline, holes = copy shape.holes
    if rng.chance(0.3) {
      outline.insert(rng.below(outline.size), random_path(edit rng, 1, grid)[0])
    } else {
      corner = random_path(edit rng, 1, grid - 2)[0]
      holes.push(random_path(edit rng, rng.between(3, 4), 2)
        .map(point => Point { x: point.x.add(corner.x), y: point.y.add(corner.y) }))
    }

    shape = Polygon(outline, holes) catch _ { continue }
  }

  shape
}

// It may reach just outside the grid.
pub fn random_blade(edit rng: Rng, grid: Int) -> List<Point> {
  List.filled_by(rng.below(10), _ => Point(rng.between(-1, grid + 1), rng.between(-1, grid + 1)))
}

// Returns a stroke that runs along a line, or aims at one of its ends, from one of the corners or
// from anywhere. It may fall short, stop there exactly or go past, and it may be drawn backward.
pub fn aimed_stroke(
  edit rng: Rng,
  line: (Point, Point),
  corners: [Point],
  grid: Int,
) -> List<Point> {
  (target, other_end) = if rng.chance(0.5) { (line.0, line.1) } else { (line.1, line.0) }
  source = match rng.below(3) {
    0 => other_end
    1 => corners[rng.below(corners.size)]
    else => random_path(edit rng, 1, grid)[0]
  }

  thirds = [rng.between(-1, 1), rng.between(2, 4)]
  stroke = thirds.map(count => toward(source, target, Fraction(count, 3)))
  if rng.chance(0.5) { stroke.reversed() } else { stroke }
}

// Returns the point that's this share of the way from start to end.
fn toward(start: Point, end: Point, share: Fraction) -> Point {
  Point {
    x: start.x.add(end.x.sub(start.x).mul(share)),
    y: start.y.add(end.y.sub(start.y).mul(share)),
  }
}

// Stretches and shifts the plane by amounts that are far beyond an Int, and the model.
pub fn distorted(point: Point) -> Point {
  huge = Fraction(Int.max_value(), 7).mul(Fraction(Int.max_value() - 2, 11))
  tiny = Fraction(3, Int.max_value()).mul(Fraction(5, Int.max_value() - 24))
  Point { x: point.x.mul(huge).add(tiny), y: point.y.mul(tiny).sub(huge) }
}
