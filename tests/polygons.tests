import knife { Fraction, Point, Polygon }
import random { Rng }
import ./helpers/generators { random_path }
import ./helpers/polygon_checks { is_true_of, is_valid }
import ./helpers/shapes { box, path }

fn refusal(outline: List<Point>, holes: List<List<Point>> = []) -> Text {
  _ = Polygon(copy outline, copy holes) catch problem { return "{problem}" }
  "accepted"
}

test "rings may run either way" {
  is_clockwise = each(false, true)
  outline = if is_clockwise { box(0, 0, 9, 9).reversed() } else { box(0, 0, 9, 9) }
  hole = path([(1, 1), (4, 1), (1, 4)])
  polygon = Polygon(outline, [if each(false, true) { hole.reversed() } else { hole }])
  expect polygon.area() == Fraction(153, 2)
  expect polygon.is_clockwise == is_clockwise
}

test "repeated points are kept, so that edges keep the caller's numbers" {
  polygon = Polygon(path([(0, 0), (0, 0), (4, 0), (0, 4), (0, 0)]))
  expect polygon.area() == Fraction(8)
  expect polygon.edges()[2].start == Point(4, 0)
    and polygon.edges()[2].origin == :shape(:outline, 2)
}

test "rings may touch at points" {
  expect refusal(box(0, 0, 9, 9), [path([(0, 0), (4, 1), (1, 4)])]) == "accepted"
  expect refusal(box(0, 0, 9, 9), [path([(9, 4), (7, 3), (7, 5)])]) == "accepted"
  expect refusal(box(0, 0, 9, 9), [box(1, 1, 3, 3), box(3, 3, 5, 5)]) == "accepted"

  with_pocket = path([(0, 0), (4, 0), (3, 2), (5, 2), (4, 0), (8, 0), (8, 8), (0, 8)])
  expect Polygon(with_pocket).area() == Fraction(62)
}

test "a ring needs three corners" {
  expect refusal([]) == "the outline has fewer than three corners"
  expect Polygon(path([(1, 1), (1, 1), (1, 1)])) fails :too_few_corners(:outline)
  expect Polygon(box(0, 0, 9, 9), [path([(1, 1), (2, 2), (1, 1)])]) fails :too_few_corners(:hole(0))
}

test "edges may not overlap" {
  expect Polygon(path([(0, 0), (1, 1), (2, 2)])) fails :edges_overlap(_, _)
  expect refusal(box(0, 0, 9, 9), [box(2, 5, 4, 9)])
    == "edge 2 of the outline runs along edge 2 of hole 0"
}

test "edges may not cross, even at a corner" {
  expect refusal(path([(0, 0), (1, 1), (1, 0), (0, 1)]))
    == "the polygon's edges cross at (1/2, 1/2)"
  expect refusal(path([(0, 0), (1, 1), (2, 2), (2, 0), (1, 1), (0, 2)]))
    == "the polygon's edges cross at (1, 1)"
  expect refusal(box(0, 0, 9, 9), [box(7, 2, 11, 4)]) == "the polygon's edges cross at (9, 2)"
}

test "the crossing is named, even if the loop that it makes begins further left" {
  expect refusal(path([(0, 0), (8, 0), (6, 10), (8, 8), (0, 8)]))
    == "the polygon's edges cross at (32/5, 8)"
}

test "a touch isn't named as a crossing, wherever the ring starts and whichever points it repeats" {
  // The loop beyond the crossing at (6, 4) comes back to touch the rest at (2, 4).
  ring = path([(0, 0), (6, 0), (6, 4), (6, 7), (2, 4), (5, 5), (6, 4), (5, 2), (2, 4), (0, 4)])
  expect refusal(ring) == "the rings touch in a way that splits the polygon into separate parts"

  twisted = ring[..3] + ring[3..6].reversed() + ring[6..]
  points = twisted.flat_map(point => List.filled(2, point))
  start = each(0..points.size)
  expect refusal(points[start..] + points[..start]) == "the polygon's edges cross at (6, 4)"
}

test "a hole isn't blamed for an outline that goes around it twice, or backward" {
  coil = path([(0, 0), (9, 0), (9, 6), (2, 6), (2, 2), (7, 2), (7, 9), (0, 9)])
  expect refusal(coil, [box(3, 3, 4, 4)]) == "the polygon's edges cross at (7, 6)"

  twisted = path([(0, 0), (80, 0), (20, 140), (80, 80), (0, 80)])
  expect refusal(twisted, [box(40, 100, 42, 102)]) == "the polygon's edges cross at (320/7, 80)"
}

test "three edges may meet in their middles, if each area between them is plainly in or out" {
  clover = path([(2, 4), (6, 4), (6, 6), (2, 2), (4, 2), (4, 6)])
  expect Polygon(box(0, 0, 9, 9), [clover]).area() == Fraction(75)
}

test "a hole has to be in the polygon" {
  expect refusal(box(0, 0, 9, 9), [box(11, 1, 12, 2)])
    == "hole 0 reaches outside the outline, or into another hole"
  expect Polygon(box(1, 1, 2, 2), [box(0, 0, 9, 9)]) fails :misplaced_hole(0)
  expect Polygon(box(0, 0, 9, 9), [box(1, 1, 8, 8), box(3, 3, 4, 4)]) fails :misplaced_hole(1)
}

test "holes may not split the polygon" {
  expect Polygon(box(0, 0, 8, 8), [path([(0, 4), (4, 3), (8, 4), (4, 5)])]) fails :disconnected
}

test "a hole that crosses itself just where it leaves its place hasn't split anything" {
  expect refusal(box(0, 0, 6, 6), [path([(4, 1), (4, -1), (6, -1), (2, 1)])])
    == "the polygon's edges cross at (4, 0)"
  expect refusal(box(0, 0, 12, 12), [box(1, 1, 11, 6), path([(6, 7), (6, 5), (8, 5), (4, 7)])])
    == "the polygon's edges cross at (6, 6)"
  expect Polygon(box(0, 0, 6, 6), [path([(0, 3), (3, 2), (6, 3), (3, 4)])]) fails :disconnected
}

test "an outline that crosses itself on a hole's corner is refused for that crossing" {
  outline = path([(0, 0), (12, 0), (12, 12), (8, 12), (4, 8), (6, 6), (8, 8), (4, 12), (0, 12)])
  expect refusal(outline, [path([(6, 10), (2, 8), (6, 4), (10, 8)])])
    == "the polygon's edges cross at (6, 10)"
}

test "a clover isn't blamed when another hole splits the polygon" {
  clover = path([(2, 4), (6, 4), (6, 6), (2, 2), (4, 2), (4, 6)])
  expect Polygon(box(0, 0, 9, 9), [clover, path([(0, 7), (9, 7), (4, 8)])]) fails :disconnected
}

test "a scribble with millions of crossings is refused at once" {
  var rng = random.new(1)
  scribble = List.filled_by(5_000, _ => Point(rng.below(1_000_000), rng.below(1_000_000)))
  expect Polygon(scribble) fails :edges_cross(_)
}

test "a point is inside, outside or on the border" {
  polygon = Polygon(box(0, 0, 6, 6), [box(2, 2, 4, 4)])
  for x in -1..=7 {
    for y in -1..=7 {
      expected = match max((x - 3).abs(), (y - 3).abs()) {
        1 | 3 => knife.Place.border
        2 => :inside
        else => :outside
      }

      expect polygon.locate(Point(x, y)) == expected
    }
  }
}

// Returns an outline and its holes, which are seldom valid.
fn random_rings(edit rng: Rng) -> List<List<Point>> {
  grid = rng.between(2, 6)
  outline = if rng.chance(0.3) {
    box(0, 0, grid, grid)
  } else {
    random_path(edit rng, rng.between(3, 8), grid)
  }

  [outline] + List.filled_by(rng.below(3), _ => random_path(edit rng, rng.between(3, 4), grid))
}

test "random rings are accepted exactly when the model says that they're valid" (seed: u64) {
  var rng = random.new(seed)
  for _ in 0..10 {
    rings = random_rings(edit rng)
    expect (refusal(rings[0], copy rings[1..]) == "accepted") == is_valid(rings)
  }
}

test "whatever a refusal says about random rings is true" (seed: u64) {
  var rng = random.new(seed)
  for _ in 0..30 {
    rings = random_rings(edit rng)
    _ = Polygon(rings[0], copy rings[1..]) catch problem { expect is_true_of(problem, rings) }
  }
}

// Each stroke from a point to its mirror image passes through the center.
fn random_knot(edit rng: Rng, center: Point) -> List<Point> {
  List
    .filled_by(rng.between(2, 3), _ => (rng.between(-2, 2), rng.between(-2, 2)))
    .flat_map(((x, y)) => path([(x, y), (-x, -y)]))
    .map(step => Point { x: center.x.add(step.x), y: center.y.add(step.y) })
}

test "whatever a refusal says is true, where holes cross themselves on other rings" (seed: u64) {
  var rng = random.new(seed)
  for _ in 0..10 {
    var rings: List<List<Point>> = [box(0, 0, 12, 12)]
    if rng.chance(0.5) { rings.push(box(3, 3, 9, 9)) }
    for _ in 0..rng.between(1, 2) {
      rings.insert(
        rng.between(1, rings.size),
        random_knot(edit rng, Point(3 * rng.below(5), 3 * rng.below(5))),
      )
    }

    _ = Polygon(rings[0], copy rings[1..]) catch problem {
      expect is_true_of(problem, rings) and not is_valid(rings)
      continue
    }

    expect is_valid(rings)
  }
}
