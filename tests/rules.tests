// Checks the rules in NOTES.md against the model, on many shapes and blades.

import knife { Edge, Piece, Point, Polygon, Stretch }
import random { Rng }
import ./helpers/cut_checks { checked_cut, edges_of, expect_same_area, expect_true_stretches }
import ./helpers/generators { aimed_stroke, distorted, random_blade, random_path, random_shape }
import ./helpers/shapes { notched_square }

test "the rules hold for a random cut, and for a second cut of one of its pieces" (seed: u64) {
  var rng = random.new(seed)
  grid = rng.between(2, 7)
  shape = random_shape(edit rng, grid)
  pieces = checked_cut(shape, random_blade(edit rng, grid)).pieces
  piece = pieces[rng.below(pieces.size)]
  _ = checked_cut(piece.polygon(), random_blade(edit rng, grid))
}

// Each stroke is aimed at an edge that the first cut made.
fn second_blade(edit rng: Rng, piece: Piece, grid: Int) -> List<Point> {
  edges = edges_of(piece)
  made = edges.filter(edge => edge.origin is :blade(_))
  var blade = List<Point>()
  for _ in 0..rng.between(1, 3) {
    edge = made[rng.below(made.size)]
    blade.append(aimed_stroke(edit rng, (edge.start, edge.end), edges.map(one => one.start), grid))
  }

  blade
}

test "the rules hold for a second cut through the corners and along the edges of the first" (
  seed: u64,
) {
  var rng = random.new(seed)
  grid = rng.between(2, 7)
  shape = random_shape(edit rng, grid)
  var pieces = List<Piece>()
  while pieces.size < 2 {
    pieces = knife.cut(shape, random_blade(edit rng, grid)).pieces
  }

  piece = pieces[rng.below(pieces.size)]
  _ = checked_cut(piece.polygon(), second_blade(edit rng, piece, grid))
}

test "the same blade again leaves each of its pieces whole" (seed: u64) {
  var rng = random.new(seed)
  (shape, blade) = (random_shape(edit rng, 6), random_blade(edit rng, 6))
  for piece in knife.cut(shape, blade).pieces {
    expect knife.cut(piece.polygon(), blade).pieces.map(each => each.polygon()) == [piece.polygon()]
  }
}

test "the rules hold for every three-point blade on a small shape whose hole touches its outline" {
  set_time_limit(120s)
  shape = notched_square()
  grid = List.filled_by(16, at => Point(at / 4, at % 4))
  for a in grid {
    for b in grid {
      for c in grid { _ = checked_cut(shape, [a, b, c]) }
    }
  }
}

test "huge and tiny coordinates give the same cut, to scale" (seed: u64) {
  var rng = random.new(seed)
  (shape, blade) = (random_shape(edit rng, 6), random_blade(edit rng, 6))
  plain = knife.cut(shape, blade)
  scaled_shape = Polygon(shape.outline.map(distorted), shape.holes.map(hole => hole.map(distorted)))
  scaled = knife.cut(scaled_shape, blade.map(distorted))

  expect_same_area(scaled_shape, scaled.pieces)
  expect scaled.stretches
    == plain.stretches.map(each => Stretch { ..each, points: each.points.map(distorted) })
  expect scaled.pieces.map(edges_of) == plain.pieces.map(piece => {
    edges_of(piece)
      .map(edge => Edge { ..edge, start: distorted(edge.start), end: distorted(edge.end) })
  })
}

test "a long, tangled polyline has the same stretches stroke by stroke as all at once" (seed: u64) {
  var rng = random.new(seed)
  grid = rng.between(2, 7)
  shape = random_shape(edit rng, grid)

  // It may rest for a long time, even at its start.
  blade = random_path(edit rng, rng.between(30, 80), grid + 1)
    .flat_map(point => List.filled(if rng.chance(0.2) { rng.between(2, 40) } else { 1 }, point))
  stretches = knife.divide(shape, blade)
  expect_true_stretches(shape, blade, stretches)
  expect stretches == knife.cut(shape, blade).stretches
}
