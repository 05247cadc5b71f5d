// Checks the rules for a piece on a grid against the model.

import knife { Board, Fraction, Piece, Point, Polygon }
import random { Rng }
import ./helpers/board_checks { checked_add }
import ./helpers/cut_checks { checked_cut }
import ./helpers/generators { random_blade, random_shape }
import ./helpers/model { Ratio, Spot }
import ./helpers/polygon_checks { is_true_of, is_valid }

fn rings_of(shape: Polygon) -> List<List<Point>> { [shape.outline] + shape.holes }

// Returns the copy, or none if it's rightly refused.
fn checked_on_grid(piece: Piece, step: Fraction) -> Polygon? {
  rings = rings_of(piece.polygon())
    .map(ring => ring.map(corner => Spot.of(corner).on_grid(Ratio.of(step)).point()))
  rounded = piece.on_grid(step) catch refusal {
    expect not is_valid(rings)
    expect refusal is :invalid_polygon(problem) and is_true_of(problem, rings)
    return none
  }

  expect is_valid(rings) and rings_of(rounded) == rings
  expect rounded == Polygon(rings[0], copy rings[1..])
  rounded
}

// It's moved so that some of its corners are below zero.
fn random_shape_around_zero(edit rng: Rng, grid: Int) -> Polygon {
  shift = Fraction(rng.below(grid), 2)
  rings = rings_of(random_shape(edit rng, grid))
    .map(ring => ring.map(corner => Point { x: corner.x.sub(shift), y: corner.y.sub(shift) }))
  Polygon(rings[0], copy rings[1..])
}

fn random_step(edit rng: Rng) -> Fraction { Fraction(rng.between(1, 4), rng.between(1, 4)) }

test "a random piece is rounded as the model says, unless that leaves it invalid" (seed: u64) {
  var rng = random.new(seed)
  grid = rng.between(2, 7)
  (shape, blade) = (random_shape_around_zero(edit rng, grid), random_blade(edit rng, grid))
  var board = Board([shape])
  board.add(blade)
  for at, piece in knife.cut(shape, blade).pieces {
    step = random_step(edit rng)
    if checked_on_grid(piece, step) is some(rounded) {
      expect board.pieces[at].on_grid(step) == rounded
      expect Board([rounded]).pieces[0].on_grid(step) == rounded
    } else {
      expect board.pieces[at].on_grid(step) fails :invalid_polygon(_)
    }
  }
}

test "the rules hold for a cut of a random copy, and for a board of it" (seed: u64) {
  var rng = random.new(seed)
  grid = rng.between(2, 7)
  loop {
    shape = random_shape_around_zero(edit rng, grid)
    pieces = knife.cut(shape, random_blade(edit rng, grid)).pieces
    rounded = checked_on_grid(pieces[rng.below(pieces.size)], random_step(edit rng)) else continue

    blade = random_blade(edit rng, grid)
    _ = checked_cut(rounded, blade)
    var board = Board([rounded])
    checked_add(edit board, [blade])
    break
  }
}
