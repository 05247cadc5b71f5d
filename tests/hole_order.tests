// The order of a piece's holes, for a single cut and on a board.

import knife { Board, Fraction, Point, Polygon }
import random { Rng }
import ./helpers/board_checks { checked_add }
import ./helpers/cut_checks { checked_cut }
import ./helpers/generators { aimed_stroke, random_path }
import ./helpers/shapes { box, path }

fn square(take holes: List<List<Point>>) -> Polygon { Polygon(box(0, 0, 9, 9), holes) }
fn upright() -> List<Point> { path([(8, -1), (8, 10)]) }

// These two holes touch at (5, 3), and the short stroke ends on the left one.
fn left_hole() -> List<Point> { path([(3, 3), (4, 5), (5, 3)]) }
fn right_hole() -> List<Point> { path([(4, 1), (5, 3), (5, 2)]) }
fn short_stroke() -> List<Point> { path([(4, 4), (4, 3)]) }

// Expects these areas from a single cut and from a board, and these holes in the first piece and in
// its copy on a grid.
fn expect_cut(shape: Polygon, blade: [Point], areas: Str, holes: [List<Point>]) {
  pieces = knife.cut(shape, blade).pieces
  expect "{pieces.map(piece => piece.polygon().area())}" == areas
  expect pieces[0].holes.map(hole => hole.map(edge => edge.start)) == holes
  expect pieces[0].polygon().holes == holes and pieces[0].on_grid(Fraction(1)).holes == holes

  var board = Board([shape])
  board.add(blade)
  expect board.pieces.map(piece => piece.polygon()) == pieces.map(piece => piece.polygon())
  expect board.pieces[0].on_grid(Fraction(1)).holes == holes
}

test "holes that touch have one order, whether the blades are added in turn or at once" {
  blades: List<List<Point>> = each([upright(), short_stroke()], [short_stroke(), upright()])
  var in_turn = Board([square([left_hole(), right_hole()])])
  var at_once = copy in_turn
  for blade in blades { in_turn.add(blade) }
  at_once.add_all(blades)

  for board in [in_turn, at_once] {
    expect "{board.pieces.map(piece => piece.polygon().area())}" == "[139/2, 9]"
    expect board.pieces.all(piece => piece.slits.is_empty())
    expect board.pieces[0].polygon().holes == [left_hole(), right_hole()]
  }
}

test "a blade that ends on one of two holes that touch doesn't swap them" {
  holes: List<List<Point>> = [left_hole(), right_hole()]
  expect_cut(square(holes), path([(8, -1), (8, 10), (4, 10), (4, 3)]), "[139/2, 9]", holes)
}

fn holes_with_a_shared_corner() -> List<List<Point>> {
  [path([(2, 4), (5, 5), (5, 7)]), path([(2, 4), (5, 1), (5, 3)]), path([(2, 1), (3, 1), (2, 2)])]
}

test "of holes that share their leftmost corner, the lower comes first" {
  expect_cut(square(holes_with_a_shared_corner()), upright(), "[131/2, 9]", [
    path([(2, 1), (2, 2), (3, 1)]),
    path([(2, 4), (5, 3), (5, 1)]),
    path([(2, 4), (5, 7), (5, 5)]),
  ])
}

test "holes have the same order when the outline runs clockwise" {
  shape = Polygon(path([(0, 0), (0, 9), (9, 9), (9, 0)]), holes_with_a_shared_corner())
  expect_cut(shape, upright(), "[131/2, 9]", [
    path([(2, 1), (3, 1), (2, 2)]),
    path([(2, 4), (5, 1), (5, 3)]),
    path([(2, 4), (5, 5), (5, 7)]),
  ])
}

test "a hole that touches the outline takes its turn among the others" {
  shape = square([path([(5, 0), (6, 2), (4, 2)]), path([(1, 5), (3, 5), (2, 7)])])
  holes: List<List<Point>> = [path([(1, 5), (2, 7), (3, 5)]), path([(4, 2), (6, 2), (5, 0)])]
  expect_cut(shape, upright(), "[68, 9]", holes)
}

test "a shape that's left whole keeps its holes in their given order" {
  holes: List<List<Point>> = [right_hole(), left_hole()]
  expect_cut(square(holes), short_stroke(), "[157/2]", holes)
}

// Its holes often touch each other and the outline, since each starts on the outline or at a corner
// of an earlier one. None of them reaches the upright.
fn crowded_square(edit rng: Rng) -> Polygon {
  outline = if rng.chance(0.5) { box(0, 0, 9, 9) } else { box(0, 0, 9, 9).reversed() }
  var shape = Polygon(outline)
  for _ in 0..30 {
    corners = path([(0, 0), (0, 4), (4, 0)]) + shape.holes.join([])
    hole = [corners[rng.below(corners.size)]] + random_path(edit rng, 2, 7)
    shape = Polygon(outline, shape.holes + [hole]) catch _ { continue }
  }

  shape
}

fn stroke_at_an_edge(edit rng: Rng, shape: Polygon) -> List<Point> {
  edges = shape.edges()
  edge = edges[rng.below(edges.size)]
  aimed_stroke(edit rng, (edge.start, edge.end), edges.map(one => one.start), 9)
}

test "the rules hold for a cut among holes that touch" (seed: u64) {
  var rng = random.new(seed)
  shape = crowded_square(edit rng)
  _ = checked_cut(shape, upright() + stroke_at_an_edge(edit rng, shape))
}

test "the rules hold after each addition among holes that touch" (seed: u64) {
  var rng = random.new(seed)
  shape = crowded_square(edit rng)
  var blades = List.filled_by(2, _ => stroke_at_an_edge(edit rng, shape)) + [upright()]
  rng.shuffle(edit blades)
  var board = Board([shape])
  for blade in blades { checked_add(edit board, [blade]) }
}
