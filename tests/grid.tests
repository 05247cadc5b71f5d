import big { Integer }
import knife { Board, Fraction, Piece, Point, Polygon }
import ./helpers/shapes { box, path }

fn halves_of_a_square() -> List<Piece> {
  knife.cut(Polygon(box(0, 0, 9, 9)), path([(-1, 1), (11, 5)])).pieces
}

fn uncut(take outline: List<Point>, take holes: List<List<Point>> = []) -> Piece {
  knife.cut(Polygon(outline, holes), []).pieces[0]
}

fn areas(pieces: [Piece]) -> Text { "{pieces.map(piece => piece.polygon().area())}" }

fn refusal(piece: Piece, step: Fraction) -> Text {
  _ = piece.on_grid(step) catch problem { return "{problem}" }
  "accepted"
}

test "a copy in whole units can be cut again, and its piece stays exact" {
  pieces = halves_of_a_square()
  (lower, upper) = (pieces[0].on_grid(Fraction(1)), pieces[1].on_grid(Fraction(1)))
  expect lower == Polygon(path([(0, 0), (9, 0), (9, 4), (0, 1)]))
  expect upper == Polygon(path([(0, 1), (9, 4), (9, 9), (0, 9)]))
  expect lower.area() == Fraction(45, 2) and upper.area() == Fraction(117, 2)
  expect areas(pieces) == "[51/2, 111/2]"
  expect areas(knife.cut(lower, path([(3, -1), (3, 9)])).pieces) == "[9/2, 18]"
}

test "a step may be a fraction" {
  rounded = halves_of_a_square()[0].on_grid(Fraction(1, 2))
  expect "{rounded.outline}" == "[(0, 0), (9, 0), (9, 9/2), (0, 3/2)]"
}

test "corners that land on one grid point both stay" {
  rounded = halves_of_a_square()[0].on_grid(Fraction(4))
  expect rounded.outline == path([(0, 0), (8, 0), (8, 4), (0, 0)])
  expect rounded.area() == Fraction(16)
}

test "a step of zero or less is refused" {
  step = each(Fraction(0), Fraction(-1), Fraction(1, -3))
  piece = halves_of_a_square()[0]
  expect refusal(piece, step) == "a grid's step has to be greater than zero, and {step} isn't"
  expect Board([piece.polygon()]).pieces[0].on_grid(step) fails :step_not_positive(_)
}

test "halfway goes to the greater multiple, also below zero" {
  corners = [(-5, -5), (-5, 5), (5, 5), (5, -5)].map(((x, y)) => Point {
    x: Fraction(x, 2),
    y: Fraction(y, 2),
  })

  rounded = Board([Polygon(corners)]).pieces[0].on_grid(Fraction(1))
  expect rounded.outline == path([(-2, -2), (-2, 3), (3, 3), (3, -2)])
  expect rounded.area() == Fraction(25) and rounded.is_clockwise
}

test "a board's piece keeps its hole and leaves out its slit, and the board stays exact" {
  var board = Board([Polygon(box(0, 0, 10, 10), [box(3, 3, 7, 7)])])
  board.add([-1, 11].map(y => Point { x: Fraction(42, 5), y: Fraction(y) }))
  board.add(path([(-1, 5), (4, 5)]))
  expect board.pieces.map(piece => piece.on_grid(Fraction(1))) == [
    Polygon(box(0, 0, 8, 10), [path([(3, 3), (3, 7), (7, 7), (7, 3)])]),
    Polygon(box(8, 0, 10, 10)),
  ]

  board.add(path([(11, 5), (6, 5)]))
  expect "{board.pieces.map(piece => piece.polygon().area())}" == "[34, 34, 8, 8]"
  expect board.pieces.map(piece => piece.parent) == [0, 0, 1, 1]
}

test "large and fine numbers are rounded exactly" {
  (one, power) = (Integer.from_int(1), Integer.from_int(10).pow(30))
  large = Fraction.from_big(power, one) else panic("one isn't 0")
  fine = Fraction.from_big(one, power) else panic("a power isn't 0")
  (zero, halfway) = (Fraction(0), large.add(Fraction(1, 2)))
  piece =
    uncut([Point(0, 0), Point { x: halfway, y: zero }, Point { x: zero, y: halfway.sub(fine) }])
  expect piece.on_grid(Fraction(1)).outline
    == [Point(0, 0), Point { x: large.add(Fraction(1)), y: zero }, Point { x: zero, y: large }]
}

test "a piece that collapses is refused, and a finer step gives it" {
  sliver = uncut(box(0, 0, 40, 1))
  expect refusal(sliver, Fraction(10))
    == "the piece isn't a valid polygon on this grid: the outline has fewer than three corners"
  expect sliver.on_grid(Fraction(2)) == Polygon(box(0, 0, 40, 2))
}

test "a finer step doesn't always help a piece whose hole touches the cut" {
  shape = Polygon(box(0, 0, 9, 9), [path([(2, 2), (2, 1), (3, 1)])])
  piece = knife.cut(shape, path([(-1, 1), (11, 5)])).pieces[0]
  expect refusal(piece, Fraction(1))
    == "the piece isn't a valid polygon on this grid: the polygon's edges cross at (2, 5/3)"
  expect refusal(piece, Fraction(1, 10))
    == "the piece isn't a valid polygon on this grid: the polygon's edges cross at (2, 59/30)"

  rounded = piece.on_grid(Fraction(1, 2))
  expect "{rounded.outline}" == "[(0, 0), (9, 0), (9, 9/2), (0, 3/2)]"
  expect rounded.holes == [path([(2, 1), (2, 2), (3, 1)])] and rounded.area() == Fraction(53, 2)
}

test "a hole that closes up, lands on the outline or leaves it is refused" {
  step = Fraction(10)
  expect uncut(box(0, 0, 40, 40), [box(19, 19, 21, 21)]).on_grid(step) fails :invalid_polygon(
    :too_few_corners(:hole(0))
  )
  expect uncut(box(0, 0, 40, 40), [box(1, 10, 20, 20)]).on_grid(step) fails :invalid_polygon(
    :edges_overlap(_, _)
  )
  expect uncut(path([(0, 0), (100, 0), (100, 34), (0, 14)]), [path([(40, 10), (60, 10), (60, 25)])])
    .on_grid(step) fails :invalid_polygon(:edges_cross(_))
}

test "a thin piece that's turned over says so, and is cut the way that it runs now" {
  turned = uncut(path([(0, 0), (60, 25), (100, 44)]))
  rounded = turned.on_grid(Fraction(10))
  expect rounded.outline == path([(0, 0), (60, 30), (100, 40)])
  expect rounded.is_clockwise and not turned.polygon().is_clockwise

  parts = knife.cut(rounded, path([(60, 0), (60, 40)])).pieces
  expect areas(parts) == "[180, 120]"
  for part in parts { expect Polygon(part.polygon().outline).is_clockwise }
}
