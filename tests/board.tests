import knife { Board, BoardEdge, BoardPiece, Fraction, Point, Polygon }
import ./helpers/shapes { box, path }

fn square(take holes: List<List<Point>> = []) -> Polygon { Polygon(box(0, 0, 10, 10), holes) }

fn after(shape: Polygon, blades: [List<(Int, Int)>]) -> Board {
  var board = Board([shape])
  for blade in blades { board.add(path(blade)) }
  board
}

fn areas(board: Board) -> Text { "{board.pieces.map(piece => piece.polygon().area())}" }
fn parents(board: Board) -> List<Size> { board.pieces.map(piece => piece.parent) }
fn slit_counts(board: Board) -> List<Int> { board.pieces.map(piece => piece.slits.size) }
fn described(ring: [BoardEdge]) -> List<Text> { ring.map(edge => "{edge.start} {edge.origin}") }

fn slits(piece: BoardPiece) -> List<Text> {
  piece.slits.map(slit => "{slit.start} {slit.end} {slit.origin}")
}

test "a letter O that's slit on both sides falls in two" {
  var board = after(square([box(3, 3, 7, 7)]), [[(-1, 5), (4, 5)]])
  expect board.pieces.map(piece => piece.polygon()) == board.shapes
  expect slits(board.pieces[0]) == ["(0, 5) (3, 5) segment 0 of blade 0"]

  board.add(path([(11, 5), (6, 5)]))
  expect areas(board) == "[42, 42]" and parents(board) == [0, 0] and slit_counts(board) == [0, 0]
  expect described(board.pieces[0].outline) == [
    "(0, 0) edge 0 of the outline",
    "(10, 0) edge 1 of the outline",
    "(10, 5) segment 0 of blade 1",
    "(7, 5) edge 1 of hole 0",
    "(7, 3) edge 0 of hole 0",
    "(3, 3) edge 3 of hole 0",
    "(3, 5) segment 0 of blade 0",
    "(0, 5) edge 3 of the outline",
  ]
}

test "an overshoot leaves a slit and no corner, whether the blades come together or not" {
  blades: List<List<(Int, Int)>> = [[(4, -1), (4, 11)], [(11, 6), (2, 6)]]
  in_turn = after(square(), blades)
  var at_once = Board([square()])
  at_once.add_all(blades.map(blade => path(blade)))

  expect parents(in_turn) == [0, 1, 1] and parents(at_once) == [0, 0, 0]
  for board in [in_turn, at_once] {
    expect areas(board) == "[40, 36, 24]" and slit_counts(board) == [1, 0, 0]
    expect board.pieces[0].outline.size == 4
    expect slits(board.pieces[0]) == ["(4, 6) (2, 6) segment 0 of blade 1"]
  }
}

test "a line that's gone over again belongs to its earliest blade" {
  var board = after(square(), [[], [(6, 5), (2, 5)], [(-1, 5), (8, 5)]])
  expect board.pieces.map(piece => piece.polygon()) == [square()]
  expect slits(board.pieces[0]) == [
    "(6, 5) (2, 5) segment 0 of blade 1",
    "(0, 5) (2, 5) segment 0 of blade 2",
    "(6, 5) (8, 5) segment 0 of blade 2",
  ]

  board.add(path([(10, 0), (10, 5), (8, 5)]))
  expect areas(board) == "[50, 50]" and slit_counts(board) == [0, 0]
  expect described(board.pieces[0].outline) == [
    "(0, 0) edge 0 of the outline",
    "(10, 0) edge 1 of the outline",
    "(10, 5) segment 1 of blade 3",
    "(8, 5) segment 0 of blade 2",
    "(6, 5) segment 0 of blade 1",
    "(2, 5) segment 0 of blade 2",
    "(0, 5) edge 3 of the outline",
  ]
}

test "each shape of a selection is cut on its own" {
  (through, past) = (path([(7, -1), (7, 11)]), path([(30, -1), (30, 11)]))
  var board =
    Board([Polygon(path([(20, 0), (20, 3), (23, 0)])), square(), Polygon(box(5, 0, 15, 10))])
  expect board.pieces.map(piece => piece.polygon()) == board.shapes and parents(board) == [0, 1, 2]

  board.add(through)
  expect areas(board) == "[9/2, 70, 30, 20, 80]" and parents(board) == [0, 1, 1, 2, 2]
  expect board.pieces.map(piece => piece.shape) == [0, 1, 1, 2, 2]

  board.add(past)
  expect parents(board) == [0, 1, 2, 3, 4] and slit_counts(board) == [0, 0, 0, 0, 0]

  var bare = Board([])
  for blade in [through, past] { bare.add(blade) }
  expect bare.pieces.is_empty()
}

test "four drags make a window" {
  var board = after(square(), [[(2, 3), (8, 3)], [(2, 7), (8, 7)], [(3, 2), (3, 8)]])
  expect board.pieces.map(piece => piece.polygon()) == [square()]
  expect slits(board.pieces[0]) == [
    "(2, 3) (8, 3) segment 0 of blade 0",
    "(2, 7) (8, 7) segment 0 of blade 1",
    "(3, 2) (3, 8) segment 0 of blade 2",
  ]

  board.add(path([(7, 2), (7, 8)]))
  expect areas(board) == "[84, 16]" and slit_counts(board) == [8, 0]
  expect board.pieces[0].holes.size == 1
  expect slits(board.pieces[0]) == [
    "(2, 3) (3, 3) segment 0 of blade 0",
    "(7, 3) (8, 3) segment 0 of blade 0",
    "(2, 7) (3, 7) segment 0 of blade 1",
    "(7, 7) (8, 7) segment 0 of blade 1",
    "(3, 2) (3, 3) segment 0 of blade 2",
    "(3, 7) (3, 8) segment 0 of blade 2",
    "(7, 2) (7, 3) segment 0 of blade 3",
    "(7, 7) (7, 8) segment 0 of blade 3",
  ]
}

test "a loop around a slit takes it along, on each of two shapes that are alike" {
  var board = Board([square(), square()])
  board.add(path([(4, 5), (6, 5)]))
  board.add(path([(2, 2), (8, 2), (8, 8), (2, 8), (2, 2)]))
  expect areas(board) == "[64, 36, 64, 36]" and parents(board) == [0, 0, 1, 1]
  expect board.pieces.map(piece => piece.shape) == [0, 0, 1, 1]
  for at in [0, 2] {
    (outer, inner) = (board.pieces[at], board.pieces[at + 1])
    expect outer.holes.size == 1 and outer.slits.is_empty()
    expect slits(inner) == ["(4, 5) (6, 5) segment 0 of blade 0"]
  }
}

test "touching a hole doesn't break a slit" {
  shape = square([path([(5, 5), (7, 8), (3, 8)])])
  board = after(shape, [[(2, 5), (8, 5), (8, 5), (8, 2)]])
  expect board.pieces.map(piece => piece.polygon()) == [shape]
  expect slits(board.pieces[0])
    == ["(2, 5) (8, 5) segment 0 of blade 0", "(8, 5) (8, 2) segment 2 of blade 0"]
}

test "a blade that just reaches an earlier cut separates, and one just short of it doesn't" {
  var reached = after(square(), [[(-1, 1), (11, 5)]])
  var missed = copy reached

  reached.add([Point(4, -1), Point { x: Fraction(4), y: Fraction(8, 3) }])
  expect areas(reached) == "[8, 70, 22]" and parents(reached) == [0, 1, 0]
  expect slit_counts(reached) == [0, 0, 0]

  missed.add([Point(4, -1), Point { x: Fraction(4), y: Fraction(1333, 500) }])
  expect areas(missed) == "[30, 70]" and slit_counts(missed) == [1, 0]
  expect slits(missed.pieces[0]) == ["(4, 0) (4, 1333/500) segment 0 of blade 1"]
}

test "adding no blades takes no number, and makes each piece its own parent" {
  var board = after(square(), [[(4, -1), (4, 11)]])
  board.add_all([])
  expect board.blades.size == 1 and parents(board) == [0, 1]
}

test "an edge and the slit that continues it become one edge" {
  board = after(square(), [[(0, 5), (8, 5)], [(4, 0), (4, 5)], [(8, 5), (8, 10)]])
  expect described(board.pieces[1].outline) == [
    "(0, 5) segment 0 of blade 0",
    "(8, 5) segment 0 of blade 2",
    "(8, 10) edge 2 of the outline",
    "(0, 10) edge 3 of the outline",
  ]
}

test "a piece comes before one that fills a hole at its leftmost corner, whichever way they run" {
  shape = Polygon(each(box(0, 0, 10, 10), box(0, 0, 10, 10).reversed()))
  expect areas(after(shape, [[(0, 0), (4, 2), (2, 4)], [(2, 4), (0, 0)]])) == "[94, 6]"
}

test "the order of the blades decides their origins, wherever they lie" {
  var board = Board([Polygon(box(0, 0, 8, 8)), Polygon(box(10, 0, 18, 8))])
  board.add_all([path([(14, -1), (14, 9)]), path([(4, 9), (4, 2)]), path([(4, -1), (4, 6)])])
  expect areas(board) == "[32, 32, 32, 32]"
  expect described(board.pieces[0].outline)[1..4] == [
    "(4, 0) segment 0 of blade 2",
    "(4, 2) segment 0 of blade 1",
    "(4, 8) edge 2 of the outline",
  ]
  expect described(board.pieces[2].outline)[1] == "(14, 0) segment 0 of blade 0"
}
