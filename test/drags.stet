// Checks that a drag doesn't pay for the pieces that it only comes near.

import knife { Board, BoardEdge, BoardPiece, Fraction, Point, Polygon }
import math { tau }
import ./figures { box, check, circle, exactly, scribble, square, timed_add }

// The aim is a second. This leaves room for a busy machine, and a build that isn't optimized.
const time_limit = 5s

fn lines_of(piece: BoardPiece) -> List<List<BoardEdge>> {
  [piece.outline, piece.slits] + piece.holes
}

fn line(start: Point, end: Point) -> List<Point> { [start, end] }
fn closed(ring: [Point]) -> List<Point> { ring + ring.first_items(1) }

fn board_of(take shape: List<Point>, take blades: List<List<Point>>) -> Board {
  var board = Board([Polygon(shape)])
  board.add_all(blades)
  board
}

fn check_drag(name: Str, edit board: Board, take drag: List<Point>, piece_count: Int) {
  time = timed_add(edit board, [drag])
  var fresh = Board(copy board.shapes)
  Console.print("{name}: drag {time}, new board {timed_add(edit fresh, copy board.blades)}")

  check(board.pieces.size == piece_count, "the piece count is right")
  check(board.pieces.map(lines_of) == fresh.pieces.map(lines_of), "a new board has these pieces")
  check(time < time_limit, "the drag is quick")
}

fn wave(size: Int) -> List<Point> {
  List.filled_by(size, at => {
    share = F64(at) / F64(size)
    exactly(1000.0 * (0.1 + 0.8 * share), 1000.0 * (0.5 + 0.1 * (tau * share).sin()))
  })
}

fn check_strips() {
  hatching = List.filled_by(1999, at => line(Point(at - 999, 0), Point(at + 1, 1000)))
  var board = board_of(box(0, 0, 1000, 1000), hatching)
  check_drag("strips", edit board, wave(2000), piece_count: 2799)
}

fn check_wedges() {
  var board = board_of(circle(1000.0, 360), circle(1100.0, 3600).map(end => line(Point(0, 0), end)))
  check_drag("wedges", edit board, circle(5.0, 2000), piece_count: 7198)
}

fn check_rings() {
  var board = board_of(square(2000), List.filled_by(1000, at => closed(square(at + 2))))
  rings = board.pieces[..1000].map(lines_of)
  check_drag("rings", edit board, scribble(200), piece_count: 7567)
  check(board.pieces[..1000].map(lines_of) == rings, "the rings keep their edges")
  check(board.pieces[1000..].all(piece => piece.parent == 1000), "the rest come from the center")
}

fn check_frames() {
  var board = Board(List.filled_by(300, at => Polygon(square(2 * at + 3), [square(2 * at + 2)])))
  whole = copy board.pieces
  check_drag("frames", edit board, scribble(200), piece_count: 300)
  check(board.pieces == whole, "each frame is whole, and its own parent")

  tip = Point { x: Fraction(5, 2), y: Fraction(0) }
  check_drag("frames, slit", edit board, scribble(200) + [Point(0, 0), tip], piece_count: 300)
  slit = BoardEdge { start: Point(2, 0), end: tip, origin: :blade(1, 200) }
  check(board.pieces[0].slits == [slit], "the first frame has a slit")
  check(board.pieces[0].polygon() == board.shapes[0], "the first frame is whole")
  check(board.pieces[1..] == whole[1..], "nothing else changes")
}

fn main() {
  check_strips()
  check_wedges()
  check_rings()
  check_frames()
}
