// A cutting board, which holds several shapes and remembers every blade.

import ../../exact/plane { Point }
import ../polygon { Polygon }
import ./board_edges { name_strokes }
import ./board_pieces { BoardPiece }
import ./nearby { StrokeTree }

pub type Board {
  pub readonly shapes: List<Polygon>,
  pub readonly blades: List<List<Point>>,
  pub readonly pieces: List<BoardPiece>,  // What all the blades separate together, shape by shape.
}
  // Each point of a shape is in just one of its pieces, and no other point is in any.
  claim every number, shape in @shapes {
    every point: Point {
      cover_count(@pieces, number, point) == Int(shape.covers(point))
    }
  }
  // Each edge and slit lies on the input that it names, and a slit runs the same way.
  claim have_true_origins(@pieces, @shapes, @blades)

// The shapes may touch or overlap, since each is cut on its own.
pub fn Board.new(take shapes: List<Polygon>) -> Board {
  claim result.shapes == old shapes and result.blades.is_empty()
  claim result.pieces.size == result.shapes.size and every at, piece in result.pieces {
    piece.shape == at and piece.parent == at and piece.is_whole(result.shapes[at])
  }

  pieces = List.filled_by(shapes.size, at => BoardPiece.whole(shapes[at], at))
  prove every at, piece in pieces {
    piece.has_true_origins(shapes[at], [])
      and every point: Point { piece.covers(point) == shapes[at].covers(point) }
  } by {
    piece.starts_true(shapes[at])
  }

  Board { shapes, blades: [], pieces }
}

// Adds a blade, which may be any list of points.
pub fn Board.add(edit self, take blade: List<Point>) {
  claim @shapes == old @shapes and @blades == old @blades + [old blade]
  claim lie_within_parents(@pieces, old @pieces)

  @add_all([blade])
}

// Adds any number of blades as one addition, so each parent is a piece from before all of them.
pub fn Board.add_all(edit self, take blades: List<List<Point>>) {
  claim @shapes == old @shapes and @blades == old @blades + old blades
  claim lie_within_parents(@pieces, old @pieces)

  first = @blades.size
  @blades.append(blades)
  tree = StrokeTree(name_strokes(@blades, first))

  parents = replace(edit @pieces, [])
  for at, parent in take parents {
    invariant have_true_origins(@pieces, @shapes, @blades)
    invariant every number in 0..@shapes.size {
      every point: Point {
        cover_count(@pieces, number, point) == cover_count((old @pieces)[..at], number, point)
      }
    }

    spec shape = @shapes[parent.shape]
    proof parent.stays_true(shape, old @blades, @blades)
    strokes = tree.strokes_in(parent.bounds, parent.outline, parent.holes)
    children = parent.cut(at, strokes, proof_only(shape), proof_only(@blades))
    proof replace_their_parent(children, old @pieces, at)
    @pieces.append(children)
  }

  @pieces.sort_with((a, b) => a.goes_before(b))
}

// How many of a shape's pieces the point is in.
spec fn cover_count(pieces: [BoardPiece], shape: Int, point: Point) -> Int {
  pieces.count(piece => piece.shape == shape and piece.covers(point))
}

spec fn have_true_origins(pieces: [BoardPiece], shapes: [Polygon], blades: [List<Point>]) -> Bool {
  every piece in pieces {
    piece.shape < shapes.size and piece.has_true_origins(shapes[piece.shape], blades)
  }
}

pub spec fn lie_within_parents(pieces: [BoardPiece], before: [BoardPiece]) -> Bool {
  every piece in pieces {
    piece.parent < before.size and lies_within(piece, before[piece.parent])
  }
}

spec fn lies_within(piece: BoardPiece, parent: BoardPiece) -> Bool {
  opaque

  piece.shape == parent.shape and every point: Point {
    if piece.covers(point) { parent.covers(point) }
  }
}

proof fn replace_their_parent(children: [BoardPiece], before: [BoardPiece], at: Size) {
  require at < before.size,
    every child in children { child.parent == at and child.shape == before[at].shape }
  require every point: Point {
    children.count(child => child.covers(point)) == Int(before[at].covers(point))
  }

  claim lie_within_parents(children, before)
  claim every shape: Int {
    every point: Point {
      cover_count(children, shape, point)
        == Int(before[at].shape == shape and before[at].covers(point))
    }
  }
}
