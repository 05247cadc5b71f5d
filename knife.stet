// Cuts a polygon along a drawn line, exactly. To cut several, or to cut again and again, use a
// Board.

pub module

// A panic or a hang would cost an editor its user's drawing.
must not panic
must terminate

import ./cutting/board/board
import ./cutting/board/board_edges
import ./cutting/board/board_pieces
import ./cutting/dividing/dividing { find_stretches, read_stretches }
import ./cutting/dividing/stretches { are_in_place, joins_into }
import ./cutting/grid
import ./cutting/pieces { Dissection, dissect }
import ./cutting/polygon
import ./exact/fraction
import ./exact/plane
import ./exact/shapes { list_strokes }

pub type Fraction = fraction.Fraction
pub type Point = plane.Point
pub type Polygon = polygon.Polygon
pub type InvalidPolygon = polygon.InvalidPolygon
pub type Edge = polygon.Edge
pub type Origin = polygon.Origin
pub type Ring = polygon.Ring
pub type Place = polygon.Place
pub type Piece = pieces.Piece
pub type Stretch = stretches.Stretch
pub type Board = board.Board
pub type BoardPiece = board_pieces.BoardPiece
pub type BoardEdge = board_edges.BoardEdge
pub type BoardOrigin = board_edges.BoardOrigin
pub type GridRefusal = grid.GridRefusal

pub data Cut { pieces: List<Piece>, stretches: List<Stretch> }

// Cuts a polygon along a blade, which may be any list of points. If the blade separates nothing,
// there's one piece, which is the polygon just as it was given.
pub fn cut(shape: Polygon, blade: [Point]) -> Cut {
  // Each point of the polygon is in just one piece, and no other point is in any.
  claim every point: Point {
    result.pieces.count(piece => piece.covers(point)) == Int(shape.covers(point))
  }

  claim every piece in result.pieces { piece.has_true_origins(shape, blade) }
  claim if result.pieces is [piece] { piece.is_whole(shape) and piece.polygon() == shape }
  claim joins_into(result.stretches, blade) and are_in_place(result.stretches, shape, blade)

  Dissection { overlay, pieces: found, .. } = dissect(shape, list_strokes(blade))
  Cut { pieces: found, stretches: read_stretches(overlay, shape, blade) }
}

// Divides a polyline into its stretches inside the polygon, outside it and on its border, in order.
pub fn divide(shape: Polygon, blade: [Point]) -> List<Stretch> {
  claim joins_into(result, blade) and are_in_place(result, shape, blade)

  find_stretches(shape, blade)
}
