// A board's pieces. Each one's edges and slits hold all that earlier blades left in it, so it can
// be cut again without looking at those blades, or at its neighbors.

import ../exact/plane { Line, Point, is_before }
import ./board_edges { BoardEdge, BoardOrigin, name_sides }
import ./faces { Faces }
import ./nearby { Bounds }
import ./overlay { Overlay }
import ./pieces { Piece, find_pieces }
import ./polygon { Edge, Polygon }
import ./slits { find_slits }

pub type BoardPiece {
  pub readonly shape: Size,
  pub readonly parent: Size,  // A position in the board's list before the latest addition.
  pub readonly outline: List<BoardEdge>,
  pub readonly holes: List<List<BoardEdge>>,
  pub readonly slits: List<BoardEdge>,
  is_clockwise: Bool,
  internal readonly bounds: Bounds,
}

pub BoardPiece is Equal

// Returns the piece as a polygon, without its slits.
pub fn BoardPiece.polygon(self) -> Polygon {
  Polygon.unchecked(
    @outline.map(edge => edge.start),
    @holes.map(hole => hole.map(edge => edge.start)),
    @is_clockwise,
  )
}

internal fn BoardPiece.whole(shape: Polygon, number: Size) -> BoardPiece {
  outline = name_sides(:outline, shape.outline)
  BoardPiece {
    shape: number,
    parent: number,
    bounds: Bounds.around(outline),
    outline,
    holes: List.filled_by(shape.holes.size, hole => name_sides(:hole(hole), shape.holes[hole])),
    slits: [],
    is_clockwise: shape.is_clockwise,
  }
}

// Returns what becomes of the piece at this position when some strokes are added.
internal fn BoardPiece.cut(take self, position: Size, added: [BoardEdge]) -> List<BoardPiece> {
  @parent = position
  if added.is_empty() { return [self] }

  // The slits are older, so they go first, and win where a new stroke runs along one.
  strokes = @slits + added
  (area, segments) = (@polygon(), strokes.map(stroke => stroke.segment()))
  both = Overlay(area, segments)
  regions = Faces.of(both.arrangement)
  (parts, labels) = find_pieces(both, regions, area, proof_only(segments))
  slits_by_face = find_slits(both, regions)

  var children = List<BoardPiece>()
  for at, part in parts {
    children.push(@child(part, slits_by_face[labels[at]], strokes))
  }

  children
}

fn BoardPiece.child(self, part: Piece, slits: [Edge], strokes: [BoardEdge]) -> BoardPiece {
  outline = @trace_ring(part.outline, strokes)
  BoardPiece {
    shape: @shape,
    parent: @parent,
    bounds: Bounds.around(outline),
    outline,
    holes: part.holes.map(hole => @trace_ring(hole, strokes)),
    slits: slits.map(slit => @trace_back(slit, strokes)),
    is_clockwise: @is_clockwise,
  }
}

// One segment may have made both an edge and the slit that continues it. If that slit has become an
// edge too, the two are joined.
fn BoardPiece.trace_ring(self, ring: [Edge], strokes: [BoardEdge]) -> List<BoardEdge> {
  var edges = List<BoardEdge>()
  for edge in ring {
    part = @trace_back(edge, strokes)
    if edit edges.last() is some(last) and last.origin == part.origin {
      last.end = part.end
    } else {
      edges.push(part)
    }
  }

  edges
}

// The edge names one of this piece's edges or one of the strokes, and inherits its origin.
fn BoardPiece.trace_back(self, edge: Edge, strokes: [BoardEdge]) -> BoardEdge {
  origin = match edge.origin {
    :shape(:outline, at) => @outline[at].origin
    :shape(:hole(hole), at) => @holes[hole][at].origin
    :blade(at) => strokes[at].origin
  }

  BoardEdge { start: edge.start, end: edge.end, origin }
}

// Within a shape, this is the order that one cut gives: by leftmost corner, and from bottom to top
// among the pieces that share one.
internal fn BoardPiece.goes_before(self, other: BoardPiece) -> Bool {
  if @shape != other.shape { return @shape < other.shape }

  corner = @outline[0].start
  if corner != other.outline[0].start { return is_before(corner, other.outline[0].start) }
  Line.through(corner, @along_the_bottom()).side(other.along_the_bottom()) > 0
}

// Returns the other end of the lower edge at the leftmost corner. The upper one wouldn't do, since
// a piece may fill a hole that touches that corner.
fn BoardPiece.along_the_bottom(self) -> Point {
  if @is_clockwise { @outline[@outline.size - 1].start } else { @outline[0].end }
}
