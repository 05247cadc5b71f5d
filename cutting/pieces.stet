// Turns the faces that are inside the polygon into pieces.

import ./faces { Faces }
import ./loops { Loop, find_loops }
import ./overlay { Overlay }
import ./polygon { Edge, Polygon, ring_edges }

// A connected part of a polygon. In each ring, an edge ends where the next one starts.
pub type Piece {
  pub readonly outline: List<Edge>,
  pub readonly holes: List<List<Edge>>,
  is_clockwise: Bool,
}

pub Piece is Equal

// Returns the piece as a polygon, to measure or to cut again. Its rings and edges are numbered as
// the piece's are, so the origins from a second cut can be looked up here.
pub fn Piece.polygon(self) -> Polygon {
  Polygon.unchecked(
    @outline.map(edge => edge.start),
    @holes.map(hole => hole.map(edge => edge.start)),
    @is_clockwise,
  )
}

pub fn find_pieces(overlay: Overlay, shape: Polygon) -> List<Piece> {
  var loops = find_loops(Faces.of(overlay.arrangement), overlay.arrangement)
  loops.retain(border => overlay.has_inside_on_left(border.darts[0]))
  loops.sort_by(border => (border.face, border.is_hole))
  faces = loops.chunks_by(border => border.face)
  if faces.size == 1 { return [whole(shape)] }

  faces.map(borders => Piece {
    outline: trace_edges(overlay, borders[0], shape.is_clockwise),
    holes: borders[1..].map(border => trace_edges(overlay, border, shape.is_clockwise)),
    is_clockwise: shape.is_clockwise,
  })
}

fn whole(shape: Polygon) -> Piece {
  Piece {
    outline: ring_edges(:outline, shape.outline),
    holes: List.filled_by(shape.holes.size, hole => ring_edges(:hole(hole), shape.holes[hole])),
    is_clockwise: shape.is_clockwise,
  }
}

// Neighboring darts with one origin become one edge, so a slit or a touch leaves no corner behind.
// The first and last needn't be compared, since a loop always turns at its leftmost vertex.
fn trace_edges(overlay: Overlay, border: Loop, is_reversed: Bool) -> List<Edge> {
  var edges = List<Edge>()
  for at in 0..border.darts.size {
    dart = if is_reversed {
      border.darts[border.darts.size - 1 - at].reversed()
    } else {
      border.darts[at]
    }

    (end, origin) = (overlay.start_of(dart.reversed()), overlay.origin_of(dart))
    if edit edges.last() is some(last) and last.origin == origin {
      last.end = end
    } else {
      edges.push(Edge { start: overlay.start_of(dart), end, origin })
    }
  }

  edges
}
