// The edges and slits of a board's pieces. They can't be Edges, since giving Origin a blade's
// number would break its callers' matches.

import ../exact/plane { Point }
import ../exact/shapes { Segment, list_strokes }
import ./polygon { Ring, ring_edges }

// Names an edge of the piece's original shape, or a blade and one of its segments.
pub type BoardOrigin = shape(Ring, Size) | blade(Size, Size)

pub BoardOrigin is Shown {
  fn text(self) -> Text {
    match self {
      :shape(ring, edge) => "edge {edge} of {ring}"
      :blade(blade, segment) => "segment {segment} of blade {blade}"
    }
  }
}

pub data BoardEdge { start: Point, end: Point, origin: BoardOrigin }

internal fn BoardEdge.segment(self) -> Segment { Segment { start: @start, end: @end } }

pub fn name_sides(ring: Ring, points: [Point]) -> List<BoardEdge> {
  sides = ring_edges(ring, points)
  List.filled_by(sides.size, at => BoardEdge {
    start: sides[at].start,
    end: sides[at].end,
    origin: :shape(ring, at),
  })
}

// Returns the segments of the blades from `first` on.
pub fn name_strokes(blades: [List<Point>], first: Size) -> List<BoardEdge> {
  var strokes = List<BoardEdge>()
  for blade in first..blades.size {
    for at, stroke in list_strokes(blades[blade]) {
      strokes.push(BoardEdge { start: stroke.start, end: stroke.end, origin: :blade(blade, at) })
    }
  }

  strokes
}
