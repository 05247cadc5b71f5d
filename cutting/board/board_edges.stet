// The edges and slits of a board's pieces. They can't be Edges, since giving Origin a blade's
// number would break its callers' matches.

import ../../exact/plane { Point, Rectangle }
import ../../exact/shapes { Segment, list_strokes, strokes_of }
import ../../quick/quick_rectangle { QuickRectangle }
import ../polygon { Polygon, Ring, ring_edges, source_of }
import ../rings { RingEdge, corners, go_around, is_ring }

// Names an edge of the piece's original shape, or a blade and one of its segments.
pub type BoardOrigin = shape(Ring, Size) | blade(Size, Size)

pub BoardOrigin is Shown {
  fn text(self) -> Text {
    match self {
      :shape(ring, edge) => "edge {edge} of {ring}"
      :blade(blade, segment) => "segment {segment} of blade {blade}"
    }
  }
}

pub data BoardEdge { start: Point, end: Point, origin: BoardOrigin }

pub BoardEdge is RingEdge {
  fn segment(self) -> Segment { Segment { start: @start, end: @end } }
  fn has_origin_of(self, other: BoardEdge) -> Bool { @origin == other.origin }
  fn take_in(edit self, take next: BoardEdge) { @end = next.end }

  spec fn names_side(self, ring: Ring, side: Int) -> Bool {
    @origin is :shape(named, at) and named == ring and at == side
  }
}

pub fn name_sides(ring: Ring, points: [Point]) -> List<BoardEdge> {
  claim go_around(result, ring, points) and corners(result) == points
  claim points.is_empty() or is_ring(result)

  sides = ring_edges(ring, points)
  List.filled_by(sides.size, at => BoardEdge {
    start: sides[at].start,
    end: sides[at].end,
    origin: :shape(ring, at),
  })
}

// Returns the segments of the blades from `first` on.
pub fn name_strokes(blades: [List<Point>], first: Size) -> List<BoardEdge> {
  claim every stroke in result { stroke.follows_origin(blades) }

  var strokes = List<BoardEdge>()
  for blade in first..blades.size {
    invariant every earlier in strokes { earlier.follows_origin(blades) }

    for at, stroke in list_strokes(blades[blade]) {
      strokes.push(BoardEdge { start: stroke.start, end: stroke.end, origin: :blade(blade, at) })
    }
  }

  strokes
}

pub fn bounds_of(edges: [BoardEdge]) -> QuickRectangle {
  proved require edges.size > 0

  var exact = Rectangle.at(edges[0].start)
  for edge in edges {
    exact.include(edge.start)
    exact.include(edge.end)
  }

  QuickRectangle.of(exact)
}

// The side of the shape or the segment of a blade that it names, if there is one.
internal spec fn BoardOrigin.source(self, shape: Polygon, blades: [List<Point>]) -> Segment? {
  match self {
    :shape(ring, at) => source_of(:shape(ring, at), shape.outline, shape.holes, [])
    :blade(_, _) => @stroke(blades)
  }
}

internal spec fn BoardOrigin.stroke(self, blades: [List<Point>]) -> Segment? {
  :blade(blade, at) = self else return none
  if blade < blades.size { strokes_of(blades[blade]).get(at) } else { none }
}

pub spec fn BoardEdge.lies_on_origin(self, shape: Polygon, blades: [List<Point>]) -> Bool {
  opaque

  @origin.source(shape, blades) is some(source) and source.has(@start) and source.has(@end)
}

// It's a part of the blade's segment that it names, and runs the same way.
pub spec fn BoardEdge.follows_origin(self, blades: [List<Point>]) -> Bool {
  opaque

  @origin.stroke(blades) is some(source) and source.has_in_order(@start, @end)
}

pub spec fn lie_on_inputs(edges: [BoardEdge], shape: Polygon, blades: [List<Point>]) -> Bool {
  every edge in edges { edge.lies_on_origin(shape, blades) }
}
