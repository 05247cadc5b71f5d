// A board's pieces. Each one's edges and slits hold all that earlier blades left in it, so it can
// be cut again without looking at those blades, or at its neighbors.

part board_proofs

import ../../exact/fraction { Fraction }
import ../../exact/plane { Line, Point, is_before }
import ../../exact/rounding { is_positive }
import ../../exact/shapes { Segment, border_of, encloses, sides_of }
import ../../quick/quick_rectangle { QuickRectangle }
import ../grid { GridRefusal, is_rounded_copy, round_polygon }
import ../overlay { Overlay }
import ../pieces { Dissection, Piece, dissect, lie_on_origins, lies_on_origin }
import ../polygon { Edge, Polygon }
import ../rings { corners, count_below, extend, go_around, is_chain, is_ring, segments_of }
import ./board_edges { BoardEdge, BoardOrigin, bounds_of, lie_on_inputs, name_sides }
import ./slits { find_slits, follows_a_stroke }

pub type BoardPiece {
  pub readonly shape: Size,
  pub readonly parent: Size,  // A position in the board's list before the latest addition.
  pub readonly outline: List<BoardEdge>,
  pub readonly holes: List<List<BoardEdge>>,
  pub readonly slits: List<BoardEdge>,
  is_clockwise: Bool,
  internal readonly bounds: QuickRectangle,
}
  // Its rings are closed, and each slit has some length.
  claim is_ring(@outline) and every hole in @holes { is_ring(hole) }
  claim every slit in @slits { slit.start != slit.end }

pub BoardPiece is Equal

// Returns the piece as a polygon, without its slits.
pub fn BoardPiece.polygon(self) -> Polygon {
  claim @has_corners_of(result) and result.is_clockwise == @is_clockwise
  claim every point: Point { result.covers(point) == @covers(point) }

  Polygon.unchecked(
    @outline.map(edge => edge.start),
    @holes.map(hole => hole.map(edge => edge.start)),
    @is_clockwise,
  )
}

// Returns the piece on a grid, as `Piece.on_grid` does, without its slits.
pub fn BoardPiece.on_grid(self, step: Fraction) -> Polygon fails GridRefusal {
  claim (fails :step_not_positive(_)) == not is_positive(step)
  claim if succeeds { is_rounded_copy(result, @polygon(), step) }

  round_polygon(@polygon(), step)
}

internal fn BoardPiece.whole(shape: Polygon, number: Size) -> BoardPiece {
  claim result.shape == number and result.parent == number and result.is_whole(shape)
  claim result.has_corners_of(shape)

  outline = name_sides(:outline, shape.outline)
  BoardPiece {
    shape: number,
    parent: number,
    bounds: bounds_of(outline),
    outline,
    holes: List.filled_by(shape.holes.size, hole => name_sides(:hole(hole), shape.holes[hole])),
    slits: [],
    is_clockwise: shape.is_clockwise,
  }
}

// Returns what becomes of the piece at this position when some strokes are added.
internal fn BoardPiece.cut(
  take self,
  position: Size,
  added: [BoardEdge],
  original: ProofOnly<Polygon>,
  blades: ProofOnly<List<List<Point>>>,
) -> List<BoardPiece> {
  proved require @has_true_origins(original, blades)
  proved require every stroke in added { stroke.follows_origin(blades) }
  claim every child in result {
    child.shape == old @shape
      and child.parent == position
      and child.has_true_origins(original, blades)
  }

  claim every point: Point {
    result.count(child => child.covers(point)) == Int((old self).covers(point))
  }

  @parent = position
  if added.is_empty() { return [self] }

  // The slits are older, so they go first, and win where a new stroke runs along one.
  strokes = @slits + added
  area = @polygon()
  Dissection { overlay, faces, pieces: parts, labels } =
    dissect(area, strokes.map(stroke => stroke.segment()))
  slits_by_face = find_slits(overlay, faces)

  var children = List<BoardPiece>()
  for at, part in parts {
    invariant every point: Point {
      children.count(child => child.covers(point))
        == parts[..at].count(piece => piece.covers(point))
    }

    prove every slit in slits_by_face[labels[at]] { is_slit_of(slit, strokes) } by {
      names_its_stroke(slit, overlay, area, strokes)
    }

    children.push(
      @child(part, slits_by_face[labels[at]], strokes, proof_only(area), original, blades)
    )
  }

  children
}

fn BoardPiece.child(
  self,
  part: Piece,
  slits: [Edge],
  strokes: [BoardEdge],
  area: ProofOnly<Polygon>,
  original: ProofOnly<Polygon>,
  blades: ProofOnly<List<List<Point>>>,
) -> BoardPiece {
  proved require @is_cut_from(area, strokes, original, blades)
  proved require part.comes_from(area, segments_of(strokes))
  proved require every slit in slits { is_slit_of(slit, strokes) }
  claim result.shape == @shape and result.parent == @parent
  claim result.has_true_origins(original, blades)
  claim every point: Point { result.covers(point) == part.covers(point) } by {
    enclose_alike(result.outline, result.holes, part.outline, part.holes, point)
  }

  outline = @rename_ring(part.outline, strokes, area, original, blades)
  BoardPiece {
    shape: @shape,
    parent: @parent,
    bounds: bounds_of(outline),
    outline,
    holes: part.holes.map(hole => @rename_ring(hole, strokes, area, original, blades)),
    slits: slits.map(slit => @rename_edge(slit, strokes, area, original, blades)),
    is_clockwise: @is_clockwise,
  }
}

// Gives a ring from one cut of this piece the origins that name the caller's input.
fn BoardPiece.rename_ring(
  self,
  ring: [Edge],
  strokes: [BoardEdge],
  area: ProofOnly<Polygon>,
  original: ProofOnly<Polygon>,
  blades: ProofOnly<List<List<Point>>>,
) -> List<BoardEdge> {
  proved require @is_cut_from(area, strokes, original, blades)
  proved require is_ring(ring) and lie_on_origins(ring, area, segments_of(strokes))
  claim is_ring(result)
    and lie_on_inputs(result, original, blades)
    and enclose_the_same(result, ring)

  var edges = List<BoardEdge>()
  for at, edge in ring {
    invariant is_chain(edges) and lie_on_inputs(edges, original, blades)
    invariant edges.is_empty() == (at == 0)
    invariant at == 0
      or (edges[0].start == ring[0].start and edges[edges.size - 1].end == ring[at - 1].end)
    invariant every point: Point {
      count_below(edges, point) % 2 == count_below(ring[..at], point) % 2
    }

    part = @rename_edge(edge, strokes, area, original, blades)
    proof if edges.last() is some(last) and last.origin == part.origin {
      join_on_origin(last, part, original, blades)
    }

    // One segment may have made both an edge and the slit that continues it. If that slit has
    // become an edge too, the two are joined.
    extend(edit edges, part)
  }

  prove sides_of(corners(edges)) == segments_of(edges)
  prove sides_of(corners(ring)) == segments_of(ring)
  prove every point: Point {
    encloses(segments_of(edges), point) == encloses(segments_of(ring), point)
  }

  edges
}

// The edge names one of this piece's edges or one of the strokes, and inherits its origin.
fn BoardPiece.rename_edge(
  self,
  edge: Edge,
  strokes: [BoardEdge],
  area: ProofOnly<Polygon>,
  original: ProofOnly<Polygon>,
  blades: ProofOnly<List<List<Point>>>,
) -> BoardEdge {
  proved require @is_cut_from(area, strokes, original, blades)
  proved require lies_on_origin(edge, area, segments_of(strokes))
  claim result.start == edge.start and result.end == edge.end
  claim result.lies_on_origin(original, blades)
  claim if is_slit_of(edge, strokes) { result.follows_origin(blades) }

  source = match edge.origin {
    :shape(:outline, at) => @outline[at]
    :shape(:hole(hole), at) => @holes[hole][at]
    :blade(at) => strokes[at]
  }

  renamed = BoardEdge { start: edge.start, end: edge.end, origin: source.origin }
  proof inherits_origin(renamed, source, original, blades)
  renamed
}

// Within a shape, this is the order that one cut gives: by leftmost corner, and from bottom to top
// among the pieces that share one.
internal fn BoardPiece.goes_before(self, other: BoardPiece) -> Bool {
  if @shape != other.shape { return @shape < other.shape }

  corner = @outline[0].start
  if corner != other.outline[0].start { return is_before(corner, other.outline[0].start) }
  Line.through(corner, @along_the_bottom()).side(other.along_the_bottom()) > 0
}

// Returns the other end of the lower edge at the leftmost corner. The upper one wouldn't do, since
// a piece may fill a hole that touches that corner.
fn BoardPiece.along_the_bottom(self) -> Point {
  if @is_clockwise { @outline[@outline.size - 1].start } else { @outline[0].end }
}

pub spec fn BoardPiece.covers(self, point: Point) -> Bool {
  opaque

  encloses(border_of(corners(@outline), @holes.map(hole => corners(hole))), point)
}

// It has the polygon's rings, with all of their points and their edges' numbers, and no slits.
pub spec fn BoardPiece.is_whole(self, shape: Polygon) -> Bool {
  go_around(@outline, :outline, shape.outline)
    and @holes.size == shape.holes.size
    and (every at, hole in @holes { go_around(hole, :hole(at), shape.holes[at]) })
    and @is_clockwise == shape.is_clockwise
    and @slits.is_empty()
}

pub spec fn BoardPiece.has_true_origins(self, shape: Polygon, blades: [List<Point>]) -> Bool {
  opaque

  lie_on_inputs(@outline, shape, blades)
    and (every hole in @holes { lie_on_inputs(hole, shape, blades) })
    and every slit in @slits { slit.follows_origin(blades) }
}

pub spec fn BoardPiece.has_corners_of(self, area: Polygon) -> Bool {
  area.outline == corners(@outline)
    and area.holes.size == @holes.size
    and every at, hole in @holes { area.holes[at] == corners(hole) }
}
