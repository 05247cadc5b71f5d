// Turns the faces that are inside the polygon into pieces.

import ../exact/plane { Point }
import ./darts { Dart, backward }
import ./faces { Faces }
import ./loops { Loop, find_loops, is_closed }
import ./overlay { Overlay }
import ./polygon { Edge, Polygon, go_around, ring_edges, source_of }

// A connected part of a polygon.
pub type Piece {
  pub readonly outline: List<Edge>,
  pub readonly holes: List<List<Edge>>,
  is_clockwise: Bool,
}
  // Its rings are closed.
  claim is_ring(@outline) and every hole in @holes { is_ring(hole) }

pub Piece is Equal

// Returns the piece as a polygon, to measure or to cut again. Its rings and edges are numbered as
// the piece's are, so the origins from a second cut can be looked up here.
pub fn Piece.polygon(self) -> Polygon {
  claim result.outline == corners(@outline) and result.is_clockwise == @is_clockwise
  claim result.holes.size == @holes.size
    and every at, hole in @holes { result.holes[at] == corners(hole) }

  Polygon.unchecked(
    @outline.map(edge => edge.start),
    @holes.map(hole => hole.map(edge => edge.start)),
    @is_clockwise,
  )
}

pub fn find_pieces(overlay: Overlay, shape: Polygon, blade: ProofOnly<List<Point>>) -> List<Piece> {
  proved require overlay.is_of(shape, blade)
  claim every piece in result { piece.has_true_origins(shape, blade) }
  claim if result is [piece] { piece.is_whole(shape) }

  spec graph = overlay.arrangement
  var loops = find_loops(Faces.of(overlay.arrangement), overlay.arrangement)
  prove every border in loops { is_closed(border.darts, graph) }
  loops.retain(border => overlay.has_inside_on_left(border.darts[0]))
  loops.sort_by(border => (border.face, border.is_hole))
  by_face = loops.chunks_by(border => border.face)
  if by_face.size == 1 { return [whole(shape, blade)] }

  var pieces = List<Piece>()
  for at, borders in by_face {
    invariant pieces.size == at and every piece in pieces { piece.has_true_origins(shape, blade) }

    pieces.push(trace_piece(overlay, borders, shape, blade))
  }

  pieces
}

fn whole(shape: Polygon, blade: ProofOnly<List<Point>>) -> Piece {
  claim result.is_whole(shape) and result.has_true_origins(shape, blade)

  Piece {
    outline: ring_edges(:outline, shape.outline),
    holes: List.filled_by(shape.holes.size, hole => ring_edges(:hole(hole), shape.holes[hole])),
    is_clockwise: shape.is_clockwise,
  }
}

fn trace_piece(
  overlay: Overlay,
  borders: [Loop],
  shape: Polygon,
  blade: ProofOnly<List<Point>>,
) -> Piece {
  proved require overlay.is_of(shape, blade) and borders.size > 0
  proved require every border in borders { is_closed(border.darts, overlay.arrangement) }
  claim result.has_true_origins(shape, blade)

  outline = trace_ring(overlay, borders[0].darts, shape, blade)
  var holes = List<List<Edge>>()
  for at in 1..borders.size {
    invariant every hole in holes { is_ring(hole) and lie_on_origins(hole, shape, blade) }

    holes.push(trace_ring(overlay, borders[at].darts, shape, blade))
  }

  Piece { outline, holes, is_clockwise: shape.is_clockwise }
}

fn trace_ring(
  overlay: Overlay,
  darts: [Dart],
  shape: Polygon,
  blade: ProofOnly<List<Point>>,
) -> List<Edge> {
  proved require overlay.is_of(shape, blade) and is_closed(darts, overlay.arrangement)
  claim is_ring(result) and lie_on_origins(result, shape, blade)

  if not shape.is_clockwise { return trace_edges(overlay, darts, proof_only(shape), blade) }

  trace_edges(overlay, backward(darts), proof_only(shape), blade)
}

// Neighboring darts with one origin become one edge, so a slit or a touch leaves no corner behind.
// The first and last needn't be compared, since a loop always turns at its leftmost vertex.
fn trace_edges(
  overlay: Overlay,
  darts: [Dart],
  shape: ProofOnly<Polygon>,
  blade: ProofOnly<List<Point>>,
) -> List<Edge> {
  proved require overlay.is_of(shape, blade) and is_closed(darts, overlay.arrangement)
  claim is_ring(result) and lie_on_origins(result, shape, blade)

  spec graph = overlay.arrangement
  var edges = List<Edge>()
  for at, dart in darts {
    invariant is_chain(edges) and lie_on_origins(edges, shape, blade)
    invariant edges.is_empty() == (at == 0)
    invariant at == 0 or edges[0].start == graph.vertices[graph.tail(darts[0])]
    invariant at == 0 or edges[edges.size - 1].end == graph.vertices[graph.head(darts[at - 1])]

    part = edge_along(overlay, dart, shape, blade)
    if edit edges.last() is some(last) and last.origin == part.origin {
      last.end = part.end
    } else {
      edges.push(part)
    }
  }

  edges
}

fn edge_along(
  overlay: Overlay,
  dart: Dart,
  shape: ProofOnly<Polygon>,
  blade: ProofOnly<List<Point>>,
) -> Edge {
  spec graph = overlay.arrangement

  proved require overlay.is_of(shape, blade) and graph.has(dart)
  claim result.start == graph.vertices[graph.tail(dart)]
    and result.end == graph.vertices[graph.head(dart)]
  claim lies_on_origin(result, shape, blade)

  edge = Edge {
    start: overlay.start_of(dart),
    end: overlay.start_of(dart.reversed()),
    origin: overlay.origin_of(dart),
  }

  proof {
    source = graph.links[dart.link()].segments[0]
    graph.tracks[source].matches(overlay.edges[source].segment(), edge.start)
    graph.tracks[source].matches(overlay.edges[source].segment(), edge.end)
  }

  edge
}

// Each edge ends where the next one starts, and the last where the first does.
pub spec fn is_ring(edges: [Edge]) -> Bool {
  edges.size > 0 and is_chain(edges) and edges[edges.size - 1].end == edges[0].start
}

spec fn is_chain(edges: [Edge]) -> Bool {
  every at in 1..edges.size { edges[at - 1].end == edges[at].start }
}

pub spec fn corners(ring: [Edge]) -> [Point] { ring.map(edge => edge.start) }

// It has the polygon's rings, with all of their points and their edges' numbers.
pub spec fn Piece.is_whole(self, shape: Polygon) -> Bool {
  go_around(@outline, :outline, shape.outline)
    and @holes.size == shape.holes.size
    and (every at, hole in @holes { go_around(hole, :hole(at), shape.holes[at]) })
    and @is_clockwise == shape.is_clockwise
}

pub spec fn Piece.has_true_origins(self, shape: Polygon, blade: [Point]) -> Bool {
  lie_on_origins(@outline, shape, blade)
    and every hole in @holes { lie_on_origins(hole, shape, blade) }
}

spec fn lie_on_origins(edges: [Edge], shape: Polygon, blade: [Point]) -> Bool {
  every edge in edges { lies_on_origin(edge, shape, blade) }
}

spec fn lies_on_origin(edge: Edge, shape: Polygon, blade: [Point]) -> Bool {
  source_of(edge.origin, shape.outline, shape.holes, blade) is some(source)
    and source.has(edge.start)
    and source.has(edge.end)
}
