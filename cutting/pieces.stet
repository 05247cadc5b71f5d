// Lays strokes over a polygon, and turns the faces that are inside it into pieces.

import ../exact/fraction { Fraction }
import ../exact/plane { Point }
import ../exact/rounding { is_positive }
import ../exact/shapes { Segment, border_of, encloses, sides_of, strokes_of }
import ./grid { GridRefusal, is_rounded_copy, round_polygon }
import ./overlay { Overlay }
import ./partition { are_inner_loops, darts_below, have_face_at, is_inside }
import ./polygon { Edge, Polygon, ring_edges, source_of }
import ./rings { corners, count_below, extend, go_around, is_chain, is_ring, segments_of }
import ./sweep/darts { Dart, backward }
import ./sweep/faces { Faces, agree }
import ./sweep/loops { Loop, find_loops, is_closed }

// A connected part of a polygon.
pub type Piece {
  pub readonly outline: List<Edge>,
  pub readonly holes: List<List<Edge>>,
  is_clockwise: Bool,
}
  // Its rings are closed.
  claim is_ring(@outline) and every hole in @holes { is_ring(hole) }

pub Piece is Equal

// Returns the piece as a polygon, to measure or to cut again. Its rings and edges are numbered as
// the piece's are, so the origins from a second cut can be looked up here.
pub fn Piece.polygon(self) -> Polygon {
  claim result.outline == corners(@outline) and result.is_clockwise == @is_clockwise
  claim result.holes.size == @holes.size
    and every at, hole in @holes { result.holes[at] == corners(hole) }
  claim every point: Point { result.covers(point) == @covers(point) }

  Polygon.unchecked(
    @outline.map(edge => edge.start),
    @holes.map(hole => hole.map(edge => edge.start)),
    @is_clockwise,
  )
}

// Returns the piece as a polygon, with each coordinate moved to the nearest multiple of the step,
// or from halfway to the greater one. Its rings and edges are numbered as the piece's are. It fails
// if the step isn't positive, or if the rounded rings aren't a valid polygon.
pub fn Piece.on_grid(self, step: Fraction) -> Polygon fails GridRefusal {
  claim (fails :step_not_positive(_)) == not is_positive(step)
  claim if succeeds { is_rounded_copy(result, @polygon(), step) }

  round_polygon(@polygon(), step)
}

// What some strokes do to a polygon. A single cut and a board both start from this.
pub data Dissection {
  overlay: Overlay,
  faces: Faces,
  pieces: List<Piece>,
  labels: List<Size>,  // The label of each piece's face.
}

pub fn dissect(shape: Polygon, strokes: [Segment]) -> Dissection {
  claim result.overlay.is_of(shape, strokes) and result.faces.are_of(result.overlay.arrangement)
  claim result.labels.size == result.pieces.size
    and every label in result.labels { label < result.faces.labels.size }
  claim every piece in result.pieces { piece.comes_from(shape, strokes) }
  claim if result.pieces is [piece] { piece.is_whole(shape) }
  claim every point: Point {
    result.pieces.count(piece => piece.covers(point)) == Int(shape.covers(point))
  }

  overlay = Overlay(shape, strokes)
  faces = Faces.of(overlay.arrangement)
  loops = inner_loops(faces, overlay)
  if loops.size > 0 and loops[0].face == loops[loops.size - 1].face {
    only = whole(shape, proof_only(strokes))
    return Dissection { overlay, faces, pieces: [only], labels: [loops[0].face] }
  }

  var pieces = List<Piece>(), labels = List<Size>(), start = 0
  for at, border in loops {
    invariant 0 <= start <= at and (at < loops.size or start == at)
    invariant at == loops.size or every earlier in 0..at {
      (loops[earlier].face == loops[at].face) == (earlier >= start)
    }

    invariant pieces.is_empty() == (start == 0) and (pieces.size != 1 or start < loops.size)
    invariant every point: Point {
      pieces.count(piece => piece.covers(point))
        == Int(have_face_at(point, loops[..start], faces, overlay))
    }

    end = at + 1
    if end < loops.size and loops[end].face == border.face { continue }

    piece = trace_piece(overlay, loops[start..end], shape, proof_only(strokes))
    prove every point: Point {
      Int(have_face_at(point, loops[..end], faces, overlay))
        == Int(have_face_at(point, loops[..start], faces, overlay)) + Int(piece.covers(point))
    } by {
      partition.one_face_encloses(loops, start, end, faces, overlay, point)
    }

    pieces.push(piece)
    labels.push(border.face)
    start = end
  }

  prove every point: Point {
    have_face_at(point, loops, faces, overlay) == shape.covers(point)
  } by {
    partition.cover_the_inside(loops, faces, overlay, point)
  }

  Dissection { overlay, faces, pieces, labels }
}

// Returns the loops of the faces that are inside. Each outline is followed by its holes. Links
// are numbered by where they lie, so a face's loops come in order of their leftmost vertices, and
// from bottom to top where they share one. That puts the outline first, since it's around the rest.
fn inner_loops(faces: Faces, overlay: Overlay) -> List<Loop> {
  proved require faces.are_of(overlay.arrangement)
    and agree(overlay.is_inside_on_left, faces.labels)
  claim are_inner_loops(result, faces, overlay)

  var loops = find_loops(faces, overlay.arrangement)
  spec all = loops

  loops.retain(border => overlay.is_inside_on_left[border.face])
  loops.sort_by(border => (border.face, border.lowest.number))
  proof partition.inner_loops_enclose_faces(all, loops, faces, overlay)
  loops
}

fn whole(shape: Polygon, strokes: ProofOnly<List<Segment>>) -> Piece {
  claim result.is_whole(shape) and result.comes_from(shape, strokes)
  claim result.border() == shape.border() by {
    prove every at, hole in result.holes { corners(hole) == shape.holes[at] }
  }

  Piece {
    outline: ring_edges(:outline, shape.outline),
    holes: List.filled_by(shape.holes.size, hole => ring_edges(:hole(hole), shape.holes[hole])),
    is_clockwise: shape.is_clockwise,
  }
}

fn trace_piece(
  overlay: Overlay,
  borders: [Loop],
  shape: Polygon,
  strokes: ProofOnly<List<Segment>>,
) -> Piece {
  proved require overlay.is_of(shape, strokes) and borders.size > 0
  proved require every border in borders { is_closed(border.darts, overlay.arrangement) }
  claim result.comes_from(shape, strokes)
  claim every point: Point {
    Int(result.covers(point))
      == borders.sum(border => darts_below(border.darts, overlay.arrangement, point)) % 2
  }

  outline = trace_ring(overlay, borders[0].darts, shape, strokes)
  var holes = List<List<Edge>>()
  for at in 1..borders.size {
    invariant every hole in holes { is_ring(hole) and lie_on_origins(hole, shape, strokes) }
    invariant every point: Point {
      Int(encloses(border_of(corners(outline), holes.map(hole => corners(hole))), point))
        == borders[..at].sum(border => darts_below(border.darts, overlay.arrangement, point)) % 2
    }

    spec before = border_of(corners(outline), holes.map(hole => corners(hole)))
    holes.push(trace_ring(overlay, borders[at].darts, shape, strokes))
    spec added = sides_of(corners(holes[holes.size - 1]))
    prove border_of(corners(outline), holes.map(hole => corners(hole))) == before + added
    prove every point: Point {
      encloses(before + added, point) == (encloses(before, point) != encloses(added, point))
    }
  }

  Piece { outline, holes, is_clockwise: shape.is_clockwise }
}

fn trace_ring(
  overlay: Overlay,
  darts: [Dart],
  shape: Polygon,
  strokes: ProofOnly<List<Segment>>,
) -> List<Edge> {
  proved require overlay.is_of(shape, strokes) and is_closed(darts, overlay.arrangement)
  claim is_ring(result) and lie_on_origins(result, shape, strokes)
  claim traces(result, darts, overlay)

  if not shape.is_clockwise {
    return trace_edges(overlay, darts, proof_only(shape), strokes)
  }

  reversed = backward(darts)
  prove every point: Point {
    darts_below(reversed, overlay.arrangement, point)
      == darts_below(darts, overlay.arrangement, point)
  } by {
    partition.same_either_way(reversed, darts, overlay.arrangement, point)
  }

  trace_edges(overlay, reversed, proof_only(shape), strokes)
}

// Neighboring darts with one origin become one edge, so a slit or a touch leaves no corner behind.
// The first and last needn't be compared, since a loop always turns at its leftmost vertex.
fn trace_edges(
  overlay: Overlay,
  darts: [Dart],
  shape: ProofOnly<Polygon>,
  strokes: ProofOnly<List<Segment>>,
) -> List<Edge> {
  proved require overlay.is_of(shape, strokes) and is_closed(darts, overlay.arrangement)
  claim is_ring(result) and lie_on_origins(result, shape, strokes)
  claim traces(result, darts, overlay)

  spec graph = overlay.arrangement
  var edges = List<Edge>()
  for at, dart in darts {
    invariant is_chain(edges) and lie_on_origins(edges, shape, strokes)
    invariant edges.is_empty() == (at == 0)
    invariant at == 0 or edges[0].start == graph.vertices[graph.tail(darts[0])]
    invariant at == 0 or edges[edges.size - 1].end == graph.vertices[graph.head(darts[at - 1])]
    invariant every point: Point {
      count_below(edges, point) % 2 == darts_below(darts[..at], graph, point) % 2
    }

    extend(edit edges, edge_along(overlay, dart, shape, strokes))
  }

  prove sides_of(corners(edges)) == segments_of(edges)
  edges
}

fn edge_along(
  overlay: Overlay,
  dart: Dart,
  shape: ProofOnly<Polygon>,
  strokes: ProofOnly<List<Segment>>,
) -> Edge {
  spec graph = overlay.arrangement

  proved require overlay.is_of(shape, strokes) and graph.has(dart)
  claim result.start == graph.vertices[graph.tail(dart)]
    and result.end == graph.vertices[graph.head(dart)]
  claim lies_on_origin(result, shape, strokes)
  claim every point: Point {
    result.segment().passes_below(point) == graph.passes_below(dart.number / 2, point)
  }

  // Joining it to an earlier edge with the same origin doesn't change what a ring encloses.
  claim every earlier: Edge {
    if earlier.origin == result.origin and lies_on_origin(earlier, shape, strokes) {
      shapes.can_be_joined(earlier.start, result.start, result.end)
    }
  }

  edge = Edge {
    start: overlay.start_of(dart),
    end: overlay.start_of(dart.reversed()),
    origin: overlay.origin_of(dart),
  }

  proof {
    source = graph.links[dart.link()].segments[0]
    graph.tracks[source].matches(overlay.edges[source].segment(), edge.start)
    graph.tracks[source].matches(overlay.edges[source].segment(), edge.end)
    prove every start: Point {
      if overlay.edges[source].segment().has(start) {
        shapes.can_be_joined(start, edge.start, edge.end)
      }
    } by {
      graph.tracks[source].matches(overlay.edges[source].segment(), start)
      shapes.join_along(graph.tracks[source].line, start, edge.start, edge.end)
    }

    prove every point: Point {
      edge.segment().passes_below(point) == graph.passes_below(dart.link(), point)
    } by {
      edge.segment().lies_along(graph.tracks[source].line, point)
      graph.extent(dart.link()).lies_along(graph.tracks[source].line, point)
    }
  }

  edge
}

pub spec fn Piece.covers(self, point: Point) -> Bool { encloses(@border(), point) }

spec fn Piece.border(self) -> [Segment] {
  border_of(corners(@outline), @holes.map(hole => corners(hole)))
}

// It has the polygon's rings, with all of their points and their edges' numbers.
pub spec fn Piece.is_whole(self, shape: Polygon) -> Bool {
  go_around(@outline, :outline, shape.outline)
    and @holes.size == shape.holes.size
    and (every at, hole in @holes { go_around(hole, :hole(at), shape.holes[at]) })
    and @is_clockwise == shape.is_clockwise
}

pub spec fn Piece.has_true_origins(self, shape: Polygon, blade: [Point]) -> Bool {
  @comes_from(shape, strokes_of(blade))
}

internal spec fn Piece.comes_from(self, shape: Polygon, strokes: [Segment]) -> Bool {
  lie_on_origins(@outline, shape, strokes)
    and every hole in @holes { lie_on_origins(hole, shape, strokes) }
}

pub spec fn lie_on_origins(edges: [Edge], shape: Polygon, strokes: [Segment]) -> Bool {
  every edge in edges { lies_on_origin(edge, shape, strokes) }
}

pub spec fn lies_on_origin(edge: Edge, shape: Polygon, strokes: [Segment]) -> Bool {
  source_of(edge.origin, shape.outline, shape.holes, strokes) is some(source)
    and source.has(edge.start)
    and source.has(edge.end)
}

// The ring encloses the same points as the darts do.
spec fn traces(ring: [Edge], darts: [Dart], overlay: Overlay) -> Bool {
  every point: Point {
    Int(encloses(sides_of(corners(ring)), point))
      == darts_below(darts, overlay.arrangement, point) % 2
  }
}
