// Lays strokes over a polygon, and works out which parts of the result are inside. The strokes
// needn't join up. Stroke n has the origin `:blade(n)`.

part overlay_proofs

import ../exact/counting
import ../exact/plane { Point }
import ../exact/shapes { Segment, encloses, runs_along, touches }
import ../exact/track { Track }
import ./polygon { Edge, Origin, Place, Polygon, is_in_place, source_of }
import ./rings { segments_of }
import ./sweep/arrangement { Arrangement, Link }
import ./sweep/darts { Dart }
import ./sweep/faces { floor_of }
import ./sweep/history { History, is_grounded, is_shading, toggles }
import ./sweep/sweep { Sweep, use_count }

pub type Overlay {
  pub readonly edges: List<Edge>,  // The arrangement's segments: the polygon's, then the blade's.
  pub readonly side_count: Size,   // How many of those are the polygon's.
  pub readonly arrangement: Arrangement,
  pub readonly is_inside_on_left: List<Bool>,  // For each dart, and then the unbounded face.
  is_border: List<Bool>,                       // For each link.
  pub readonly history: ProofOnly<History>,
  pub readonly border: ProofOnly<List<Segment>>,
}
  claim @side_count == @border.size and starts_with(@history, @border)
  claim shows_the_inside(@is_inside_on_left, @history, @border)
  claim toggle_at_sides(@is_inside_on_left, @arrangement.links, @side_count)
  claim @is_border == @arrangement.links.map(link => sides_in(link, @side_count) > 0)
  claim identical(@history.graph, @arrangement) and @history.is_finished()
  claim @edges.size == @arrangement.tracks.size
  claim every at, edge in @edges { @arrangement.tracks[at].joins(edge.start, edge.end) }

pub spec fn shows_the_inside(shades: [Bool], history: History, border: [Segment]) -> Bool {
  is_shading(shades, history.graph) and every point: Point {
    shades.get(history.dart_under(point)) == encloses(border, point)
  }
}

pub spec fn Overlay.is_of(self, shape: Polygon, strokes: [Segment]) -> Bool {
  @border == shape.border()
    and are_inputs(@edges, @side_count, shape, strokes)
    and @edges.size == @side_count + strokes.size
}

spec fn are_inputs(edges: [Edge], side_count: Int, shape: Polygon, strokes: [Segment]) -> Bool {
  every at, edge in edges {
    source_of(edge.origin, shape.outline, shape.holes, strokes) == edge.segment()
      and (at < side_count or (edge.origin is :blade(segment) and segment == at - side_count))
  }
}

spec fn are_edges_of(edges: [Edge], shape: Polygon, strokes: [Segment]) -> Bool {
  border = shape.border()
  edges.size == border.size + strokes.size
    and are_inputs(edges, border.size, shape, strokes)
    and every at, side in border { edges[at].segment() == side }
}

pub fn Overlay.new(shape: Polygon, strokes: [Segment]) -> Overlay {
  claim result.is_of(shape, strokes)

  Draft(shape, strokes).finish()
}

// An overlay whose sweep is under way, for a caller that may want to give up on it.
pub type Draft {
  edges: List<Edge>,
  pub readonly side_count: Size,
  pub readonly sweep: Sweep,
  pub readonly shape: ProofOnly<Polygon>,
  pub readonly strokes: ProofOnly<List<Segment>>,
}
  claim are_edges_of(@edges, @shape, @strokes) and @side_count == @shape.border().size
  claim @sweep.arrangement.is_of(segments_of(@edges))

pub fn Draft.new(shape: Polygon, strokes: [Segment]) -> Draft {
  claim result.shape == shape and result.strokes == strokes

  edges = list_edges(shape, strokes)
  Draft {
    side_count: edges.size - strokes.size,
    sweep: Sweep(edges.map(edge => edge.segment())),
    edges,
    shape: proof_only(shape),
    strokes: proof_only(strokes),
  }
}

fn list_edges(shape: Polygon, strokes: [Segment]) -> List<Edge> {
  claim are_edges_of(result, shape, strokes)

  var edges = shape.edges()
  edges.reserve(strokes.size)
  spec side_count = edges.size
  for at, stroke in strokes {
    invariant are_inputs(edges, side_count, shape, strokes) and edges.size == side_count + at

    edges.push(Edge { start: stroke.start, end: stroke.end, origin: :blade(at) })
  }

  edges
}

pub fn Draft.advance(edit self) -> Bool { @sweep.advance() }

pub fn Draft.finish(take self) -> Overlay {
  claim result.is_of(old @shape, old @strokes)

  Draft { edges, side_count, sweep, shape, .. } = take self
  (arrangement, history) = sweep.finish()
  is_inside_on_left = shade_inside(arrangement, side_count)
  is_border = arrangement.links.map(link => link.segments.count(edge => edge < side_count) > 0)

  spec border = shape.border()
  prove every point: Point { border.count(side => side.spans(point)) % 2 == 0 } by {
    shapes.cross_evenly(shape.outline, shape.holes, corner => plane.precedes(corner, point))
  }

  proof shades_the_inside(history, border, is_inside_on_left)
  Overlay {
    edges,
    side_count,
    arrangement,
    is_inside_on_left,
    is_border,
    history,
    border: proof_only(border),
  }
}

// Going up from below the polygon, each of its sides leads alternately in and out.
fn shade_inside(graph: Arrangement, side_count: Size) -> List<Bool> {
  claim is_grounded(result, graph) and toggle_at_sides(result, graph.links, side_count)

  var is_inside = List.filled(graph.spokes.size + 1, false)
  for number, link in graph.links {
    invariant is_inside.size == graph.spokes.size + 1 and not is_inside[graph.spokes.size]
    invariant every done in 0..number {
      is_inside[2 * done + 1] == is_inside[floor_of(graph, done)]
    }

    crosses_border = link.segments.count(edge => edge < side_count) % 2 == 1
    is_inside_below = link.beneath is some(beneath) and is_inside[Dart.rightward(beneath).number]
    is_inside[Dart.leftward(number).number] = is_inside_below
    is_inside[Dart.rightward(number).number] = is_inside_below != crosses_border
  }

  is_inside
}

pub fn Overlay.has_inside_on_left(self, dart: Dart) -> Bool {
  proved require @arrangement.has(dart)

  @is_inside_on_left[dart.number]
}

pub fn Overlay.place_of(self, dart: Dart) -> Place {
  proved require @arrangement.has(dart)
  claim result == @place_at(dart.link())

  if @is_border[dart.link()] {
    :border
  } else if @has_inside_on_left(dart) {
    :inside
  } else {
    :outside
  }
}

pub spec fn Overlay.place_at(self, link: Int) -> Place {
  opaque

  if @is_border.get(link) == true { return :border }
  if @is_inside_on_left.get(2 * link) == true { :inside } else { :outside }
}

pub fn Overlay.start_of(self, dart: Dart) -> Point {
  proved require @arrangement.has(dart)

  @arrangement.vertices[@arrangement.start_of(dart)]
}

// Where edges overlap, the polygon's comes first, and then the blade's earliest segment.
pub fn Overlay.origin_of(self, dart: Dart) -> Origin {
  proved require @arrangement.has(dart)

  @edges[@arrangement.links[dart.link()].segments[0]].origin
}
