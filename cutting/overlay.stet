// Lays a blade over a polygon, and works out which parts of the result are inside.

import ../exact/plane { Point }
import ./arrangement { Arrangement }
import ./darts { Dart }
import ./history { History }
import ./polygon { Edge, Origin, Place, Polygon, source_of }
import ./sweep { arrange }

pub type Overlay {
  pub readonly edges: List<Edge>,  // The arrangement's segments: the polygon's, then the blade's.
  pub readonly side_count: Size,   // How many of those are the polygon's.
  pub readonly arrangement: Arrangement,
  is_inside_on_left: List<Bool>,  // One for each dart.
  pub readonly history: ProofOnly<History>,
}
  claim @side_count <= @edges.size and @is_inside_on_left.size == @arrangement.spokes.size
  claim identical(@history.graph, @arrangement) and @history.is_finished()
  claim @edges.size == @arrangement.tracks.size
  claim every at, edge in @edges { @arrangement.tracks[at].joins(edge.start, edge.end) }

pub spec fn Overlay.is_of(self, shape: Polygon, blade: [Point]) -> Bool {
  are_inputs(@edges, @side_count, shape, blade)
    and @edges.size == @side_count + max(blade.size - 1, 0)
}

spec fn are_inputs(edges: [Edge], side_count: Int, shape: Polygon, blade: [Point]) -> Bool {
  every at, edge in edges {
    source_of(edge.origin, shape.outline, shape.holes, blade) == edge.segment()
      and (at < side_count or (edge.origin is :blade(segment) and segment == at - side_count))
  }
}

pub fn Overlay.new(shape: Polygon, blade: [Point]) -> Overlay {
  claim result.is_of(shape, blade)

  var edges = shape.edges()
  side_count = edges.size
  for at in 0..blade.size - 1 {
    invariant are_inputs(edges, side_count, shape, blade) and edges.size == side_count + at

    edges.push(Edge { start: blade[at], end: blade[at + 1], origin: :blade(at) })
  }

  (arrangement, history) = arrange(edges.map(edge => edge.segment()))
  var is_inside_on_left = List.filled(2 * arrangement.links.size, false)
  for number, link in arrangement.links {
    is_border = edges[link.segments[0]].origin is :shape(_, _)
    is_inside_below =
      link.beneath is some(beneath) and is_inside_on_left[Dart.rightward(beneath).number]
    is_inside_on_left[Dart.leftward(number).number] = is_inside_below
    is_inside_on_left[Dart.rightward(number).number] = is_inside_below != is_border
  }

  Overlay { edges, side_count, arrangement, is_inside_on_left, history }
}

pub fn Overlay.has_inside_on_left(self, dart: Dart) -> Bool {
  proved require @arrangement.has(dart)

  @is_inside_on_left[dart.number]
}

pub fn Overlay.place_of(self, dart: Dart) -> Place {
  proved require @arrangement.has(dart)

  match (@has_inside_on_left(dart), @has_inside_on_left(dart.reversed())) {
    (true, true) => :inside
    (false, false) => :outside
    else => :border
  }
}

pub fn Overlay.start_of(self, dart: Dart) -> Point {
  proved require @arrangement.has(dart)

  @arrangement.vertices[@arrangement.start_of(dart)]
}

// Where edges overlap, the polygon's comes first, and then the blade's earliest segment.
pub fn Overlay.origin_of(self, dart: Dart) -> Origin {
  proved require @arrangement.has(dart)

  @edges[@arrangement.links[dart.link()].segments[0]].origin
}
