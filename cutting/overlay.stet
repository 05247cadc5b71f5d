// Lays a blade over a polygon, and works out which parts of the result are inside.

import ../exact/plane { Point }
import ./arrangement { Arrangement }
import ./darts { Dart }
import ./polygon { Edge, Origin, Place, Polygon }
import ./sweep { arrange }

pub type Overlay {
  pub readonly edges: List<Edge>,  // The arrangement's segments: the polygon's, then the blade's.
  pub readonly arrangement: Arrangement,
  is_inside_on_left: List<Bool>,  // One for each dart.
}

pub fn Overlay.new(shape: Polygon, blade: [Point]) -> Overlay {
  var edges = shape.edges()
  for at in 0..blade.size - 1 {
    edges.push(Edge { start: blade[at], end: blade[at + 1], origin: :blade(at) })
  }

  (arrangement, _) = arrange(edges.map(edge => edge.segment()))
  var is_inside_on_left = List.filled(2 * arrangement.links.size, false)
  for number, link in arrangement.links {
    is_border = edges[link.segments[0]].origin is :shape(_, _)
    is_inside_below =
      link.beneath is some(beneath) and is_inside_on_left[Dart.rightward(beneath).number]
    is_inside_on_left[Dart.leftward(number).number] = is_inside_below
    is_inside_on_left[Dart.rightward(number).number] = is_inside_below != is_border
  }

  Overlay { edges, arrangement, is_inside_on_left }
}

pub fn Overlay.has_inside_on_left(self, dart: Dart) -> Bool { @is_inside_on_left[dart.number] }

pub fn Overlay.place_of(self, dart: Dart) -> Place {
  match (@has_inside_on_left(dart), @has_inside_on_left(dart.reversed())) {
    (true, true) => :inside
    (false, false) => :outside
    else => :border
  }
}

pub fn Overlay.start_of(self, dart: Dart) -> Point {
  @arrangement.vertices[@arrangement.start_of(dart)]
}

// Where edges overlap, the polygon's comes first, and then the blade's earliest segment.
pub fn Overlay.origin_of(self, dart: Dart) -> Origin {
  @edges[@arrangement.links[dart.link()].segments[0]].origin
}
