// Polygons with holes, and the names of their edges.

part validity

import ../exact/area { area_between, is_area_between }
import ../exact/fraction { Fraction }
import ../exact/plane { Line, Point, is_before }
import ../exact/shapes { Segment, border_of, encloses, runs_along, side_at, sides_of, touches }
import ./rings { RingEdge, go_around, segments_of }
import ./sweep/arrangement { Arrangement, Link }
import ./sweep/darts { Dart }
import ./sweep/faces { Faces }
import ./sweep/sweep { Sweep }

// Names an edge of the caller's input. Edge n of a ring or a blade runs from its point n to the
// next one, counting from 0 in the order that the caller gave them.
pub type Origin = shape(Ring, Size) | blade(Size)

pub type Ring = outline | hole(Size)

pub Ring is Shown {
  fn text(self) -> Text {
    match self {
      :outline => "the outline"
      :hole(hole) => "hole {hole}"
    }
  }
}

pub Origin is Shown {
  fn text(self) -> Text {
    match self {
      :shape(ring, edge) => "edge {edge} of {ring}"
      :blade(segment) => "segment {segment} of the blade"
    }
  }
}

pub data Edge { start: Point, end: Point, origin: Origin }

pub Edge is RingEdge {
  fn segment(self) -> Segment { Segment { start: @start, end: @end } }
  fn has_origin_of(self, other: Edge) -> Bool { @origin == other.origin }
  fn take_in(edit self, take next: Edge) { @end = next.end }

  spec fn names_side(self, ring: Ring, side: Int) -> Bool {
    @origin is :shape(named, at) and named == ring and at == side
  }
}

pub type Place = inside | outside | border

// A connected area. Its rings are kept just as they were given.
pub type Polygon {
  pub readonly outline: List<Point>,
  pub readonly holes: List<List<Point>>,
  pub readonly is_clockwise: Bool,  // Which way the outline runs, if y points up.
}
  claim are_rings(@outline, @holes)

pub Polygon is Equal

// Each ring may run either way, and its last point is joined to its first. A point may be repeated,
// and rings may touch themselves and each other at single points.
pub fn Polygon.new(take outline: List<Point>, take holes: List<List<Point>> = []) -> Polygon
    fails InvalidPolygon {
  claim if succeeds { result.outline == old outline and result.holes == old holes }

  check_size(:outline, outline)
  for hole, points in holes { check_size(:hole(hole), points) }

  layout = check_layout(all_edges(outline, holes))
  if not layout.is_connected {
    check_alone(outline)
    for hole in holes { check_alone(hole) }
    fail :disconnected
  }

  Polygon { outline, holes, is_clockwise: layout.is_clockwise }
}

// This is for a piece, whose rings are valid because of how they were traced.
internal fn Polygon.unchecked(
  take outline: List<Point>,
  take holes: List<List<Point>>,
  is_clockwise: Bool,
) -> Polygon {
  proved require are_rings(outline, holes)

  Polygon { outline, holes, is_clockwise }
}

// Returns the outline's edges, and then those of each hole.
pub fn Polygon.edges(self) -> List<Edge> {
  claim are_named(result, @outline, @holes) and segments_of(result) == @border()

  all_edges(@outline, @holes)
}

fn all_edges(outline: [Point], holes: [List<Point>]) -> List<Edge> {
  claim are_named(result, outline, holes) and segments_of(result) == border_of(outline, holes)
  claim result.size >= outline.size and go_around(result[..outline.size], :outline, outline)
  claim are_numbered(result)

  var edges = ring_edges(:outline, outline)
  for hole, points in holes { edges.append(ring_edges(:hole(hole), points)) }

  edges
}

internal fn ring_edges(ring: Ring, points: [Point]) -> List<Edge> {
  claim go_around(result, ring, points) and segments_of(result) == sides_of(points)

  List.filled_by(points.size, at => Edge {
    start: points[at],
    end: points.get(at + 1) else points[0],
    origin: :shape(ring, at),
  })
}

// Returns the exact area, without the holes.
pub fn Polygon.area(self) -> Fraction {
  claim is_area_between(result, @outline, @holes)

  area_between(@outline, @holes)
}

// Says where a point is. A point in a hole is outside.
pub fn Polygon.locate(self, point: Point) -> Place {
  claim result == place_in(@border(), point)

  var place = locate_in_ring(@outline, point)
  for at, hole in @holes {
    invariant place == place_in(border_of(@outline, @holes[..at]), point)

    place = match (place, locate_in_ring(hole, point)) {
      (:border, _) | (_, :border) => :border
      (:inside, :outside) | (:outside, :inside) => :inside
      else => :outside
    }
  }

  place
}

// A point is inside a ring if an odd number of its edges pass below the point.
fn locate_in_ring(ring: [Point], point: Point) -> Place {
  claim result == place_in(sides_of(ring), point)

  spec sides = sides_of(ring)
  var is_inside = false
  for at, start in ring {
    invariant is_inside == encloses(sides[..at], point) and not touches(sides[..at], point)

    end = ring.get(at + 1) else ring[0]
    prove sides[at] == Segment { start, end }
    if start == point or end == point { return :border }
    starts_before = is_before(start, point)
    if starts_before == is_before(end, point) { continue }

    line = Line.through(start, end)
    proof plane.side_by_ends(line, start, end, point)
    side = line.side(point)
    if side == 0 { return :border }
    if (side > 0) == starts_before { is_inside = not is_inside }
  }

  if is_inside { :inside } else { :outside }
}

pub spec fn Polygon.covers(self, point: Point) -> Bool { encloses(@border(), point) }

internal spec fn Polygon.border(self) -> [Segment] { border_of(@outline, @holes) }

pub spec fn place_in(border: [Segment], point: Point) -> Place {
  if touches(border, point) {
    :border
  } else if encloses(border, point) {
    :inside
  } else {
    :outside
  }
}

// Whether a stroke is in this place as it passes the point. It's on the border just where it runs
// along a side, so a point where it only touches or crosses one may count as inside or outside.
pub spec fn is_in_place(point: Point, stroke: Segment, place: Place, border: [Segment]) -> Bool {
  opaque

  (place == :border) == runs_along(border, stroke, point)
    and (touches(border, point) or place == place_in(border, point))
}

pub spec fn are_rings(outline: [Point], holes: [List<Point>]) -> Bool {
  outline.size > 0 and every hole in holes { hole.size > 0 }
}

pub spec fn are_named(edges: [Edge], outline: [Point], holes: [List<Point>]) -> Bool {
  every edge in edges {
    edge.origin is :shape(_, _) and source_of(edge.origin, outline, holes, []) == edge.segment()
  }
}

// The side of the shape or the segment of the blade that an origin names, if there is one.
pub spec fn source_of(
  origin: Origin,
  outline: [Point],
  holes: [List<Point>],
  strokes: [Segment],
) -> Segment? {
  match origin {
    :shape(:outline, at) => side_at(outline, at)
    :shape(:hole(hole), at) => if hole < holes.size { side_at(holes[hole], at) } else { none }
    :blade(at) => strokes.get(at)
  }
}
