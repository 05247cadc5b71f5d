// Polygons with holes, and the names of their edges.

part validity

import ../exact/area { area_between, shoelace_area }
import ../exact/fraction { Fraction }
import ../exact/plane { Line, Point, is_before }
import ../exact/shapes { Segment }
import ./darts { Dart }
import ./faces { Faces }
import ./sweep { Sweep }

// Names an edge of the caller's input. Edge n of a ring or a blade runs from its point n to the
// next one, counting from 0 in the order that the caller gave them.
pub type Origin = shape(Ring, Size) | blade(Size)

pub type Ring = outline | hole(Size)

pub Ring is Shown {
  fn text(self) -> Text {
    match self {
      :outline => "the outline"
      :hole(hole) => "hole {hole}"
    }
  }
}

pub Origin is Shown {
  fn text(self) -> Text {
    match self {
      :shape(ring, edge) => "edge {edge} of {ring}"
      :blade(segment) => "segment {segment} of the blade"
    }
  }
}

pub data Edge { start: Point, end: Point, origin: Origin }

internal fn Edge.segment(self) -> Segment { Segment { start: @start, end: @end } }

pub type Place = inside | outside | border

// A connected area. Its rings are kept just as they were given.
pub type Polygon {
  pub readonly outline: List<Point>,
  pub readonly holes: List<List<Point>>,
  pub readonly is_clockwise: Bool,  // Which way the outline runs, if y points up.
}

pub Polygon is Equal

// Each ring may run either way, and its last point is joined to its first. A point may be repeated,
// and rings may touch themselves and each other at single points.
pub fn Polygon.new(take outline: List<Point>, take holes: List<List<Point>> = []) -> Polygon
    fails InvalidPolygon {
  check_size(:outline, outline)
  for hole, points in holes { check_size(:hole(hole), points) }

  windings = check_layout(all_edges(outline, holes))
  is_clockwise = windings.get(:outline) else panic("the outline has edges")
  Polygon { outline, holes, is_clockwise }
}

// This is for a piece, whose rings are valid because of how they were traced.
internal fn Polygon.unchecked(
  take outline: List<Point>,
  take holes: List<List<Point>>,
  is_clockwise: Bool,
) -> Polygon {
  Polygon { outline, holes, is_clockwise }
}

// Returns the outline's edges, and then those of each hole.
pub fn Polygon.edges(self) -> List<Edge> { all_edges(@outline, @holes) }

fn all_edges(outline: [Point], holes: [List<Point>]) -> List<Edge> {
  var edges = ring_edges(:outline, outline)
  for hole, points in holes { edges.append(ring_edges(:hole(hole), points)) }
  edges
}

internal fn ring_edges(ring: Ring, points: [Point]) -> List<Edge> {
  List.filled_by(points.size, at => Edge {
    start: points[at],
    end: points[(at + 1) % points.size],
    origin: :shape(ring, at),
  })
}

// Returns the exact area, without the holes.
pub fn Polygon.area(self) -> Fraction {
  claim result.value().is_same(shoelace_area(@outline, @holes))

  area_between(@outline, @holes)
}

// Says where a point is. A point in a hole is outside.
pub fn Polygon.locate(self, point: Point) -> Place {
  for hole in @holes {
    match locate_in_ring(hole, point) {
      :inside => return :outside
      :border => return :border
      :outside => {}
    }
  }

  locate_in_ring(@outline, point)
}

// A point is inside a ring if an odd number of its edges pass below the point.
fn locate_in_ring(ring: [Point], point: Point) -> Place {
  var is_inside = false
  for at, start in ring {
    if start == point { return :border }
    end = ring[(at + 1) % ring.size]
    starts_before = is_before(start, point)
    if starts_before == is_before(end, point) { continue }

    side = Line.through(start, end).side(point)
    if side == 0 { return :border }
    if (side > 0) == starts_before { is_inside = not is_inside }
  }

  if is_inside { :inside } else { :outside }
}
