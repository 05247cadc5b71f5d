// What a piece looks like from within one hull.

import ../../quick/quick_hull { QuickHull }
import ../../quick/quick_point { QuickPoint }
import ../../quick/quick_track { QuickTrack }

// Only the edges that meet a hull can come between two of its points. So these edges, and one point
// whose place is known, are enough to place any other.
pub type Vantage {
  point: QuickPoint,
  // As in `encloses`, a point on an edge counts with what's below it.
  pub readonly is_inside: Bool,
  near: List<Size>,  // Positions in the piece's border.
}

pub spec fn Vantage.is_of(self, border: [QuickTrack]) -> Bool {
  every edge in @near { edge < border.size }
}

// The point is in the hull.
pub fn Vantage.new(point: QuickPoint, hull: QuickHull, border: [QuickTrack]) -> Vantage {
  claim result.is_of(border)

  var near = List<Size>()
  for at, edge in border {
    if hull.may_meet(edge) { near.push(at) }
  }

  Vantage { point, is_inside: border.count(edge => edge.passes_below(point)) % 2 == 1, near }
}

// Moves to a point in a smaller hull, within its own.
pub fn Vantage.moved(self, point: QuickPoint, hull: QuickHull, border: [QuickTrack]) -> Vantage {
  proved require @is_of(border)
  claim result.is_of(border)

  near = @near.filter(edge => hull.may_meet(border[edge]))
  Vantage { point, is_inside: @encloses(point, border), near }
}

// If so, the hull is wholly inside the piece, or wholly outside.
pub fn Vantage.is_clear(self) -> Bool { @near.is_empty() }

// Whether a stroke in the hull is in the piece, or touches it.
pub fn Vantage.is_reached_by(self, stroke: QuickTrack, border: [QuickTrack]) -> Bool {
  proved require @is_of(border)

  @near.any(edge => border[edge].meets(stroke)) or @encloses(stroke.left, border)
}

fn Vantage.encloses(self, point: QuickPoint, border: [QuickTrack]) -> Bool {
  proved require @is_of(border)

  (left, right) = if point.is_before(@point) { (point, @point) } else { (@point, point) }
  @is_inside != (@near.count(edge => comes_between(border[edge], left, right)) % 2 == 1)
}

// Take the area directly below the path from left to right. An edge with just one end in that area
// gets there by passing below one of the path's ends, or else across the path.
fn comes_between(edge: QuickTrack, left: QuickPoint, right: QuickPoint) -> Bool {
  enters = (edge.left.level(left, right) < 0) != (edge.right.level(left, right) < 0)
  enters != (edge.passes_below(left) != edge.passes_below(right))
}
