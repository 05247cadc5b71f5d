// What a piece looks like from within one hull.

import ./bounds { Hull, Span, Spot }

// Only the edges that meet a hull can come between two of its points. So these edges, and one point
// whose place is known, are enough to place any other.
pub type Vantage {
  spot: Spot,
  pub readonly is_inside: Bool,  // As in `encloses`, a spot on an edge counts with what's below it.
  near: List<Size>,              // Positions in the piece's border.
}

pub spec fn Vantage.is_of(self, border: [Span]) -> Bool {
  every edge in @near { edge < border.size }
}

// The spot is in the hull.
pub fn Vantage.new(spot: Spot, hull: Hull, border: [Span]) -> Vantage {
  claim result.is_of(border)

  var near = List<Size>()
  for at, edge in border {
    if hull.meets_span(edge) { near.push(at) }
  }

  Vantage { spot, is_inside: border.count(edge => is_above(spot, edge)) % 2 == 1, near }
}

// Moves to a spot in a smaller hull, within its own.
pub fn Vantage.moved(self, spot: Spot, hull: Hull, border: [Span]) -> Vantage {
  proved require @is_of(border)
  claim result.is_of(border)

  near = @near.filter(edge => hull.meets_span(border[edge]))
  Vantage { spot, is_inside: @encloses(spot, border), near }
}

// If so, the hull is wholly inside the piece, or wholly outside.
pub fn Vantage.is_clear(self) -> Bool { @near.is_empty() }

// Whether a stroke in the hull is in the piece, or touches it.
pub fn Vantage.is_reached_by(self, stroke: Span, border: [Span]) -> Bool {
  proved require @is_of(border)

  @near.any(edge => border[edge].meets(stroke)) or @encloses(stroke.left, border)
}

fn Vantage.encloses(self, spot: Spot, border: [Span]) -> Bool {
  proved require @is_of(border)

  (left, right) = if spot.is_before(@spot) { (spot, @spot) } else { (@spot, spot) }
  @is_inside != (@near.count(edge => comes_between(border[edge], left, right)) % 2 == 1)
}

// Take the area directly below the path from left to right. An edge with just one end in that area
// gets there by passing below one of the path's ends, or else across the path.
fn comes_between(edge: Span, left: Spot, right: Spot) -> Bool {
  enters = (edge.left.level(left, right) < 0) != (edge.right.level(left, right) < 0)
  enters != (is_above(left, edge) != is_above(right, edge))
}

fn is_above(spot: Spot, edge: Span) -> Bool { spot.level(edge.left, edge.right) > 0 }
