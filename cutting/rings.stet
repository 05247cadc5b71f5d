// Rings of edges. A cut's Edges and a board's BoardEdges differ only in their origins, so what's
// said or done here serves both.

import ../exact/plane { Point }
import ../exact/shapes { Segment, can_be_joined, side_at }
import ./polygon { Ring }

internal trait RingEdge {
  segment(self) -> Segment uses nothing
  has_origin_of(self, other: Self) -> Bool uses nothing

  // Moves its end to the end of the next edge.
  take_in(edit self, take next: Self) uses nothing

  // Whether its origin is this side of the shape.
  spec names_side(self, ring: Ring, side: Int) -> Bool
}

// Adds an edge to a ring that's being built. Neighbors with one origin become one edge.
internal fn extend<E: RingEdge + Owned>(edit edges: List<E>, take part: E) {
  spec added = (old part).segment()

  proved require is_chain(edges)
  proved require if edges.last() is some(last) {
    last.segment().end == added.start
      and (if last.has_origin_of(part) {
        can_be_joined(last.segment().start, added.start, added.end)
      })
  }

  claim is_chain(edges) and edges.size > 0 and edges[edges.size - 1].segment().end == added.end
  claim edges[0].segment().start == ((old edges).first() else old part).segment().start
  claim every point: Point {
    count_below(edges, point) % 2
      == (count_below(old edges, point) + Int(added.passes_below(point))) % 2
  }

  if edit edges.last() is some(last) and last.has_origin_of(part) {
    last.take_in(part)
  } else {
    edges.push(part)
  }
}

// Each edge ends where the next one starts, and the last where the first does.
internal spec fn is_ring<E: RingEdge>(edges: [E]) -> Bool {
  edges.size > 0
    and is_chain(edges)
    and edges[edges.size - 1].segment().end == edges[0].segment().start
}

internal spec fn is_chain<E: RingEdge>(edges: [E]) -> Bool {
  every at in 1..edges.size { edges[at - 1].segment().end == edges[at].segment().start }
}

// The edges are the ring's sides, in order, and each has its own number as its origin.
internal spec fn go_around<E: RingEdge>(edges: [E], ring: Ring, points: [Point]) -> Bool {
  edges.size == points.size and every at, edge in edges {
    edge.segment() == side_at(points, at) and edge.names_side(ring, at)
  }
}

internal spec fn corners<E: RingEdge>(ring: [E]) -> [Point] {
  ring.map(edge => edge.segment().start)
}

internal spec fn segments_of<E: RingEdge>(edges: [E]) -> [Segment] {
  edges.map(edge => edge.segment())
}

internal spec fn count_below<E: RingEdge>(edges: [E], point: Point) -> Int {
  edges.count(edge => edge.segment().passes_below(point))
}
