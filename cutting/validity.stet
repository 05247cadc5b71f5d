// Refuses rings that don't bound one connected area. With those, it would be a guess which side of
// an edge is inside, or which edge a piece's border came from.

part of polygon

pub type InvalidPolygon =
  | too_few_corners(Ring)
  | edges_overlap(Origin, Origin)
  | edges_cross(Point)
  | misplaced_hole(Size)
  | disconnected

pub InvalidPolygon is Shown {
  fn text(self) -> Text {
    match self {
      :too_few_corners(ring) => "{ring} has fewer than three corners"
      :edges_overlap(first, second) => "{first} runs along {second}"
      :edges_cross(point) => "the polygon's edges cross at {point}"
      :misplaced_hole(hole) => "hole {hole} reaches outside the outline, or into another hole"
      :disconnected => "the rings touch in a way that splits the polygon into separate parts"
    }
  }
}

fn check_size(ring: Ring, points: [Point]) fails InvalidPolygon {
  claim if succeeds {
    any at in 0..points.size { has_length(points, at) }
  }

  var corners = 0
  for at, point in points {
    if point != (points.get(at + 1) else points[0]) { corners += 1 }
  }

  if corners < 3 { fail :too_few_corners(ring) }
}

data Layout { is_clockwise: Bool, is_connected: Bool }

// Going up from below the polygon, each edge has to lead alternately into it and out of it. That's
// checked during the sweep, so a scribble is refused before all of its crossings have been found.
fn check_layout(edges: [Edge]) -> Layout fails InvalidPolygon {
  proved require are_numbered(edges)
  proved require any edge in edges {
    edge.origin is :shape(:outline, _) and edge.start != edge.end
  }

  segments = edges.map(edge => edge.segment())
  var sweep = Sweep(segments), windings = Map<Ring, Bool>(), is_inside_above = List<Bool>()

  // Where an edge was first found to lead the wrong way. The crossing that turned it around may be
  // further to the right.
  var twist: Point? = none
  loop {
    invariant sweep.arrangement.is_of(segments)
      and is_inside_above.size == sweep.arrangement.links.size
    invariant have_windings(sweep.arrangement.links, edges, windings)
    decreases sweep.remaining()

    if not sweep.advance() { break }
    graph = sweep.arrangement
    check_new_links(graph, edges, edit windings, edit is_inside_above, edit twist)

    point = graph.vertices[graph.vertices.size - 1]
    if twist is not none and cross_at(point, graph, edges) { fail :edges_cross(point) }
  }

  // That each twist leads to a crossing is only tested, so the refusal doesn't depend on it.
  if twist is some(point) { fail :edges_cross(point) }

  prove every at, edge in edges {
    if edge.origin is :shape(:outline, _) and edge.start != edge.end { windings.has(:outline) }
  } by {
    sweep.history.covers(at, sweep.arrangement.tracks[at].right)
  }

  Layout {
    is_clockwise: windings[:outline],
    is_connected: is_connected(Faces.of(sweep.arrangement), is_inside_above),
  }
}

// A ring may cross itself just where it crosses another, as when a bow-tie hole is half outside the
// outline. The areas around that point are still in and out by turns, so the stray half passes for
// a separate part. It only shows when the ring is checked alone.
fn check_alone(ring: [Point]) fails InvalidPolygon {
  proved require any at in 0..ring.size { has_length(ring, at) }

  _ = check_layout(all_edges(ring, []))
}

// Checks the links that leave the latest vertex. `windings` says whether each ring runs clockwise.
fn check_new_links(
  graph: Arrangement,
  edges: [Edge],
  edit windings: Map<Ring, Bool>,
  edit is_inside_above: List<Bool>,
  edit twist: Point?,
) fails InvalidPolygon {
  proved require edges.size == graph.tracks.size and are_numbered(edges)
  proved require graph.vertices.size > 0 and is_inside_above.size <= graph.links.size
  proved require have_windings(graph.links[..is_inside_above.size], edges, windings)
  claim if succeeds {
    is_inside_above.size == graph.links.size and have_windings(graph.links, edges, windings)
  }

  first_new = is_inside_above.size
  for number in first_new..graph.links.size {
    invariant is_inside_above.size == number
      and have_windings(graph.links[..number], edges, windings)

    link = graph.links[number]
    if link.segments is [first, second, ..] {
      fail :edges_overlap(edges[first].origin, edges[second].origin)
    }

    edge = edges[link.segments[0]]
    :shape(ring, _) = edge.origin else never
    runs_leftward = not edge.segment().runs_rightward()

    // A ring encloses what's just above its first link.
    is_first = not windings.has(ring)
    encloses_above = windings.get_or_insert(ring, runs_leftward) == runs_leftward
    leads_in = encloses_above == (ring == :outline)
    is_inside_below = link.beneath is some(beneath) and is_inside_above[beneath]
    if leads_in == is_inside_below and twist is none {
      if is_first and ring is :hole(hole) { fail :misplaced_hole(hole) }
      twist = graph.vertices[graph.vertices.size - 1]
    }

    is_inside_above.push(leads_in)
  }
}

// Whether rings cross at the latest vertex. Each pass through it has two darts, and if the passes
// only touch, those nest like brackets.
fn cross_at(point: Point, graph: Arrangement, edges: [Edge]) -> Bool {
  proved require edges.size == graph.tracks.size and are_numbered(edges)

  var open = List<Size>()
  for dart in graph.last_wheel {
    pass = exit_from(point, graph.links[dart.link()].segments[0], edges)
    if open.last() == pass { _ = open.pop() } else { open.push(pass) }
  }

  not open.is_empty()
}

// Follows a ring from an edge that has the point, and returns the edge by which it leaves.
fn exit_from(point: Point, edge: Size, edges: [Edge]) -> Size {
  proved require edge < edges.size and are_numbered(edges)

  var at: Size = edge
  for _ in edges {
    if edges[at].end != point { break }
    :shape(_, side) = edges[at].origin else never
    ring_goes_on = edges.get(at + 1)?.origin is some(:shape(_, next)) and next > 0
    at = if ring_goes_on { at + 1 } else { at - side }
  }

  at
}

fn is_connected(faces: Faces, is_inside_above: [Bool]) -> Bool {
  proved require 2 * is_inside_above.size <= faces.labels.size

  for link, is_above in is_inside_above {
    inner_side = if is_above { Dart.rightward(link) } else { Dart.leftward(link) }
    if faces.left_of(inner_side) != faces.left_of(Dart.rightward(0)) { return false }
  }

  true
}

spec fn has_length(ring: [Point], at: Int) -> Bool {
  opaque

  side_at(ring, at) is some(side) and side.start != side.end
}

spec fn are_numbered(edges: [Edge]) -> Bool {
  every at, edge in edges { edge.origin is :shape(_, side) and side <= at }
}

spec fn have_windings(links: [Link], edges: [Edge], windings: Map<Ring, Bool>) -> Bool {
  every link in links {
    every at in link.segments {
      edges.get(at)?.origin is some(:shape(ring, _)) and windings.has(ring)
    }
  }
}
