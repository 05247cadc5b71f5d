// Finds each stroke's route, which is the darts of an overlay that it runs along.

import ../exact/plane { Point, precedes }
import ../exact/shapes { Segment }
import ./dividing/legs { Leg, add_leg, are_legs, is_part, keeps_place, lead_to }
import ./overlay { Overlay }
import ./polygon { is_in_place }
import ./sweep/arrangement { Link }
import ./sweep/darts { Dart, backward }

// Returns each stroke's darts, in the order that the blade passes them.
pub fn find_routes(overlay: Overlay) -> List<List<Dart>> {
  claim result.size == overlay.edges.size - overlay.side_count
  claim every at, route in result {
    is_route(route, overlay.edges[overlay.side_count + at].segment(), overlay)
  }

  var routes = rightward_routes(overlay)
  spec rightward = routes
  for at in 0..routes.size {
    invariant routes.size == rightward.size
      and every later in at..routes.size { routes[later] == rightward[later] }
    invariant every done in 0..at {
      is_route(routes[done], overlay.edges[overlay.side_count + done].segment(), overlay)
    }

    edge = overlay.side_count + at
    if not overlay.edges[edge].segment().runs_rightward() { routes[at] = backward(routes[at]) }
    proof route_is_true(routes[at], rightward[at], edge, overlay)
  }

  routes
}

// Returns each stroke's legs. A leg takes in all the darts in a row that are in one place.
pub fn find_legs(overlay: Overlay) -> List<List<Leg>> {
  claim result.size == overlay.edges.size - overlay.side_count
  claim every at, each in result {
    are_legs(each, overlay.edges[overlay.side_count + at].segment(), overlay.border)
  }

  routes = find_routes(overlay)
  List.filled_by(routes.size, at => legs_along(routes[at], overlay.side_count + at, overlay))
}

fn legs_along(route: [Dart], edge: Size, overlay: Overlay) -> List<Leg> {
  spec stroke = overlay.edges[edge].segment()

  proved require edge < overlay.edges.size and is_route(route, stroke, overlay)
  claim are_legs(result, stroke, overlay.border)

  var found = List<Leg>()
  found.reserve(1)  // Most strokes have just one.
  for at, dart in route {
    invariant lead_to(found, dart_start(route, at, stroke, overlay), stroke, overlay.border)

    prove has_true_dart(route, at, stroke, overlay)
    spec end = dart_start(route, at + 1, stroke, overlay)
    add_leg(
      edit found,
      overlay.place_of(dart),
      if at == 0 { overlay.edges[edge].start } else { overlay.start_of(dart) },
      proof_only(end),
      proof_only(stroke),
      overlay.border,
    )
  }

  found
}

fn rightward_routes(overlay: Overlay) -> List<List<Dart>> {
  spec links = overlay.arrangement.links

  claim result.size == overlay.edges.size - overlay.side_count
  claim every at, route in result {
    lists_links(route, overlay.side_count + at, links, links.size)
  }

  first = overlay.side_count
  var routes = List.filled(overlay.edges.size - first, List<Dart>())
  for number, link in overlay.arrangement.links {
    invariant every at, route in routes { lists_links(route, first + at, links, number) }

    for index, edge in link.segments {
      invariant every at, route in routes {
        lists_links(route, first + at, links, number + Int(link.segments[..index].has(first + at)))
      }

      proof overlay.history.lists_once(number, edge)
      prove not link.segments[..index].has(edge)
      if edge >= first { routes[edge - first].push(Dart.rightward(number)) }
    }
  }

  routes
}

// The darts are, in order, those of the first `count` links that this edge runs along.
spec fn lists_links(darts: [Dart], edge: Size, links: [Link], count: Int) -> Bool {
  count <= links.size
    and (every dart in darts {
      dart.is_rightward() and dart.link() < count and links[dart.link()].segments.has(edge)
    })
    and (every number in 0..count {
      if links[number].segments.has(edge) {
        any dart in darts { dart.link() == number }
      }
    })
    and every later in 0..darts.size {
      every earlier in 0..later { darts[earlier].number < darts[later].number }
    }
}

// The darts divide the stroke into parts, which lead from its start to its end.
pub spec fn is_route(route: [Dart], stroke: Segment, overlay: Overlay) -> Bool {
  opaque

  route.is_empty() == (stroke.start == stroke.end)
    and every at in 0..route.size { has_true_dart(route, at, stroke, overlay) }
}

// The route's dart at this position is a part of the stroke, and is in the place that it says.
pub spec fn has_true_dart(route: [Dart], at: Int, stroke: Segment, overlay: Overlay) -> Bool {
  (start, end) =
    (dart_start(route, at, stroke, overlay), dart_start(route, at + 1, stroke, overlay))
  overlay.arrangement.has(route[at])
    and is_part(overlay.place_at(route[at].link()), start, end, stroke, overlay.border)
}

pub spec fn dart_start(route: [Dart], at: Int, stroke: Segment, overlay: Overlay) -> Point {
  graph = overlay.arrangement
  if at <= 0 { return stroke.start }
  if route.get(at) is some(dart) and graph.has(dart) {
    graph.vertices[graph.tail(dart)]
  } else {
    stroke.end
  }
}

spec fn is_turned(route: [Dart], rightward: [Dart], edge: Size, overlay: Overlay) -> Bool {
  links = overlay.arrangement.links
  edge < overlay.edges.size
    and lists_links(rightward, edge, links, links.size)
    and if precedes(overlay.edges[edge].start, overlay.edges[edge].end) {
      route == rightward
    } else {
      darts.are_backward(route, rightward)
    }
}

proof fn route_is_true(route: [Dart], rightward: [Dart], edge: Size, overlay: Overlay) {
  require is_turned(route, rightward, edge, overlay)
  claim is_route(route, overlay.edges[edge].segment(), overlay)

  track = overlay.arrangement.tracks[edge]
  if rightward.first() is some(dart) { overlay.history.lies_within(dart.link(), edge) }
  if track.left != track.right { overlay.history.covers(edge, track.right) }
  prove every at in 0..route.size {
    has_true_dart(route, at, overlay.edges[edge].segment(), overlay)
  } by {
    dart_is_true(route, rightward, edge, overlay, at)
  }
}

proof fn dart_is_true(route: [Dart], rightward: [Dart], edge: Size, overlay: Overlay, at: Int) {
  require is_turned(route, rightward, edge, overlay), 0 <= at < route.size
  claim has_true_dart(route, at, overlay.edges[edge].segment(), overlay)

  (graph, stroke) = (overlay.arrangement, overlay.edges[edge].segment())
  index = if precedes(stroke.start, stroke.end) { at } else { route.size - 1 - at }
  extent = graph.extent(rightward[index].link())
  leaves_no_gap(rightward, edge, overlay, index)
  leaves_no_gap(rightward, edge, overlay, index + 1)
  overlay.history.lies_within(rightward[index].link(), edge)
  graph.tracks[edge].matches(stroke, extent.start)
  graph.tracks[edge].matches(stroke, extent.end)
  link = rightward[index].link()
  prove every point: Point {
    if stroke.has(point) and extent.spans(point) {
      is_in_place(point, stroke, overlay.place_at(link), overlay.border)
    }
  } by {
    graph.tracks[edge].matches(stroke, point)
    overlay.place_is_true(link, edge, point)
  }
}

// Each of an edge's links starts where the one before it ends, and they reach both of its ends.
proof fn leaves_no_gap(rightward: [Dart], edge: Size, overlay: Overlay, at: Int) {
  spec graph = overlay.arrangement
  spec gap_start = if at == 0 {
    graph.tracks[edge].left
  } else {
    graph.extent(rightward[at - 1].link()).end
  }

  spec gap_end = if at == rightward.size {
    graph.tracks[edge].right
  } else {
    graph.extent(rightward[at].link()).start
  }

  require edge < graph.tracks.size, lists_links(rightward, edge, graph.links, graph.links.size)
  require 0 <= at <= rightward.size

  claim gap_start == gap_end

  prove every dart in rightward { graph.lies_within(dart.link(), edge) } by {
    overlay.history.lies_within(dart.link(), edge)
  }

  prove every later in 0..rightward.size {
    every earlier in 0..later {
      not precedes(
        graph.extent(rightward[later].link()).start,
        graph.extent(rightward[earlier].link()).end,
      )
    }
  } by {
    overlay.history.lines_up(edge, rightward[earlier].link(), rightward[later].link())
  }

  if precedes(gap_start, gap_end) {
    overlay.history.covers(edge, gap_end)
    prove every dart in rightward { not graph.spans(dart.link(), gap_end) }
  }
}
