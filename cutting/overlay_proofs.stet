// Why the overlay's idea of inside, outside and border is right at every point.

part of overlay

spec fn sides_in(link: Link, side_count: Size) -> Int {
  link.segments.count(edge => edge < side_count)
}

// Each link leads in or out if an odd number of the polygon's sides run along it.
spec fn toggle_at_sides(shades: [Bool], links: [Link], side_count: Size) -> Bool {
  every number, link in links {
    toggles(number, shades) == (sides_in(link, side_count) % 2 == 1)
  }
}

// The sweep began with these sides, and they're closed rings.
spec fn starts_with(history: History, border: [Segment]) -> Bool {
  history.is_finished()
    and border.size <= history.graph.tracks.size
    and (every at, side in border { history.graph.tracks[at].joins(side.start, side.end) })
    and every point: Point { border.count(side => side.spans(point)) % 2 == 0 }
}

// Whether the edge is one of the polygon's, and the point's side of it is at least `least`.
spec fn is_side_under(
  edge: Int,
  tracks: [Track],
  side_count: Size,
  point: Point,
  least: Int,
) -> Bool {
  edge < side_count and tracks.get(edge) is some(track) and track.line.side_of(point) >= least
}

spec fn edges_in(column: [Size], links: [Link]) -> [Size] {
  last = column.last() else return []
  edges_in(column[..column.size - 1], links)
    + if links.get(last) is some(link) { link.segments } else { [] }
}

proof fn counts_edges(column: [Size], links: [Link], edge: Size) {
  claim edges_in(column, links).count_of(edge) == use_count(column, links, edge)

  if column.size > 0 { counts_edges(column[..column.size - 1], links, edge) }
}

proof fn toggles_by_edges(
  history: History,
  column: [Size],
  shades: [Bool],
  side_count: Size,
  point: Point,
  least: Int,
) {
  spec graph = history.graph

  require toggle_at_sides(shades, graph.links, side_count),
    every link in column { link < graph.links.size }

  claim every edge in edges_in(column, graph.links) { edge < graph.tracks.size }
  claim column.count(link => toggles(link, shades) and history.side(link, point) >= least) % 2
    == edges_in(column, graph.links)
        .count(edge => is_side_under(edge, graph.tracks, side_count, point, least))
      % 2

  if column.last() is some(last) {
    toggles_by_edges(history, column[..column.size - 1], shades, side_count, point, least)
    link = graph.links[last]

    prove link.segments.count(edge => is_side_under(edge, graph.tracks, side_count, point, least))
      == if history.side(last, point) >= least { sides_in(link, side_count) } else { 0 }
  }
}

proof fn toggles_by_sides(
  history: History,
  border: [Segment],
  shades: [Bool],
  point: Point,
  only_below: Bool,
) {
  spec least = if only_below { 1 } else { -1 }

  require starts_with(history, border), toggle_at_sides(shades, history.graph.links, border.size)

  claim history.column(point)
        .count(link => toggles(link, shades) and history.side(link, point) >= least)
      % 2
    == border.count(side => is_met(side, point, only_below)) % 2

  (graph, column) = (history.graph, history.column(point))
  toggles_by_edges(history, column, shades, border.size, point, least)
  counting.count_by_value(
    edges_in(column, graph.links),
    graph.tracks.size,
    edge => is_side_under(edge, graph.tracks, border.size, point, least),
  )
  tallies_sides(history, border, point, only_below, graph.tracks.size)
}

spec fn is_met(side: Segment, point: Point, only_below: Bool) -> Bool {
  if only_below { side.passes_below(point) } else { side.spans(point) }
}

proof fn tallies_sides(
  history: History,
  border: [Segment],
  point: Point,
  only_below: Bool,
  limit: Size,
) {
  spec graph = history.graph
  spec least = if only_below { 1 } else { -1 }

  require starts_with(history, border), limit <= graph.tracks.size

  claim counting.tally(
    edges_in(history.column(point), graph.links),
    limit,
    edge => is_side_under(edge, graph.tracks, border.size, point, least),
  ) == border[..min(limit, border.size)].count(side => is_met(side, point, only_below))

  if limit == 0 { return }
  last = limit - 1
  tallies_sides(history, border, point, only_below, last)
  history.column_has_segments(point)
  counts_edges(history.column(point), graph.links, last)
  if last < border.size and border[last].spans(point) {
    border[last].lies_along(graph.tracks[last].line, point)
  }
}

proof fn shades_the_inside(history: History, border: [Segment], shades: [Bool]) {
  require starts_with(history, border), is_grounded(shades, history.graph)
  require toggle_at_sides(shades, history.graph.links, border.size)
  claim shows_the_inside(shades, history, border)

  prove every point: Point {
    history.column(point).count(link => toggles(link, shades)) % 2 == 0
  } by {
    toggles_by_sides(history, border, shades, point, false)
    count_same(
      history.column(point),
      link => toggles(link, shades),
      link => toggles(link, shades) and history.side(link, point) >= -1,
    )
  }

  history.shades_by_face(shades)
  prove every point: Point {
    shades.get(history.dart_under(point)) == encloses(border, point)
  } by {
    toggles_by_sides(history, border, shades, point, true)
    history.shade_by_toggles(point, shades)
  }
}

// What `place_of` says of a link is true at each of its points.
pub proof fn Overlay.place_is_true(self, link: Size, edge: Size, point: Point) {
  spec graph = @arrangement

  require link < graph.links.size, graph.links[link].segments.has(edge)
  require graph.spans(link, point), graph.tracks[edge].has(point)

  claim is_in_place(point, @edges[edge].segment(), @place_at(link), @border)

  @history.column_has_links(point)
  column = @history.column(point)
  prove every at, side in @border {
    graph.links[link].segments.has(at)
      == (side.spans(point) and side.is_in_line_with(@edges[edge].segment()))
  }

  prove @is_border[link] == graph.links[link].segments.any(each => each < @side_count)
  if graph.links[link].segments.first_where(each => each < @side_count) is some(side) {
    @shares_link(link, edge, side, point)
  }

  prove @is_border[link] == runs_along(@border, @edges[edge].segment(), point)

  if not touches(@border, point) {
    prove every other in column {
      @history.side(other, point) != 0 or sides_in(graph.links[other], @side_count) == 0
    } by {
      @has_no_side(other, point)
    }

    @history.shade_on_link(link, point, @is_inside_on_left)
  }
}

proof fn Overlay.has_no_side(self, link: Size, point: Point) {
  spec graph = @arrangement

  require graph.spans(link, point), not touches(@border, point)

  claim @history.side(link, point) != 0 or sides_in(graph.links[link], @side_count) == 0

  prove every edge in graph.links[link].segments {
    @history.side(link, point) != 0 or edge >= @side_count
  } by {
    @history.lies_within(link, edge)
    graph.tracks[edge].matches(@border[edge], point)
  }
}

proof fn Overlay.shares_link(self, link: Size, edge: Size, side: Size, point: Point) {
  spec graph = @arrangement

  require link < graph.links.size, graph.links[link].segments.has(edge), side < @side_count
  require graph.spans(link, point), graph.tracks[edge].has(point)

  claim graph.links[link].segments.has(side)
    == (@border[side].spans(point) and @border[side].is_in_line_with(@edges[edge].segment()))

  (line, track) = (graph.tracks[edge].line, graph.tracks[side])
  @history.lies_within(link, edge)
  plane.side_by_points(line, @edges[edge].start, @edges[edge].end, track.left)
  plane.side_by_points(line, @edges[edge].start, @edges[edge].end, track.right)
  if graph.links[link].segments.has(side) {
    @history.lies_within(link, side)
  } else if track.spans(point)
      and line.side_of(track.left) == 0
      and line.side_of(track.right) == 0 {
    @history.covers(side, point)
    prove every number, other in graph.links {
      not (other.segments.has(side) and graph.spans(number, point))
    } by {
      @history.has_one_link_along(link, number, track.left, track.right, point)
    }
  }
}
