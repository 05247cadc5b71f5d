// What a finished sweep shows about the links that a vertical line meets, wherever that line is.

part of history

// How many vertices come before the point.
spec fn rank(vertices: [Point], point: Point) -> Int {
  opaque

  claim 0 <= result <= vertices.size
  claim result == 0 or precedes(vertices[result - 1], point)
  claim result == vertices.size or not precedes(vertices[result], point)

  vertices.find_where(vertex => not precedes(vertex, point)) else vertices.size
}

// The links that were active as the sweep line came up to the point, from bottom to top.
pub spec fn History.column(self, point: Point) -> [Size] {
  active_before(@visits, rank(@graph.vertices, point))
}

pub proof fn History.closes_all(self) {
  require @is_finished()
  claim @active().is_empty()
  claim every link in 0..@graph.links.size { not @graph.is_open(link) }

  sweep.segments_are_active(@active(), @graph.links, @graph.tracks, @graph.vertices.last())
}

proof fn History.before_vertex(self, vertex: Int) {
  spec active = active_before(@visits, vertex)

  require @is_finished(), 0 <= vertex <= @visits.size

  claim reach(active, @graph, vertex)
  claim carries_the_active(active, @graph.links, @graph.tracks, @graph.vertices.get(vertex - 1))

  if vertex < @visits.size {
    prove @visits[vertex].active == active and @visits[vertex].happened(@graph, vertex)
  }
}

pub proof fn History.column_has_links(self, point: Point) {
  require @is_finished()
  claim every link in @column(point) { link < @graph.links.size }
  claim every link in 0..@graph.links.size {
    @column(point).count_of(link) == Int(@graph.spans(link, point))
  }

  vertex = rank(@graph.vertices, point)
  @closes_all()
  @before_vertex(vertex)
}

pub proof fn History.column_has_segments(self, point: Point) {
  require @is_finished()
  claim every segment, track in @graph.tracks {
    use_count(@column(point), @graph.links, segment) == Int(track.spans(point))
  }

  vertex = rank(@graph.vertices, point)
  @before_vertex(vertex)
  if vertex < @visits.size { prove @visits[vertex].happened(@graph, vertex) }
  prove every track in @graph.tracks {
    track.spans(point) == track.is_active(@graph.vertices.get(vertex - 1))
  }
}

pub proof fn History.column_is_in_order(self, point: Point) {
  require @is_finished()
  claim arrive_in_order(@column(point), @graph.links, point)

  (vertex, column, links) = (rank(@graph.vertices, point), @column(point), @graph.links)
  @closes_all()
  if 0 < vertex < @visits.size {
    (start, end) = (@graph.vertices[vertex - 1], @graph.vertices[vertex])
    prove @visits[vertex].active == column and @visits[vertex].happened(@graph, vertex)
    prove leave_in_order(column, links, start) and arrive_in_order(column, links, end)
    prove every at in 1..column.size {
      is_under_before(links[column[at - 1]].line, links[column[at]].line, point)
    } by {
      plane.stay_in_order(links[column[at - 1]].line, links[column[at]].line, start, point, end)
    }
  }
}

// A segment's links leave no gaps.
pub proof fn History.covers(self, segment: Size, point: Point) {
  require @is_finished(), segment < @graph.tracks.size, @graph.tracks[segment].spans(point)
  claim any number, link in @graph.links {
    link.segments.has(segment) and @graph.spans(number, point)
  }

  @column_has_links(point)
  @column_has_segments(point)
  sweep.used_if_listed(@column(point), @graph.links, segment)
}

// A segment's links don't overlap, and their numbers go from left to right.
pub proof fn History.lines_up(self, segment: Size, earlier: Size, later: Size) {
  require @is_finished(), earlier < later < @graph.links.size
  require @graph.links[earlier].segments.has(segment), @graph.links[later].segments.has(segment)
  claim @graph.right_of(earlier) <= @graph.left_of(later)

  vertex = @graph.left_of(later) + 1
  active = active_before(@visits, vertex)
  @before_vertex(vertex)
  both_are_counted(active, @graph.links, segment, earlier, later)
}

proof fn both_are_counted(numbers: [Size], links: [Link], segment: Size, a: Size, b: Size) {
  require a < b < links.size, links[a].segments.has(segment), links[b].segments.has(segment)
  claim use_count(numbers, links, segment) >= numbers.count_of(a) + numbers.count_of(b)

  if numbers.size > 0 {
    both_are_counted(numbers[..numbers.size - 1], links, segment, a, b)
  }
}

pub proof fn History.lists_once(self, link: Size, segment: Size) {
  require @is_finished(), link < @graph.links.size, segment < @graph.tracks.size
  claim @graph.links[link].segments.count_of(segment) <= 1

  vertex = @graph.left_of(link) + 1
  active = active_before(@visits, vertex)
  @before_vertex(vertex)
  prove active.count_of(link) == 1 and use_count(active, @graph.links, segment) <= 1
  prove active.has(link) and sweep.uses_in(link, @graph.links, segment) <= 1
}

pub proof fn History.lies_within(self, link: Size, segment: Size) {
  require @is_finished(), link < @graph.links.size, @graph.links[link].segments.has(segment)
  claim @graph.lies_within(link, segment)

  @closes_all()
  prove @graph.links[link].may_reach(@graph.extent(link).start, @graph.tracks)
  prove @graph.links[link].may_reach(@graph.extent(link).end, @graph.tracks)
}

// Links that come to the same point have different slopes.
pub proof fn History.converge(self, point: Point, lower: Int, upper: Int) {
  spec column = @column(point)

  require @is_finished(), 0 <= lower < upper < column.size
  require @side(column[lower], point) == 0, @side(column[upper], point) == 0

  claim max(column[lower], column[upper]) < @graph.links.size
    and @graph.links[column[upper]].line.turn_to(@graph.links[column[lower]].line) > 0

  links = @graph.links
  @column_is_in_order(point)
  sweep.sides_descend(column, links, point)
  plane.pass_in_order(links[column[upper - 1]].line, links[column[upper]].line, point)
  if lower < upper - 1 {
    @converge(point, lower, upper - 1)
    plane.slopes_are_ordered(
      links[column[upper]].line,
      links[column[upper - 1]].line,
      links[column[lower]].line,
    )
  }
}

// Two links that come to the point along the line through a and b are the same link.
pub proof fn History.has_one_link_along(
  self,
  link: Size,
  other: Size,
  a: Point,
  b: Point,
  point: Point,
) {
  require @is_finished(), @graph.spans(link, point), @graph.spans(other, point), a != b
  require @side(link, a) == 0, @side(link, b) == 0, @side(other, a) == 0, @side(other, b) == 0
  require @side(link, point) == 0
  claim link == other

  (column, first, second) = (@column(point), @graph.links[link].line, @graph.links[other].line)
  @column_has_links(point)
  plane.side_by_points(first, a, b, point)
  plane.side_by_points(second, a, b, point)
  plane.cross_only_once(first, second, a, b)
  if column.find_where(each => each == link) is some(i)
      and column.find_where(each => each == other) is some(j)
      and i != j {
    @converge(point, min(i, j), max(i, j))
  }
}
