// Relates a shading of an arrangement's faces to the points of the plane. A shading has a Bool for
// each dart, and a last one for the unbounded face, which is false.

part of history

pub spec fn is_shading(shades: [Bool], graph: Arrangement) -> Bool {
  is_by_face(shades, graph) and not shades[graph.spokes.size]
}

// The underside of each link has the shade of what's beneath its left end.
pub spec fn is_grounded(shades: [Bool], graph: Arrangement) -> Bool {
  shades.size == graph.spokes.size + 1
    and not shades[graph.spokes.size]
    and every link in 0..graph.links.size { shades[2 * link + 1] == shades[floor_of(graph, link)] }
}

pub spec fn toggles(link: Int, shades: [Bool]) -> Bool {
  shades.get(2 * link) != shades.get(2 * link + 1)
}

// The number of a dart that has the point in its face, or else that of the unbounded face.
pub spec fn History.dart_under(self, point: Point) -> Int {
  if @column(point).get(@depth(point) - 1) is some(link) { 2 * link } else { @graph.spokes.size }
}

spec fn History.depth(self, point: Point) -> Int {
  @column(point).count(link => @side(link, point) > 0)
}

pub spec fn History.side(self, link: Int, point: Point) -> Int {
  if @graph.links.get(link) is some(found) { found.line.side_of(point) } else { 0 }
}

// The shade of the gap under a column's link, as seen from below and from above.
spec fn floor_shade(column: [Size], at: Int, shades: [Bool]) -> Bool {
  column.get(at - 1) is some(link) and shades.get(2 * link) == true
}

spec fn ceiling_shade(column: [Size], at: Int, shades: [Bool]) -> Bool {
  column.get(at) is some(link) and shades.get(2 * link + 1) == true
}

spec fn gap_agrees(column: [Size], at: Int, shades: [Bool]) -> Bool {
  opaque

  floor_shade(column, at, shades) == ceiling_shade(column, at, shades)
}

spec fn is_layered(column: [Size], shades: [Bool]) -> Bool {
  every at in 0..=column.size { gap_agrees(column, at, shades) }
}

// The shade just above the vertex is the same before it and after it.
spec fn Visit.is_balanced(self, shades: [Bool]) -> Bool {
  floor_shade(@active_after(), @low + @fresh.size, shades) == floor_shade(@active, @high, shades)
}

spec fn Visit.corner_agrees(self, at: Int, shades: [Bool]) -> Bool {
  next = if at + 1 < @arriving().size + @fresh.size { at + 1 } else { 0 }
  dart = around(@arriving(), @first, @fresh.size, at)
  shades.get(if at < @arriving().size { dart - 1 } else { dart + 1 })
    == shades.get(around(@arriving(), @first, @fresh.size, next))
}

spec fn Visit.is_ready(self, graph: Arrangement, vertex: Int, shades: [Bool]) -> Bool {
  @happened(graph, vertex) and is_grounded(shades, graph) and is_layered(@active, shades)
}

proof fn Visit.keeps_gap(self, graph: Arrangement, vertex: Int, shades: [Bool], at: Int) {
  require @is_ready(graph, vertex, shades), 0 <= at <= @active_after().size
  claim if at < @low + @fresh.size or @is_balanced(shades) {
    gap_agrees(@active_after(), at, shades)
  }
}

// The corners around a vertex are its gaps, and only the one on top can disagree.
proof fn Visit.has_corner(self, graph: Arrangement, vertex: Int, shades: [Bool], at: Int) {
  spec arrived = @high - @low
  spec top = if arrived > 0 { arrived - 1 } else { @fresh.size - 1 }

  require @is_ready(graph, vertex, shades), 0 <= at < arrived + @fresh.size

  claim @corner_agrees(at, shades) == (at != top or @is_balanced(shades))

  prove every link in @active + @fresh { link < graph.links.size }
  if at < arrived { prove gap_agrees(@active, @low + at + 1, shades) }
}

proof fn History.is_layered_before(self, vertex: Int, shades: [Bool]) {
  require is_shading(shades, @graph), 0 <= vertex <= @visits.size
  claim is_layered(active_before(@visits, vertex), shades)

  if vertex == 0 { return }
  @is_layered_before(vertex - 1, shades)
  visit = @visits[vertex - 1]

  top = if visit.high > visit.low { visit.high - visit.low - 1 } else { visit.fresh.size - 1 }
  if top >= 0 {
    prove turns_at(@graph.spokes, vertex - 1, visit.arriving(), visit.first, visit.fresh.size, top)
    visit.has_corner(@graph, vertex - 1, shades, top)
  }

  prove every at in 0..=visit.active_after().size {
    gap_agrees(visit.active_after(), at, shades)
  } by {
    visit.keeps_gap(@graph, vertex - 1, shades, at)
  }
}

// Going up a column, the shade changes at each link that toggles it.
proof fn counts_toggles(column: [Size], height: Int, shades: [Bool]) {
  require 0 <= height <= column.size, every link in column { 2 * link + 1 < shades.size }
  require every at in 0..height { gap_agrees(column, at, shades) }
  claim Int(floor_shade(column, height, shades))
    == column[..height].count(link => toggles(link, shades)) % 2

  if height > 0 { counts_toggles(column, height - 1, shades) }
}

pub spec fn History.toggles_evenly(self, shades: [Bool]) -> Bool {
  every point: Point { @column(point).count(link => toggles(link, shades)) % 2 == 0 }
}

proof fn History.is_even_before(self, vertex: Int, shades: [Bool]) {
  require @is_finished(), @toggles_evenly(shades), 0 <= vertex <= @visits.size
  claim active_before(@visits, vertex).count(link => toggles(link, shades)) % 2 == 0

  @closes_all()
  if @graph.vertices.get(vertex) is some(point) {
    prove rank(@graph.vertices, point) == vertex
    prove @column(point) == active_before(@visits, vertex)
  }
}

proof fn History.balances(self, vertex: Int, shades: [Bool]) {
  spec visit = @visits[vertex]

  require @is_finished(),
    is_grounded(shades, @graph),
    @toggles_evenly(shades),
    0 <= vertex < @visits.size

  claim visit.is_ready(@graph, vertex, shades) and visit.is_balanced(shades)
  claim is_layered(visit.active_after(), shades)

  if vertex > 0 { @balances(vertex - 1, shades) }
  prove visit.active == active_before(@visits, vertex) and visit.is_ready(@graph, vertex, shades)
  @is_even_before(vertex, shades)
  visit.balances(@graph, vertex, shades)
  prove every at in 0..=visit.active_after().size {
    gap_agrees(visit.active_after(), at, shades)
  } by {
    visit.keeps_gap(@graph, vertex, shades, at)
  }
}

proof fn Visit.balances(self, graph: Arrangement, vertex: Int, shades: [Bool]) {
  require @is_ready(graph, vertex, shades)
  require @active.count(link => toggles(link, shades)) % 2
    == @active_after().count(link => toggles(link, shades)) % 2
  claim @is_balanced(shades)

  (after, height) = (@active_after(), @low + @fresh.size)
  prove every at in 0..height { gap_agrees(after, at, shades) } by {
    @keeps_gap(graph, vertex, shades, at)
  }

  counts_toggles(@active, @high, shades)
  prove @active == @active[..@high] + @active[@high..]
    and after == after[..height] + @active[@high..]
}

// Shades that were only worked out at the links' left ends are still the same all over each face.
pub proof fn History.shades_by_face(self, shades: [Bool]) {
  require @is_finished(), is_grounded(shades, @graph), @toggles_evenly(shades)
  claim is_shading(shades, @graph)

  prove every link in 0..@graph.links.size { is_by_face_at(shades, @graph, link) } by {
    @agrees_at_left(link, shades)
    @agrees_at_right(link, shades)
  }
}

proof fn History.agrees_at_left(self, link: Size, shades: [Bool]) {
  require @is_finished(),
    is_grounded(shades, @graph),
    @toggles_evenly(shades),
    link < @graph.links.size
  claim shades[2 * link + 1] == shades[@graph.spokes[2 * link].clockwise.number]

  vertex = @graph.left_of(link)
  visit = @visits[vertex]
  @is_visited(link)
  at = visit.arriving().size + visit.first + visit.fresh.size - 1 - link
  @balances(vertex, shades)
  visit.has_corner(@graph, vertex, shades, at)
  prove turns_at(@graph.spokes, vertex, visit.arriving(), visit.first, visit.fresh.size, at)
}

proof fn History.agrees_at_right(self, link: Size, shades: [Bool]) {
  require @is_finished(),
    is_grounded(shades, @graph),
    @toggles_evenly(shades),
    link < @graph.links.size
  claim shades[2 * link] == shades[@graph.spokes[2 * link + 1].clockwise.number]

  vertex = @graph.right_of(link)
  visit = @visits[vertex]
  @is_visited(link)
  @balances(vertex, shades)
  if visit.arriving().find_where(each => each == link) is some(at) {
    visit.has_corner(@graph, vertex, shades, at)
    prove turns_at(@graph.spokes, vertex, visit.arriving(), visit.first, visit.fresh.size, at)
  }
}

proof fn History.is_visited(self, link: Size) {
  spec left = @graph.left_of(link)
  spec right = @graph.right_of(link)

  require @is_finished(), link < @graph.links.size

  claim @visits[left].fresh.has(link) and @visits[right].arriving().has(link)

  @closes_all()
  @changes_at(left, link)
  @changes_at(right, link)
}

proof fn History.changes_at(self, vertex: Int, link: Size) {
  spec visit = @visits[vertex]

  require @is_finished(),
    0 <= vertex < @visits.size,
    link < @graph.links.size,
    not @graph.is_open(link)

  claim visit.fresh.count_of(link) - visit.arriving().count_of(link)
    == Int(vertex == @graph.left_of(link)) - Int(vertex == @graph.right_of(link))

  @before_vertex(vertex)
  @before_vertex(vertex + 1)
}

// The links that pass below a point are the first ones in its column.
proof fn History.splits_column(self, point: Point) {
  require @is_finished()
  claim every at, link in @column(point) { (at < @depth(point)) == (@side(link, point) > 0) }

  @column_is_in_order(point)
  sweep.sides_descend(@column(point), @graph.links, point)
  counting.come_first(@column(point), link => @side(link, point) > 0)
}

// A point is shaded if an odd number of the links below it toggle the shade.
pub proof fn History.shade_by_toggles(self, point: Point, shades: [Bool]) {
  spec column = @column(point)

  require @is_finished(), is_shading(shades, @graph)

  claim 0 <= @dart_under(point) < shades.size
  claim Int(shades.get(@dart_under(point)) == true)
    == column.count(link => toggles(link, shades) and @side(link, point) > 0) % 2

  depth = @depth(point)
  @column_has_links(point)
  @splits_column(point)
  @is_layered_before(rank(@graph.vertices, point), shades)
  counts_toggles(column, depth, shades)
  prove column == column[..depth] + column[depth..]
}

// A point on a link has the link's shade, unless a link through that point toggles it.
pub proof fn History.shade_on_link(self, link: Size, point: Point, shades: [Bool]) {
  spec column = @column(point)

  require @is_finished(), is_shading(shades, @graph), column.has(link), @side(link, point) == 0
  require every other in column { @side(other, point) != 0 or not toggles(other, shades) }

  claim shades.get(@dart_under(point)) == shades.get(2 * link)

  @column_is_in_order(point)
  sweep.sides_descend(column, @graph.links, point)
  @shade_by_toggles(point, shades)
  @is_layered_before(rank(@graph.vertices, point), shades)
  if column.find_where(each => each == link) is some(at) {
    counts_toggles(column, at + 1, shades)
    prove column == column[..at + 1] + column[at + 1..]
    count_same(
      column[..at + 1],
      each => toggles(each, shades),
      each => toggles(each, shades) and @side(each, point) > 0,
    )
  }
}
