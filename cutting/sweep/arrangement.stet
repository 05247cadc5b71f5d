// The plane graph that segments make when they're split wherever they meet.

import ../../exact/plane { Line, Point, coincide, precedes }
import ../../exact/shapes { Segment }
import ../../exact/track { Track }
import ./darts { Dart, Spoke, add_loose, form_wheels, is_wheel, join_wheel }

// An edge of the graph. Links meet only at their ends.
pub data Link {
  segments: List<Size>,  // The segments that run along it, in ascending order.
  beneath: Size?,        // The nearest link below it, just after its left end.
  line: ProofOnly<Line>,
} where segments.size > 0

pub spec fn Link.is_along(self, tracks: [Track]) -> Bool {
  (every segment in @segments {
    segment < tracks.size
      and tracks[segment].line.runs_rightward()
      and coincide(tracks[segment].line, @line)
  }) and @line == tracks[@segments[0]].line
}

// Whether the point is on all of the link's segments.
pub spec fn Link.may_reach(self, point: Point, tracks: [Track]) -> Bool {
  every segment in @segments { segment < tracks.size and tracks[segment].has(point) }
}

// Vertices are numbered from left to right. Links are numbered by their left vertices, and those
// that share one from bottom to top. A link is open until the sweep gets to its right end, and
// meanwhile both of its darts start at its left one.
pub type Arrangement {
  pub readonly vertices: List<Point> = [],
  pub readonly links: List<Link> = [],
  pub readonly spokes: List<Spoke> = [],     // One for each dart.
  pub readonly last_wheel: List<Dart> = [],  // The darts that leave the latest vertex, clockwise.
  pub readonly tracks: ProofOnly<List<Track>>,
}
  claim @tracks.size <= Size.max_items()
  claim @spokes.size == 2 * @links.size and form_wheels(@spokes)
  claim every spoke in @spokes { spoke.vertex < @vertices.size }
  claim every dart in @last_wheel { dart.number < @spokes.size }
  claim every number, link in @links {
    link.is_along(@tracks) and (if link.beneath is some(beneath) { beneath < number })
  }
  claim ascend(@vertices) and ends_are_in_order(@spokes)
  claim ends_are_on_segments(@spokes, @links, @vertices, @tracks)

pub fn Arrangement.empty(tracks: [Track]) -> Arrangement {
  Arrangement { tracks: proof_only(tracks) }
}

pub fn Arrangement.start_of(self, dart: Dart) -> Size {
  proved require @has(dart)
  claim result == @tail(dart)

  @spokes[dart.number].vertex
}

pub fn Arrangement.end_of(self, dart: Dart) -> Size {
  proved require @has(dart)

  @start_of(dart.reversed())
}

// Returns the dart that starts where this one ends, and turns furthest to the left.
pub fn Arrangement.next(self, dart: Dart) -> Dart {
  proved require @has(dart)
  claim @has(result) and @start_of(result) == @end_of(dart)

  @spokes[dart.reversed().number].clockwise
}

// Adds a vertex where some open links end and new ones begin. Both lists run from bottom to top.
pub fn Arrangement.add_vertex(edit self, point: Point, arriving: [Size], take leaving: List<Link>) {
  proved require if @vertices.last() is some(last) { precedes(last, point) }
  proved require every link in arriving {
    link < @links.size and @is_open(link) and @links[link].may_reach(point, @tracks)
  }

  proved require every later in 0..arriving.size {
    every earlier in 0..later { arriving[earlier] != arriving[later] }
  }

  proved require every at, link in leaving {
    link.is_along(@tracks)
      and link.may_reach(point, @tracks)
      and (if link.beneath is some(beneath) { beneath < @links.size + at })
  }

  claim @vertices == old @vertices + [point] and identical(@links, old @links + old leaving)
  claim identical(@tracks, old @tracks)
  claim meet_at(old @spokes, @spokes, arriving, old @vertices.size)
  claim @has_wheel(old @vertices.size, arriving, old @links.size, old leaving.size)

  @last_wheel = connect(edit @spokes, @vertices.size, arriving, leaving.size)
  @vertices.push(copy point)
  @links.append(leaving)
}

fn connect(edit spokes: List<Spoke>, vertex: Size, arriving: [Size], count: Size) -> List<Dart> {
  proved require spokes.size % 2 == 0 and form_wheels(spokes) and count <= Size.max_items()
  proved require every link in arriving {
    2 * link + 1 < spokes.size and spokes[2 * link + 1].clockwise.number == 2 * link + 1
  }

  proved require every later in 0..arriving.size {
    every earlier in 0..later { arriving[earlier] != arriving[later] }
  }

  claim form_wheels(spokes) and spokes.size == old spokes.size + 2 * count
  claim meet_at(old spokes, spokes, arriving, vertex)
  claim go_around(spokes, vertex, arriving, old spokes.size / 2, count)
  claim every dart in result { dart.number < spokes.size }

  first = spokes.size / 2
  darts = List.filled_by(arriving.size + count, at => dart_around(arriving, first, count, at))
  prove every at, dart in darts { dart.number == around(arriving, first, count, at) }
  add_loose(edit spokes, 2 * count, vertex)
  join_wheel(edit spokes, darts, vertex)
  darts
}

// Clockwise around a vertex is up through the links that arrive, and down through those that leave.
fn dart_around(arriving: [Size], first: Size, count: Size, at: Int) -> Dart {
  proved require 0 <= at < arriving.size + count and first + count <= Size.largest()
  claim result.number == around(arriving, first, count, at)

  if at < arriving.size { return Dart.leftward(arriving[at]) }
  Dart.rightward(first + count - 1 - (at - arriving.size))
}

pub spec fn around(arriving: [Size], first: Int, count: Int, at: Int) -> Int {
  if 0 <= at < arriving.size {
    2 * arriving[at] + 1
  } else {
    2 * (first + count - 1 - (at - arriving.size))
  }
}

pub spec fn go_around(
  spokes: [Spoke],
  vertex: Int,
  arriving: [Size],
  first: Int,
  count: Int,
) -> Bool {
  opaque

  every at in 0..arriving.size + count { turns_at(spokes, vertex, arriving, first, count, at) }
}

pub spec fn turns_at(
  spokes: [Spoke],
  vertex: Int,
  arriving: [Size],
  first: Int,
  count: Int,
  at: Int,
) -> Bool {
  opaque

  next = if at + 1 < arriving.size + count { at + 1 } else { 0 }
  spokes.get(around(arriving, first, count, at)) is some(spoke)
    and spoke.vertex == vertex
    and spoke.clockwise.number == around(arriving, first, count, next)
}

pub spec fn Arrangement.has_wheel(
  self,
  vertex: Int,
  arriving: [Size],
  first: Int,
  count: Int,
) -> Bool {
  go_around(@spokes, vertex, arriving, first, count)
}

// The arriving links now end at the vertex, the new ones start there, and the rest are unchanged.
pub spec fn meet_at(before: [Spoke], after: [Spoke], arriving: [Size], vertex: Int) -> Bool {
  before.size <= after.size and every number, spoke in after {
    if number >= before.size {
      spoke.vertex == vertex and (number % 2 == 0 or spoke.clockwise.number == number)
    } else if number % 2 == 1 and arriving.has(number / 2) {
      spoke.vertex == vertex
    } else {
      spoke == before[number]
    }
  }
}

pub spec fn Arrangement.is_of(self, segments: [Segment]) -> Bool {
  @tracks.size == segments.size
    and every at, segment in segments { @tracks[at].joins(segment.start, segment.end) }
}

pub spec fn Arrangement.has(self, dart: Dart) -> Bool { dart.number < @spokes.size }
pub spec fn Arrangement.left_of(self, link: Int) -> Int { @spokes[2 * link].vertex }
pub spec fn Arrangement.right_of(self, link: Int) -> Int { @spokes[2 * link + 1].vertex }
pub spec fn Arrangement.is_open(self, link: Int) -> Bool { @left_of(link) == @right_of(link) }

// The vertex where a dart starts.
pub spec fn Arrangement.tail(self, dart: Dart) -> Int {
  opaque

  claim if @has(dart) {
    result == @spokes[dart.number].vertex and result < @vertices.size
  }

  if @has(dart) { Int(@spokes[dart.number].vertex) } else { -1 }
}

pub spec fn Arrangement.head(self, dart: Dart) -> Int { @tail(dart.reversed()) }

pub spec fn Arrangement.extent(self, link: Int) -> Segment {
  Segment { start: @vertices[@left_of(link)], end: @vertices[@right_of(link)] }
}

pub spec fn Arrangement.lies_within(self, link: Int, segment: Int) -> Bool {
  (extent, track) = (@extent(link), @tracks[segment])
  precedes(extent.start, extent.end) and track.has(extent.start) and track.has(extent.end)
}

pub spec fn Arrangement.spans(self, link: Int, point: Point) -> Bool {
  0 <= link < @links.size and @extent(link).spans(point)
}

pub spec fn Arrangement.passes_below(self, link: Int, point: Point) -> Bool {
  opaque

  0 <= link < @links.size and @extent(link).passes_below(point)
}

pub spec fn ascend(points: [Point]) -> Bool {
  opaque

  every later in 0..points.size {
    every earlier in 0..later { precedes(points[earlier], points[later]) }
  }
}

pub spec fn ends_are_in_order(spokes: [Spoke]) -> Bool {
  opaque

  every link in 0..spokes.size / 2 {
    (left, right) = (spokes[2 * link], spokes[2 * link + 1])
    (left.vertex < right.vertex
        or (left.vertex == right.vertex and right.clockwise.number == 2 * link + 1))
      and every earlier in 0..link { spokes[2 * earlier].vertex <= left.vertex }
  }
}

pub spec fn ends_are_on_segments(
  spokes: [Spoke],
  links: [Link],
  vertices: [Point],
  tracks: [Track],
) -> Bool {
  opaque

  every number, spoke in spokes {
    number / 2 < links.size
      and spoke.vertex < vertices.size
      and links[number / 2].may_reach(vertices[spoke.vertex], tracks)
  }
}
