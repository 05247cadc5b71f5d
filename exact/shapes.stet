// Segments, and the words that claims use to say where a point is.

import ./plane { Line, Point, precedes, side_of }

pub data Segment { start: Point, end: Point }

pub fn Segment.runs_rightward(self) -> Bool { plane.is_before(@start, @end) }

// Returns a polyline's segments, which are also called its strokes.
pub fn list_strokes(points: [Point]) -> List<Segment> {
  claim result == strokes_of(points)

  List.filled_by(max(points.size - 1, 0), at => Segment { start: points[at], end: points[at + 1] })
}

pub spec fn strokes_of(points: [Point]) -> [Segment] {
  opaque

  claim result.size == max(points.size - 1, 0)
  claim every at, stroke in result { stroke == Segment { start: points[at], end: points[at + 1] } }

  range_list(0, max(points.size - 1, 0))
    .map(at => Segment { start: points[at], end: points[at + 1] })
}

// Whether the point is on the segment, which includes its ends.
pub spec fn Segment.has(self, point: Point) -> Bool {
  side_of(@start, @end, point) == 0 and is_between(@start, point, @end)
}

// Both points are on the segment, and the second is no nearer to its start than the first.
pub spec fn Segment.has_in_order(self, first: Point, second: Point) -> Bool {
  @has(first) and @has(second) and is_between(@start, first, second)
}

pub spec fn is_between(a: Point, middle: Point, b: Point) -> Bool {
  middle == a or middle == b or precedes(a, middle) == precedes(middle, b)
}

// Whether the point comes after the segment's left end, and not after its right one.
pub spec fn Segment.spans(self, point: Point) -> Bool {
  precedes(@start, point) != precedes(@end, point)
}

pub spec fn Segment.passes_below(self, point: Point) -> Bool {
  @spans(point) and side_of(@start, @end, point) == if precedes(@start, point) { 1 } else { -1 }
}

// A point is inside closed rings if an odd number of their edges pass below it. A point on an edge
// counts with the area just below it, or for a vertical edge, just to its right.
pub spec fn encloses(border: [Segment], point: Point) -> Bool {
  border.count(edge => edge.passes_below(point)) % 2 == 1
}

pub spec fn touches(border: [Segment], point: Point) -> Bool {
  any edge in border { edge.has(point) }
}

// Side n of a ring runs from its point n to the next one.
pub spec fn side_at(ring: [Point], at: Int) -> Segment? {
  if 0 <= at < ring.size {
    Segment { start: ring[at], end: ring.get(at + 1) else ring[0] }
  } else {
    none
  }
}

pub spec fn sides_of(ring: [Point]) -> [Segment] {
  opaque

  claim result.size == ring.size and every at, side in result { side == side_at(ring, at) }

  range_list(0, ring.size)
    .map(at => Segment { start: ring[at], end: ring.get(at + 1) else ring[0] })
}

pub spec fn border_of(outline: [Point], holes: [List<Point>]) -> [Segment] {
  last = holes.last() else return sides_of(outline)
  border_of(outline, holes[..holes.size - 1]) + sides_of(last)
}

// Closed rings leave any area as often as they enter it.
pub proof fn cross_evenly(outline: [Point], holes: [List<Point>], has: fn(Point) -> Bool) {
  claim border_of(outline, holes).count(side => has(side.start) != has(side.end)) % 2 == 0

  if holes.last() is some(last) {
    cross_evenly(outline, holes[..holes.size - 1], has)
    cross_so_far(last, last.size, has)
  } else {
    cross_so_far(outline, outline.size, has)
  }
}

proof fn cross_so_far(ring: [Point], count: Int, has: fn(Point) -> Bool) {
  spec sides = sides_of(ring)

  require 0 <= count <= ring.size

  claim sides[..count].count(side => has(side.start) != has(side.end)) % 2
    == Int(count > 0 and has(ring[0]) != has(sides[count - 1].end))

  if count > 0 { cross_so_far(ring, count - 1, has) }
}

// What's true of a part of a line, in terms of that line.
pub proof fn Segment.lies_along(self, line: Line, point: Point) {
  require line.runs_rightward(), line.side_of(@start) == 0, line.side_of(@end) == 0
  claim @passes_below(point) == (@spans(point) and line.side_of(point) > 0)

  plane.side_by_points(line, @start, @end, point)
}

// Whether a side of the border lies along the stroke's line, just before that gets to the point.
pub spec fn runs_along(border: [Segment], stroke: Segment, point: Point) -> Bool {
  any side in border { side.spans(point) and side.is_in_line_with(stroke) }
}

pub spec fn Segment.is_in_line_with(self, other: Segment) -> Bool {
  side_of(other.start, other.end, @start) == 0 and side_of(other.start, other.end, @end) == 0
}

// One side from a to c does as much to enclose any point as two sides by way of b.
pub spec fn can_be_joined(a: Point, b: Point, c: Point) -> Bool {
  (first, second, both) =
    (Segment { start: a, end: b }, Segment { start: b, end: c }, Segment { start: a, end: c })
  every point: Point {
    both.passes_below(point) == (first.passes_below(point) != second.passes_below(point))
  }
}

pub proof fn join_along(line: Line, a: Point, b: Point, c: Point) {
  require line.runs_rightward(), line.side_of(a) == 0, line.side_of(b) == 0, line.side_of(c) == 0
  claim can_be_joined(a, b, c)

  (first, second, both) =
    (Segment { start: a, end: b }, Segment { start: b, end: c }, Segment { start: a, end: c })
  prove every point: Point {
    both.passes_below(point) == (first.passes_below(point) != second.passes_below(point))
  } by {
    first.lies_along(line, point)
    second.lies_along(line, point)
    both.lies_along(line, point)
  }
}

pub proof fn Segment.joins(self, a: Point, b: Point, c: Point) {
  require @has(a), @has(b), @has(c)
  claim can_be_joined(a, b, c)

  if @start == @end { return }
  (first, second, both) =
    (Segment { start: a, end: b }, Segment { start: b, end: c }, Segment { start: a, end: c })
  prove every point: Point {
    both.passes_below(point) == (first.passes_below(point) != second.passes_below(point))
  } by {
    plane.side_by_others(@start, @end, a, b, point)
    plane.side_by_others(@start, @end, b, c, point)
    plane.side_by_others(@start, @end, a, c, point)
  }
}

// A point of a part of a segment is a point of the whole.
pub proof fn Segment.includes(self, part: Segment, point: Point) {
  require @has(part.start), @has(part.end), part.has(point)
  claim @has(point)

  if @start != @end {
    plane.side_by_others(@start, @end, part.start, part.end, point)
  }
}

// A line that runs the other way has its sides swapped.
pub proof fn Segment.turns_around(self, point: Point) {
  claim side_of(@end, @start, point) == -side_of(@start, @end, point)
}
