// The words that claims use to say where a point is. None of this runs.

import ./plane { Point, precedes, side_of }

pub data Segment { start: Point, end: Point }

pub fn Segment.runs_rightward(self) -> Bool { plane.is_before(@start, @end) }

// Whether the point is on the segment, which includes its ends.
pub spec fn Segment.has(self, point: Point) -> Bool {
  side_of(@start, @end, point) == 0 and is_between(@start, point, @end)
}

// Both points are on the segment, and the second is no nearer to its start than the first.
pub spec fn Segment.has_in_order(self, first: Point, second: Point) -> Bool {
  @has(first) and @has(second) and is_between(@start, first, second)
}

pub spec fn is_between(a: Point, middle: Point, b: Point) -> Bool {
  middle == a or middle == b or precedes(a, middle) == precedes(middle, b)
}

// Whether the point comes after the segment's left end, and not after its right one.
pub spec fn Segment.spans(self, point: Point) -> Bool {
  precedes(@start, point) != precedes(@end, point)
}

pub spec fn Segment.passes_below(self, point: Point) -> Bool {
  @spans(point) and side_of(@start, @end, point) == if precedes(@start, point) { 1 } else { -1 }
}

// A point is inside closed rings if an odd number of their edges pass below it. A point on an edge
// counts with the area just to its left and below it.
pub spec fn encloses(border: [Segment], point: Point) -> Bool {
  border.count(edge => edge.passes_below(point)) % 2 == 1
}

pub spec fn touches(border: [Segment], point: Point) -> Bool {
  any edge in border { edge.has(point) }
}

// Side n of a ring runs from its point n to the next one.
pub spec fn side_at(ring: [Point], at: Int) -> Segment? {
  if 0 <= at < ring.size {
    Segment { start: ring[at], end: ring.get(at + 1) else ring[0] }
  } else {
    none
  }
}
