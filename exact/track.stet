// A track is one segment, in the form in which points and other segments are tested against it. The
// sweep, the search for contacts and the placing of strokes all work on tracks. Its twin is in
// quick/.

import ../exact/plane { Line, Point, are_aside, are_beside, is_before, precedes }
import ../exact/shapes { Segment }

// A segment, turned to run from left to right.
pub type Track { pub readonly left: Point, pub readonly right: Point, pub readonly line: Line }
  claim not precedes(@right, @left) and @line.runs_rightward() == (@left != @right)
  claim @line.side_of(@left) == 0 and @line.side_of(@right) == 0
  claim @line.is_through(@left, @right)

pub fn Track.of(segment: Segment) -> Track {
  claim result.joins(segment.start, segment.end)

  (left, right) = if segment.runs_rightward() {
    (segment.start, segment.end)
  } else {
    (segment.end, segment.start)
  }

  Track { line: Line.through(left, right), left, right }
}

// A proof can't rely on `map` here, since it doesn't know that a call which allocates returns.
pub fn list_tracks(segments: [Segment]) -> List<Track> {
  claim follow(result, segments)

  var tracks = List<Track>()
  tracks.reserve(segments.size)
  for segment in segments { tracks.push(Track.of(segment)) }

  tracks
}

pub spec fn follow(tracks: [Track], segments: [Segment]) -> Bool {
  tracks.size == segments.size
    and every at, segment in segments { tracks[at].joins(segment.start, segment.end) }
}

pub fn Track.segment(self) -> Segment { Segment { start: @left, end: @right } }

pub fn Track.passes_below(self, point: Point) -> Bool {
  claim result == @is_under(point)

  is_before(@left, point) and not is_before(@right, point) and @line.side(point) > 0
}

// Whether they have a point in common.
pub fn Track.meets(self, other: Track) -> Bool {
  claim result != @misses(other)

  not (is_before(@right, other.left)
    or is_before(other.right, @left)
    or @line.side(other.left) * @line.side(other.right) > 0
    or other.line.side(@left) * other.line.side(@right) > 0)
}

// One ends before the other begins, or is wholly on one side of the other's line.
pub spec fn Track.misses(self, other: Track) -> Bool {
  opaque

  precedes(@right, other.left)
    or precedes(other.right, @left)
    or are_beside(@left, @right, other.line)
    or are_beside(other.left, other.right, @line)
}

pub proof fn Track.misses_if_aside(self, other: Track) {
  claim @misses(other) == other.misses(self)
  claim if are_aside(@left, @right, other.left, other.right) { @misses(other) }

  if are_aside(@left, @right, other.left, other.right) {
    plane.miss_if_aside(@line, @left, @right, other.line, other.left, other.right)
  }
}

pub spec fn Track.joins(self, a: Point, b: Point) -> Bool {
  (@left == a and @right == b) or (@left == b and @right == a)
}

pub spec fn Track.has(self, point: Point) -> Bool {
  @line.side_of(point) == 0 and not precedes(point, @left) and not precedes(@right, point)
}

pub spec fn Track.spans(self, point: Point) -> Bool {
  precedes(@left, point) != precedes(@right, point)
}

pub spec fn Track.is_under(self, point: Point) -> Bool {
  @spans(point) and @line.side_of(point) > 0
}

pub spec fn Track.lies_on(self, line: Line) -> Bool {
  line.side_of(@left) == 0 and line.side_of(@right) == 0
}

pub spec fn Track.begins_at(self, point: Point) -> Bool { @left == point and @right != point }

// `now` is the last point that the sweep stopped at, if it has started.
pub spec fn is_ahead(point: Point, now: Point?) -> Bool {
  if now is some(last) { precedes(last, point) } else { true }
}

pub spec fn Track.is_active(self, now: Point?) -> Bool {
  not is_ahead(@left, now) and is_ahead(@right, now)
}

pub spec fn Track.leaves(self, point: Point) -> Bool { @has(point) and @right != point }

pub proof fn Track.matches(self, segment: Segment, point: Point) {
  require @joins(segment.start, segment.end)
  claim @has(point) == segment.has(point)

  if @left != @right {
    plane.side_by_points(@line, segment.start, segment.end, point)
  }
}
