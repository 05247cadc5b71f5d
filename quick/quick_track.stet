// The twin of exact/track.stet. It keeps no Line, since floats seldom leave a need for one.

import ../exact/plane { Point, is_before }
import ./quick_point { QuickPoint, side }

// A segment, turned to run from left to right.
pub data QuickTrack { left: QuickPoint, right: QuickPoint }

pub fn QuickTrack.between(start: Point, end: Point) -> QuickTrack {
  (first, second) = (QuickPoint.of(start), QuickPoint.of(end))
  if is_before(start, end) {
    QuickTrack { left: first, right: second }
  } else {
    QuickTrack { left: second, right: first }
  }
}

pub fn QuickTrack.passes_below(self, point: QuickPoint) -> Bool { point.level(@left, @right) > 0 }

// Whether they have a point in common.
pub fn QuickTrack.meets(self, other: QuickTrack) -> Bool {
  not (@right.is_before(other.left) or other.right.is_before(@left))
    and @side_of(other) == 0
    and other.side_of(self) == 0
}

// Returns 1 if the other is wholly above this one's line, -1 if it's wholly below, and otherwise 0.
pub fn QuickTrack.side_of(self, other: QuickTrack) -> Int {
  first = side(@left, @right, other.left.x, other.left.y)
  if first == side(@left, @right, other.right.x, other.right.y) { first } else { 0 }
}
