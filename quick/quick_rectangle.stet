// The twin of exact/rectangles.stet.

import ../exact/plane { Rectangle }
import ./quick_point { QuickPoint, side }
import ./quick_track { QuickTrack }

pub data QuickRectangle { low: QuickPoint, high: QuickPoint }

pub fn QuickRectangle.of(exact: Rectangle) -> QuickRectangle {
  QuickRectangle { low: QuickPoint.of(exact.low), high: QuickPoint.of(exact.high) }
}

pub fn QuickRectangle.exact(self) -> Rectangle {
  Rectangle { low: @low.exact(), high: @high.exact() }
}

pub fn QuickRectangle.at(point: QuickPoint) -> QuickRectangle {
  QuickRectangle { low: point, high: point }
}

pub fn QuickRectangle.include(edit self, point: QuickPoint) {
  if point.x.is_below(@low.x) { @low.x = point.x }
  if point.y.is_below(@low.y) { @low.y = point.y }
  if @high.x.is_below(point.x) { @high.x = point.x }
  if @high.y.is_below(point.y) { @high.y = point.y }
}

pub fn QuickRectangle.join(self, other: QuickRectangle) -> QuickRectangle {
  var both = copy self
  both.include(other.low)
  both.include(other.high)
  both
}

pub fn QuickRectangle.overlaps(self, other: QuickRectangle) -> Bool {
  not (other.high.x.is_below(@low.x)
    or @high.x.is_below(other.low.x)
    or other.high.y.is_below(@low.y)
    or @high.y.is_below(other.low.y))
}

// A long, slanted track misses most of what's in its own bounds, so its line is tested too.
pub fn QuickRectangle.meets(self, track: QuickTrack) -> Bool {
  not @excludes(track) and @side(track) == 0
}

// Whether both of the track's ends are beyond the same one of its sides.
pub fn QuickRectangle.excludes(self, track: QuickTrack) -> Bool {
  (left, right) = (track.left, track.right)
  right.x.is_below(@low.x)
    or @high.x.is_below(left.x)
    or (left.y.is_below(@low.y) and right.y.is_below(@low.y))
    or (@high.y.is_below(left.y) and @high.y.is_below(right.y))
}

// Returns 1 if it's wholly above the track's line, -1 if it's wholly below, and otherwise 0.
pub fn QuickRectangle.side(self, track: QuickTrack) -> Int {
  (start, end) = (track.left, track.right)
  falls = end.y.is_below(start.y)
  if side(start, end, if falls { @low.x } else { @high.x }, @low.y) > 0 { return 1 }
  if side(start, end, if falls { @high.x } else { @low.x }, @high.y) < 0 { -1 } else { 0 }
}

// The corners that are furthest below and above a line that falls, or one that rises.
pub fn QuickRectangle.lowest_corner(self, falls: Bool) -> QuickPoint {
  QuickPoint { x: if falls { @low.x } else { @high.x }, y: @low.y }
}

pub fn QuickRectangle.highest_corner(self, falls: Bool) -> QuickPoint {
  QuickPoint { x: if falls { @high.x } else { @low.x }, y: @high.y }
}
