// Exact tests on points, segments and rectangles, which try floats first. Each drag makes very many
// of them, and large fractions are slow.

import ../../exact/fraction { Fraction }
import ../../exact/plane { Line, Point, Rectangle }
import ./board_edges { BoardEdge }

pub type Coordinate { exact: Fraction, rounded: F64? }

pub Coordinate is Equal

fn Coordinate.of(take exact: Fraction) -> Coordinate {
  Coordinate { rounded: exact.to_float(), exact }
}

// Rounding may make two numbers equal, but never swaps them, so the answer is exact.
pub fn Coordinate.is_below(self, other: Coordinate) -> Bool {
  if @rounded is some(a) and other.rounded is some(b) and a != b { return a < b }
  @exact != other.exact and @exact.compare(other.exact) < 0
}

pub data Spot { x: Coordinate, y: Coordinate }

fn Spot.of(point: Point) -> Spot {
  Spot { x: Coordinate.of(point.x), y: Coordinate.of(point.y) }
}

fn Spot.point(self) -> Point { Point { x: @x.exact, y: @y.exact } }

// This is the order of `plane.is_before`.
pub fn Spot.is_before(self, other: Spot) -> Bool {
  @x.is_below(other.x) or (not other.x.is_below(@x) and @y.is_below(other.y))
}

// Returns 1 if it's directly above the segment from left to right, -1 if it's directly below, and
// otherwise 0.
pub fn Spot.level(self, left: Spot, right: Spot) -> Int {
  if left.is_before(self) and not right.is_before(self) { side(left, right, @x, @y) } else { 0 }
}

// A segment, turned to run from left to right.
pub type Span { pub readonly left: Spot, pub readonly right: Spot }

pub fn Span.of(edge: BoardEdge) -> Span {
  (start, end) = (Spot.of(edge.start), Spot.of(edge.end))
  if edge.segment().runs_rightward() {
    Span { left: start, right: end }
  } else {
    Span { left: end, right: start }
  }
}

pub fn Span.meets(self, other: Span) -> Bool {
  not (@right.is_before(other.left) or other.right.is_before(@left))
    and @side_of(other) == 0
    and other.side_of(self) == 0
}

// Returns 1 if the other is wholly above this one's line, -1 if it's wholly below, and otherwise 0.
fn Span.side_of(self, other: Span) -> Int {
  first = side(@left, @right, other.left.x, other.left.y)
  if first == side(@left, @right, other.right.x, other.right.y) { first } else { 0 }
}

// A Rectangle that's quicker to test. Nothing is proved of it, since it relies on floats.
pub type Bounds { left: Coordinate, bottom: Coordinate, right: Coordinate, top: Coordinate }

pub Bounds is Equal

pub fn Bounds.around(edges: [BoardEdge]) -> Bounds {
  proved require edges.size > 0

  var exact = Rectangle.at(edges[0].start)
  for edge in edges {
    exact.include(edge.start)
    exact.include(edge.end)
  }

  (low, high) = (Spot.of(exact.low), Spot.of(exact.high))
  Bounds { left: low.x, bottom: low.y, right: high.x, top: high.y }
}

pub fn Bounds.at(spot: Spot) -> Bounds {
  Bounds { left: spot.x, bottom: spot.y, right: spot.x, top: spot.y }
}

pub fn Bounds.include(edit self, spot: Spot) {
  if spot.x.is_below(@left) { @left = spot.x }
  if spot.y.is_below(@bottom) { @bottom = spot.y }
  if @right.is_below(spot.x) { @right = spot.x }
  if @top.is_below(spot.y) { @top = spot.y }
}

pub fn Bounds.exact(self) -> Rectangle {
  Rectangle {
    low: Point { x: @left.exact, y: @bottom.exact },
    high: Point { x: @right.exact, y: @top.exact },
  }
}

fn Bounds.meets(self, other: Bounds) -> Bool {
  not (other.right.is_below(@left)
    or @right.is_below(other.left)
    or other.top.is_below(@bottom)
    or @top.is_below(other.bottom))
}

// A long, slanted span misses most of what's in its own bounds, so its line is tested too.
pub fn Bounds.meets_span(self, span: Span) -> Bool { @overlaps(span) and @side_of(span) == 0 }

// Whether it meets the span's own bounds.
fn Bounds.overlaps(self, span: Span) -> Bool {
  (left, right) = (span.left, span.right)
  not (right.x.is_below(@left)
    or @right.is_below(left.x)
    or (left.y.is_below(@bottom) and right.y.is_below(@bottom))
    or (@top.is_below(left.y) and @top.is_below(right.y)))
}

// Returns 1 if it's wholly above the span's line, -1 if it's wholly below, and otherwise 0.
fn Bounds.side_of(self, span: Span) -> Int {
  (start, end) = (span.left, span.right)
  falls = end.y.is_below(start.y)
  if side(start, end, if falls { @left } else { @right }, @bottom) > 0 { return 1 }
  if side(start, end, if falls { @right } else { @left }, @top) < 0 { -1 } else { 0 }
}

// The convex area that holds every span from one rectangle to another. Around long, slanted spans
// it's far smaller than their bounds.
pub type Hull {
  pub readonly lefts: Bounds,
  pub readonly rights: Bounds,
  bounds: Bounds,
  floor: Span,  // These two join the rectangles.
  roof: Span,
}

// The rectangles are the bounds of some spans' left ends, and of their right ends.
pub fn Hull.new(take lefts: Bounds, take rights: Bounds) -> Hull {
  (floor_falls, roof_falls) = (rights.bottom.is_below(lefts.bottom), rights.top.is_below(lefts.top))
  floor = Span { left: lefts.low_corner(floor_falls), right: rights.low_corner(floor_falls) }
  roof = Span { left: lefts.high_corner(roof_falls), right: rights.high_corner(roof_falls) }

  var bounds = copy lefts
  bounds.include(rights.low_corner(falls: true))
  bounds.include(rights.high_corner(falls: true))
  Hull { lefts, rights, bounds, floor, roof }
}

// The corners that are furthest below and above a line that falls, or one that rises.
fn Bounds.low_corner(self, falls: Bool) -> Spot {
  Spot { x: if falls { @left } else { @right }, y: @bottom }
}

fn Bounds.high_corner(self, falls: Bool) -> Spot {
  Spot { x: if falls { @right } else { @left }, y: @top }
}

pub fn Hull.meets(self, bounds: Bounds) -> Bool {
  @bounds.meets(bounds) and bounds.side_of(@floor) >= 0 and bounds.side_of(@roof) <= 0
}

pub fn Hull.meets_span(self, span: Span) -> Bool {
  if not @bounds.overlaps(span) { return false }

  first = @lefts.side_of(span)
  (first == 0 or first != @rights.side_of(span))
    and @floor.side_of(span) >= 0
    and @roof.side_of(span) <= 0
}

// Returns 1 if the point is to the left of the line from start to end, -1 if it's to the right, and
// 0 if it's on it.
fn side(start: Spot, end: Spot, x: Coordinate, y: Coordinate) -> Int {
  if estimate_side(start, end, x, y) is some(sure) { return sure }

  // Strokes and edges often share their ends, and floats can't show that.
  if start == end or (x == start.x and y == start.y) or (x == end.x and y == end.y) { return 0 }
  Line.through(start.point(), end.point()).side(Point { x: x.exact, y: y.exact })
}

// Returns none if rounding could have changed the answer.
fn estimate_side(start: Spot, end: Spot, x: Coordinate, y: Coordinate) -> Int? {
  ahead = (try gap(start.x, end.x)).mul(try gap(start.y, y))
  behind = (try gap(start.y, end.y)).mul(try gap(start.x, x))
  cross = ahead.value - behind.value
  is_sure = cross.is_finite() and cross.abs() > ahead.error + behind.error
  if not is_sure { return none }
  if cross > 0.0 { 1 } else { -1 }
}

// A float, and how far it may be from the exact number.
data Estimate { value: F64, error: F64 }

// Rounding costs a gap at most 2.3e-16 of its ends' sizes. The rest of this covers the roundings
// that follow.
const relative_error = 1e-15

// This covers numbers and products that are too small for a float to hold all of their digits.
const least_error = 1e-150

fn gap(start: Coordinate, end: Coordinate) -> Estimate? {
  (a, b) = (try start.rounded, try end.rounded)
  Estimate { value: b - a, error: (a.abs() + b.abs()) * relative_error + least_error }
}

fn Estimate.mul(self, other: Estimate) -> Estimate {
  Estimate {
    value: @value * other.value,
    error: @value.abs() * other.error + other.value.abs() * @error + @error * other.error,
  }
}
