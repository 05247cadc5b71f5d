// Each type in this folder is a twin of the one in exact/ that has its name without "Quick". Its
// tests are just as exact, but they try floats first, since a drag makes very many of them and
// large fractions are slow. Proofs can't follow the floats, so these answers are only tested.

import ../exact/fraction { Fraction }
import ../exact/plane { Line, Point }
import ./estimate { Estimate }

pub type QuickFraction { exact: Fraction, rounded: F64? }

pub QuickFraction is Equal

fn QuickFraction.of(take exact: Fraction) -> QuickFraction {
  QuickFraction { rounded: exact.to_float(), exact }
}

// Rounding may make two numbers equal, but never swaps them, so the answer is exact.
pub fn QuickFraction.is_below(self, other: QuickFraction) -> Bool {
  if @rounded is some(a) and other.rounded is some(b) and a != b { return a < b }
  @exact != other.exact and @exact.compare(other.exact) < 0
}

pub data QuickPoint { x: QuickFraction, y: QuickFraction }

pub fn QuickPoint.of(point: Point) -> QuickPoint {
  QuickPoint { x: QuickFraction.of(point.x), y: QuickFraction.of(point.y) }
}

pub fn QuickPoint.exact(self) -> Point { Point { x: @x.exact, y: @y.exact } }

// This is the order of `plane.is_before`.
pub fn QuickPoint.is_before(self, other: QuickPoint) -> Bool {
  @x.is_below(other.x) or (not other.x.is_below(@x) and @y.is_below(other.y))
}

// Returns 1 if it's directly above the segment from left to right, -1 if it's directly below, and
// otherwise 0.
pub fn QuickPoint.level(self, left: QuickPoint, right: QuickPoint) -> Int {
  if left.is_before(self) and not right.is_before(self) { side(left, right, @x, @y) } else { 0 }
}

// Returns 1 if the point is to the left of the line from start to end, -1 if it's to the right, and
// 0 if it's on it.
pub fn side(start: QuickPoint, end: QuickPoint, x: QuickFraction, y: QuickFraction) -> Int {
  if estimate_side(start, end, x, y) is some(sure) { return sure }

  // Strokes and edges often share their ends, and floats can't show that.
  if start == end or (x == start.x and y == start.y) or (x == end.x and y == end.y) { return 0 }
  Line.through(start.exact(), end.exact()).side(Point { x: x.exact, y: y.exact })
}

// Returns none if rounding could have changed the answer.
fn estimate_side(start: QuickPoint, end: QuickPoint, x: QuickFraction, y: QuickFraction) -> Int? {
  ahead = (try gap(start.x, end.x)).mul(try gap(start.y, y))
  behind = (try gap(start.y, end.y)).mul(try gap(start.x, x))
  ahead.compare(behind)
}

fn gap(start: QuickFraction, end: QuickFraction) -> Estimate? {
  Estimate.gap(try start.rounded, try end.rounded)
}
