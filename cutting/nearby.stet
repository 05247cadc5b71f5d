// Finds the strokes that come near a piece, so that a drag only cuts the pieces in its way.

import ../exact/fraction { Fraction }
import ../exact/plane { Line, Point }
import ./board_edges { BoardEdge }

// Each drag looks at every piece's bounds, and large fractions are slow to compare.
data Coordinate { exact: Fraction, rounded: F64? }

fn Coordinate.of(take exact: Fraction) -> Coordinate {
  Coordinate { rounded: exact.to_float(), exact }
}

// Rounding may make two numbers equal, but never swaps them, so the answer is exact.
fn Coordinate.is_at_most(self, other: Coordinate) -> Bool {
  if @rounded is some(a) and other.rounded is some(b) and a != b { return a < b }
  @exact.compare(other.exact) <= 0
}

// An upright rectangle, which includes its sides.
pub type Bounds { left: Coordinate, bottom: Coordinate, right: Coordinate, top: Coordinate }

pub Bounds is Equal

pub fn Bounds.around(edges: [BoardEdge]) -> Bounds {
  proved require edges.size > 0

  var low = copy edges[0].start, high = copy edges[0].start
  for edge in edges {
    widen(edit low, edit high, edge.start)
    widen(edit low, edit high, edge.end)
  }

  Bounds {
    left: Coordinate.of(low.x),
    bottom: Coordinate.of(low.y),
    right: Coordinate.of(high.x),
    top: Coordinate.of(high.y),
  }
}

fn widen(edit low: Point, edit high: Point, point: Point) {
  if point.x.compare(low.x) < 0 { low.x = point.x }
  if point.y.compare(low.y) < 0 { low.y = point.y }
  if point.x.compare(high.x) > 0 { high.x = point.x }
  if point.y.compare(high.y) > 0 { high.y = point.y }
}

fn Bounds.meets(self, other: Bounds) -> Bool {
  @left.is_at_most(other.right)
    and other.left.is_at_most(@right)
    and @bottom.is_at_most(other.top)
    and other.bottom.is_at_most(@top)
}

fn Bounds.meets_line(self, line: Line) -> Bool {
  corners = [(@left, @bottom), (@right, @bottom), (@right, @top), (@left, @top)]
  sides = corners.map(((x, y)) => line.side(Point { x: x.exact, y: y.exact }))
  sides.any(side => side >= 0) and sides.any(side => side <= 0)
}

data Stroke { edge: BoardEdge, bounds: Bounds, line: Line }

fn Stroke.of(edge: BoardEdge) -> Stroke {
  Stroke { edge, bounds: Bounds.around([edge]), line: Line.through(edge.start, edge.end) }
}

// A long, slanted stroke misses most of what's in its own bounds, so its line is tested too.
fn Stroke.meets(self, bounds: Bounds) -> Bool { bounds.meets(@bounds) and bounds.meets_line(@line) }

// Strokes that follow one another, and so are usually close together.
pub type Run { strokes: List<Stroke>, bounds: Bounds }

// There are about as many runs as each has strokes, which makes a search shortest.
pub fn split_into_runs(strokes: [BoardEdge]) -> List<Run> {
  claim every blades: List<List<Point>> {
    if every stroke in strokes { stroke.follows_origin(blades) } { follow_origins(result, blades) }
  }

  strokes.chunks(strokes.size.isqrt() + 1)
    .map(edges => Run { strokes: edges.map(Stroke.of), bounds: Bounds.around(edges) })
}

// Returns the strokes that meet the bounds, in order.
pub fn strokes_in(bounds: Bounds, runs: [Run]) -> List<BoardEdge> {
  claim every blades: List<List<Point>> {
    if follow_origins(runs, blades) {
      every stroke in result { stroke.follows_origin(blades) }
    }
  }

  var near = List<BoardEdge>()
  for run in runs {
    if not bounds.meets(run.bounds) { continue }
    for stroke in run.strokes {
      if stroke.meets(bounds) { near.push(stroke.edge) }
    }
  }

  near
}

pub spec fn follow_origins(runs: [Run], blades: [List<Point>]) -> Bool {
  every run in runs {
    every stroke in run.strokes { stroke.edge.follows_origin(blades) }
  }
}
