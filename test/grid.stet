// Times large pieces on fine and coarse grids, and checks which are refused. An optional argument
// says about how many points each one has.

import knife { Board, Fraction, Point, Polygon }
import math { tau }

// Each coordinate uses all of a float's digits.
fn disc(size: Int) -> Polygon {
  Polygon(List.filled_by(size, at => {
    angle = tau * F64(at) / F64(size)
    Point.from_floats(angle.cos(), angle.sin()) else panic("it's finite")
  }))
}

fn square(left: Int, bottom: Int, size: Int) -> List<Point> {
  (right, top) = (left + size, bottom + size)
  [Point(left, bottom), Point(right, bottom), Point(right, top), Point(left, top)]
}

fn sieve(size: Int) -> Polygon {
  rows = (size / 4).isqrt()
  holes = List.filled_by(rows * rows, at => square(at % rows * 4 + 1, at / rows * 4 + 1, 2))
  Polygon(square(0, 0, 4 * rows), holes)
}

fn run(name: Str, shape: Polygon, step: Fraction, is_valid: Bool) {
  board = Board([shape])
  started = Clock.monotonic()
  rounded = some(board.pieces[0].on_grid(step)) catch _ { none }
  Console.print("{name}, step {step}: {Clock.monotonic() - started}")

  if (rounded is not none) != is_valid { panic("it's wrongly given or refused") }
  if rounded is some(polygon) and polygon.edges().size != shape.edges().size {
    panic("a corner was lost or added")
  }
}

fn main() -> u8 {
  size = if Env.args() is [argument] { argument.to_int() } else { some(20_000) }
  if size is some(points) and points >= 1000 {
    (round, holed) = (disc(points), sieve(points))
    run("disc", round, Fraction(1, 1_000_000_000), is_valid: true)
    run("disc", round, Fraction(1), is_valid: true)  // Its corners pile up on eight points.
    run("disc", round, Fraction(3), is_valid: false)
    run("sieve", holed, Fraction(2, 3), is_valid: true)
    run("sieve", holed, Fraction(4), is_valid: false)  // Its holes grow until they share edges.
    return 0
  }

  Log.line("give a number of points, of at least 1000")
  2
}
