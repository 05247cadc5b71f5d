// Times large pieces on fine and coarse grids, and checks which are refused. An optional argument
// says about how many points each one has.

import knife { Board, Fraction, Polygon }
import ./figures { check, circle, requested_size, sieve }

fn run(name: Str, shape: Polygon, step: Fraction, is_valid: Bool) {
  board = Board([shape])
  started = Clock.monotonic()
  rounded = some(board.pieces[0].on_grid(step)) catch _ { none }
  Console.print("{name}, step {step}: {Clock.monotonic() - started}")

  check((rounded is not none) == is_valid, "it's given just if it's valid")
  if rounded is some(polygon) {
    check(polygon.edges().size == shape.edges().size, "no corner is lost or added")
  }
}

fn main() -> u8 {
  size = requested_size() else return 2
  (disc, holed) = (Polygon(circle(1.0, size)), sieve((size / 4).isqrt()))
  run("disc", disc, Fraction(1, 1_000_000_000), is_valid: true)
  run("disc", disc, Fraction(1), is_valid: true)  // Its corners pile up on eight points.
  run("disc", disc, Fraction(3), is_valid: false)
  run("sieve", holed, Fraction(2, 3), is_valid: true)
  run("sieve", holed, Fraction(4), is_valid: false)  // Its holes grow until they share edges.
  0
}
