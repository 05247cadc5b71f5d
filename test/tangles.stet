// Checks that dividing a polyline takes about as long as dividing its short parts one by one,
// however often it crosses or retraces itself.

import knife { Point, Polygon }
import random

const size = 6_000
const part_size = 8

// This leaves room for a busy machine. Meeting each stroke with every other costs far more.
const slack = 40

data Case { name: Text, blade: List<Point> }

fn cases() -> List<Case> {
  var rng = random.new(1)
  scribble = List.filled_by(size, _ => Point(rng.below(4000), rng.below(4000)))
  approach = List.filled_by(size, at => Point(at - size, at % 2))
  saw = List.filled_by(3 * size, at => Point((4 * size - at) * (at % 2 * 2 - 1), 1000))
  laps = List.filled_by(size, at => {
    Point((at + 1) / 2 % 2 * 2000 + rng.below(99), at / 2 % 2 * 2000 + rng.below(99))
  })

  [
    Case { name: "scribble", blade: scribble },
    Case { name: "scribble after a long approach", blade: approach + scribble },
    Case { name: "scribble after a long rest", blade: List.filled(size, Point(0, 0)) + scribble },
    Case { name: "laps", blade: laps },
    Case { name: "saw", blade: saw },
  ]
}

fn main() {
  shape = Polygon([Point(500, 500), Point(3500, 500), Point(3500, 3500), Point(500, 3500)])
  for case in cases() {
    started = Clock.monotonic()
    for part in case.blade.chunks(part_size) { _ = knife.divide(shape, part) }
    between = Clock.monotonic()
    _ = knife.divide(shape, case.blade)
    (parts, whole) = (between - started, Clock.monotonic() - between)

    Console.print("{case.name}: parts {parts}, whole {whole}")
    if whole > parts * slack + 250ms { panic("the whole takes far longer than its parts") }
  }
}
