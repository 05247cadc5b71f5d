// Checks that dividing a polyline takes about as long as dividing its short parts one by one,
// however often it crosses or retraces itself.

import knife { Point, Polygon }
import random
import ./figures { box, check, random_jumps, saw }

const size = 6_000
const part_size = 8

// This leaves room for a busy machine. Meeting each stroke with every other costs far more.
const slack = 40

data Case { name: Text, blade: List<Point> }

fn cases() -> List<Case> {
  var rng = random.new(1)
  jumps = random_jumps(edit rng, size)
  approach = List.filled_by(size, at => Point(at - size, at % 2))
  laps = List.filled_by(size, at => {
    Point((at + 1) / 2 % 2 * 2000 + rng.below(99), at / 2 % 2 * 2000 + rng.below(99))
  })

  [
    Case { name: "jumps", blade: jumps },
    Case { name: "jumps after a long approach", blade: approach + jumps },
    Case { name: "jumps after a long rest", blade: List.filled(size, Point(0, 0)) + jumps },
    Case { name: "laps", blade: laps },
    Case { name: "saw", blade: saw(3 * size, 4 * size, 1000) },
  ]
}

fn main() {
  shape = Polygon(box(500, 500, 3500, 3500))
  for case in cases() {
    started = Clock.monotonic()
    for part in case.blade.chunks(part_size) { _ = knife.divide(shape, part) }
    between = Clock.monotonic()
    _ = knife.divide(shape, case.blade)
    (parts, whole) = (between - started, Clock.monotonic() - between)

    Console.print("{case.name}: parts {parts}, whole {whole}")
    check(whole <= parts * slack + 250ms, "the whole takes about as long as its parts")
  }
}
