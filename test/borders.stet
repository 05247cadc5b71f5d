// Checks that dividing a tangled track takes about as long by a detailed border as by a plain one.

import knife { Point, Polygon, Stretch }
import ./figures { check, circle, scribble }

// The aim is twice as long. This leaves room for a busy machine.
const slack = 4

// Returns the stretches by the detailed border.
fn compare(name: Str, detailed: Polygon, track: [Point]) -> List<Stretch> {
  plain = Polygon(circle(1000.0, 4))
  started = Clock.monotonic()
  _ = knife.divide(plain, track)
  between = Clock.monotonic()
  stretches = knife.divide(detailed, track)
  (usual, time) = (between - started, Clock.monotonic() - between)

  Console.print("{name}: plain {usual}, detailed {time}")
  check(time < usual * slack + 250ms, "the detailed border takes about as long")
  stretches
}

fn check_at_rest(size: Int) {
  (disc, track) = (Polygon(circle(1000.0, 10_000)), scribble(size))
  staying = compare("{size} points at rest", disc, track)
  check(staying == [Stretch { place: :inside, points: track, first_segment: 0 }], "it's all inside")

  leaving = compare("{size} points, then leaving", disc, track + [Point(2000, 0)])
  sizes = leaving.map(stretch => (stretch.place, stretch.points.size))
  check(sizes == [(:inside, size + 1), (:outside, 2)], "it leaves on its last stroke")
}

fn main() {
  for size in [5000, 20_000] { check_at_rest(size) }
}
