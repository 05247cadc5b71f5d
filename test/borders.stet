// Checks that dividing a tangled polyline takes about as long by a detailed border as by a plain
// one.

import knife { Fraction, Point, Polygon, Stretch }
import random
import ./figures { box, check, circle, scribble, square }

// The aim is twice as long. This leaves room for a busy machine, and a build that isn't optimized.
const slack = 6

// Returns the stretches by the detailed border.
fn compare(name: Str, detailed: Polygon, polyline: [Point]) -> List<Stretch> {
  plain = Polygon(circle(1000.0, 4))
  started = Clock.monotonic()
  _ = knife.divide(plain, polyline)
  between = Clock.monotonic()
  stretches = knife.divide(detailed, polyline)
  (usual, time) = (between - started, Clock.monotonic() - between)

  Console.print("{name}: plain {usual}, detailed {time}")
  check(time < usual * slack + 250ms, "the detailed border takes about as long")
  stretches
}

fn check_at_rest(size: Int) {
  (disc, polyline) = (Polygon(circle(1000.0, 10_000)), scribble(size))
  staying = compare("{size} points at rest", disc, polyline)
  check(
    staying == [Stretch { place: :inside, points: polyline, first_segment: 0 }],
    "it's all inside",
  )

  leaving = compare("{size} points, then leaving", disc, polyline + [Point(2000, 0)])
  sizes = leaving.map(stretch => (stretch.place, stretch.points.size))
  check(sizes == [(:inside, size + 1), (:outside, 2)], "it leaves on its last stroke")
}

// Each has about 10,000 corners, and stays more than 1 from the line from (0, 0) to (300, 300).
type Border = disc | moat | gear | slanted_comb | pinholes

fn Border.polygon(self) -> Polygon {
  match self {
    :disc => Polygon(circle(1000.0, 10_000))
    :moat => Polygon(square(2000), [circle(1000.0, 10_000)])
    :gear => {
      (inner, outer) = (circle(500.0, 10_000), circle(1000.0, 10_000))
      Polygon(List.filled_by(10_000, at => if at % 2 == 0 { inner[at] } else { outer[at] }))
    }
    :slanted_comb => {
      // Its teeth are long and slanted, so most of their boxes hold the whole polyline.
      teeth = List.filled_by(10_001, at => {
        (x, shift) = (at % 2 * 200_000 - 100_000, 20 * (at / 2) - 50_005)
        Point(x, x + shift)
      })

      Polygon(teeth + [Point(-200_000, 0), Point(-200_000, -200_000)])
    }
    :pinholes => {
      var holes = List.filled_by(2500, at => {
        (x, y) = (at % 50 * 40 - 990, at / 50 * 40 - 1010)
        box(x, y, x + 5, y + 5)
      })

      var rng = random.new(1)
      rng.shuffle(edit holes)
      Polygon(square(2000), holes)
    }
  }
}

type Journey = at_rest | with_trips | commuting

fn Journey.points(self) -> List<Point> {
  var points = scribble(2500)
  for at, edit point in points {
    is_away = match self {
      :at_rest => false
      :with_trips => at % 100 >= 80
      :commuting => at % 2 == 1
    }

    if is_away { point = moved(point, 300, 300) }
  }

  points
}

fn moved(point: Point, right: Int, up: Int) -> Point {
  Point { x: point.x.add(Fraction(right)), y: point.y.add(Fraction(up)) }
}

fn on_spiral(corner: Int, offset: Int) -> Point {
  radius = 1000 + 25 * corner + offset
  match corner % 4 {
    0 => Point(radius, 0)
    1 => Point(0, radius)
    2 => Point(-radius, 0)
    else => Point(0, -radius)
  }
}

// The sides and the strokes are all long, and each one's box holds most of the others.
fn check_spiral() {
  walls = [0, 60].map(offset => List.filled_by(5000, corner => on_spiral(corner, offset)))
  corridor = List.filled_by(5000, corner => on_spiral(corner, 30))
  _ = compare("down a spiral", Polygon(walls[0] + walls[1].reversed()), scribble(5000) + corridor)
}

fn main() {
  for border in Border.all {
    shape = border.polygon()
    for journey in Journey.all {
      points = journey.points()
      stretches = compare("{border.name}, {journey.name}", shape, points)
      place = shape.locate(points[0])
      check(stretches == [Stretch { place, points, first_segment: 0 }], "it stays in one place")
    }
  }

  astride = scribble(5000).map(point => moved(point, 1000, 0))
  _ = compare("at rest on the border", Border.disc.polygon(), astride)

  check_spiral()
  for size in [5000, 20_000] { check_at_rest(size) }
}
