// Measures rings by the shoelace formula.

import ./fraction { Fraction }
import ./plane { Point, scaled }
import ./ratio { Ratio, same_is_transitive, sum_of_same }

// Returns the area inside the outline, less that inside each hole.
pub fn area_between(outline: [Point], holes: [List<Point>]) -> Fraction {
  claim is_area_between(result, outline, holes)

  var area = enclosed_area(outline)
  for at, hole in holes {
    hole_area = enclosed_area(hole)
    spec before = area.value()
    area = area.sub(hole_area)
    proof sum_of_same(
      area.value(),
      before,
      hole_area.value().neg(),
      shoelace_area(outline, holes[..at]),
      ring_area(hole).neg(),
    )
  }

  area
}

fn enclosed_area(ring: [Point]) -> Fraction {
  claim result.value().is_same(ring_area(ring))

  var doubled = Fraction(0)
  for at, start in ring {
    term = cross(start, ring[(at + 1) % ring.size])
    spec before = doubled.value()
    doubled = doubled.add(term)
    proof sum_of_same(
      doubled.value(),
      before,
      term.value(),
      shoelace_sum(ring, at),
      lace(start, ring[(at + 1) % ring.size]),
    )
  }

  area = half_magnitude(doubled)
  proof same_is_transitive(area.value(), half(doubled.value().abs()), ring_area(ring))
  area
}

fn half_magnitude(number: Fraction) -> Fraction {
  claim result.value().is_same(half(number.value().abs()))

  number.mul(Fraction(number.top.sign(), 2))
}

fn cross(start: Point, end: Point) -> Fraction {
  claim result.value().is_same(lace(start, end))

  (p, q) = (scaled(start), scaled(end))
  Fraction.reduced(p.x.mul(q.y).sub(q.x.mul(p.y)), p.scale.mul(q.scale))
}

pub spec fn is_area_between(area: Fraction, outline: [Point], holes: [List<Point>]) -> Bool {
  area.value().is_same(shoelace_area(outline, holes))
}

spec fn shoelace_area(outline: [Point], holes: [List<Point>]) -> Ratio {
  last = holes.last() else return ring_area(outline)
  shoelace_area(outline, holes[..holes.size - 1]).sub(ring_area(last))
}

spec fn ring_area(ring: [Point]) -> Ratio {
  opaque

  half(shoelace_sum(ring, ring.size).abs())
}

// The sum over this many of the ring's edges.
spec fn shoelace_sum(ring: [Point], count: Int) -> Ratio {
  if not 0 < count <= ring.size { return Ratio { top: 0 } }
  shoelace_sum(ring, count - 1).add(lace(ring[count - 1], ring[count % ring.size]))
}

spec fn lace(start: Point, end: Point) -> Ratio {
  opaque

  start.x.value().mul(end.y.value()).sub(end.x.value().mul(start.y.value()))
}

spec fn half(number: Ratio) -> Ratio { number.mul(Ratio { top: 1, bottom: 2 }) }
