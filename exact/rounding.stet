// Moves points to a grid, whose points have whole multiples of a step as their coordinates.

import ./fraction { Fraction }
import ./plane { Point }

pub fn round_ring(ring: [Point], step: Fraction) -> List<Point> {
  proved require is_positive(step)

  ring.map(corner => Point { x: corner.x.round_to(step), y: corner.y.round_to(step) })
}

pub spec fn is_positive(step: Fraction) -> Bool { step.top.value() > 0 }
