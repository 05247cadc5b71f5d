// Moves points to a grid, whose points have whole multiples of a step as their coordinates.

import ./fraction { Fraction }
import ./multiples { is_multiple, is_rounded, rounds_to_nearest }
import ./plane { Point }

pub fn round_ring(ring: [Point], step: Fraction) -> List<Point> {
  proved require is_positive(step)
  claim is_rounded_ring(result, ring, step)

  ring.map(corner => Point { x: corner.x.round_to(step), y: corner.y.round_to(step) })
}

pub spec fn is_positive(step: Fraction) -> Bool { step.top.value() > 0 }

pub spec fn is_rounded_ring(rounded: [Point], ring: [Point], step: Fraction) -> Bool {
  rounded.size == ring.size and every at, corner in ring {
    is_rounded(rounded[at].x.value(), corner.x.value(), step.value())
      and is_rounded(rounded[at].y.value(), corner.y.value(), step.value())
  }
}

// A coordinate that's already on the grid doesn't move.
pub proof fn multiples_stay(rounded: Fraction, number: Fraction, step: Fraction) {
  require is_positive(step), is_multiple(number.value(), step.value())
  require is_rounded(rounded.value(), number.value(), step.value())
  claim rounded == number

  rounds_to_nearest(rounded.value(), number.value(), step.value(), number.value())
  rounded.equals_by_value(number)
}
