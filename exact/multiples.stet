// What it means to round a number to a multiple of a step, and that no other multiple is nearer.

import ./ratio { Ratio }

// An `any` over Int would only cover 64 bits.
pub spec data Count { value: Int }

pub spec fn is_multiple(number: Ratio, step: Ratio) -> Bool {
  any count: Count { is_steps(number, count, step) }
}

spec fn is_steps(number: Ratio, count: Count, step: Ratio) -> Bool {
  opaque

  number.is_same(step.mul(Ratio { top: count.value }))
}

// It's a multiple that's less than half a step below the number, or at most half a step above it.
pub spec fn is_rounded(rounded: Ratio, number: Ratio, step: Ratio) -> Bool {
  opaque

  (move, half) = (rounded.sub(number), step.mul(Ratio { top: 1, bottom: 2 }))
  is_multiple(rounded, step) and half.neg().is_less(move) and not half.is_less(move)
}

// The count is number / step + 1/2, rounded down.
pub proof fn rounds_by_count(rounded: Ratio, number: Ratio, step: Ratio, count: Count) {
  spec (top, bottom) = (number.top * step.bottom, number.bottom * step.top)

  require step.top > 0, rounded.top * step.bottom == count.value * step.top * rounded.bottom
  require 0 <= 2 * top + bottom - count.value * (2 * bottom) < 2 * bottom

  claim is_rounded(rounded, number, step)

  mul_monotonic(1 - bottom, 2 * (count.value * bottom - top), rounded.bottom)
}

// No multiple of the step is nearer, and any other that's as near is less.
pub proof fn rounds_to_nearest(rounded: Ratio, number: Ratio, step: Ratio, other: Ratio) {
  spec (own, others) = (rounded.sub(number).abs(), other.sub(number).abs())

  require step.top > 0, is_rounded(rounded, number, step), is_multiple(other, step)

  claim not others.is_less(own) and (own.is_less(others) or not rounded.is_less(other))

  are_a_step_apart(rounded, other, step)

  // These are the two moves, the gap between them and the step, over one denominator.
  (move, other_move) = (
    rounded.sub(number).top * other.bottom * step.bottom,
    other.sub(number).top * rounded.bottom * step.bottom,
  )
  (gap, whole) = (
    other.sub(rounded).top * step.bottom * number.bottom,
    step.top * rounded.bottom * other.bottom * number.bottom,
  )
  prove other_move == move + gap
  prove -whole < 2 * move <= whole
  prove gap == 0 or gap >= whole or gap <= -whole
  prove (gap > 0) == rounded.is_less(other)
  prove max(move, -move) == own.top * other.bottom * step.bottom
  prove max(other_move, -other_move) == others.top * rounded.bottom * step.bottom
  prove own.top * other.bottom <= others.top * rounded.bottom
  prove if gap > 0 { own.top * other.bottom < others.top * rounded.bottom }
}

proof fn are_a_step_apart(a: Ratio, b: Ratio, step: Ratio) {
  require step.top > 0, is_multiple(a, step), is_multiple(b, step)
  claim a.is_same(b) or not b.sub(a).abs().is_less(step)

  prove every m: Count {
    every n: Count {
      if is_steps(a, m, step) and is_steps(b, n, step) {
        a.is_same(b) or not b.sub(a).abs().is_less(step)
      }
    }
  } by {
    counts_are_apart(a, b, step, m, n)
  }
}

proof fn counts_are_apart(a: Ratio, b: Ratio, step: Ratio, m: Count, n: Count) {
  require step.top > 0, is_steps(a, m, step), is_steps(b, n, step)
  claim a.is_same(b) or not b.sub(a).abs().is_less(step)

  prove b.sub(a).top * step.bottom == (n.value - m.value) * (step.top * a.bottom * b.bottom)
}
