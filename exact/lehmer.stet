// Shrinks two big numbers without changing their greatest common divisor, by Lehmer's method. The
// package `big` has a gcd too, but no proof can rely on it.

import big { Integer }
import ./divisors { gcd_ignores_signs, gcd_of, step_keeps_gcd }

// Takes one or more steps of Euclid's algorithm. Returns none if b is 0, so that there's none left.
pub fn shrink(a: Integer, b: Integer) -> (Integer, Integer)? {
  proved require a.value() >= 0 and b.value() >= 0
  claim (result is none) == (b.value() == 0)
  claim if result is some((c, d)) {
    c.value() >= 0
      and 0 <= d.value() < b.value()
      and gcd_of(c.value(), d.value()) == gcd_of(a.value(), b.value())
  }

  if leap(a, b) is some(pair) and pair.1.compare(b) < 0 { return pair }

  division = try a.div_rem_floor(b)
  proof step_keeps_gcd(a.value(), b.value(), division.quotient.value())
  (copy b, take division.remainder)
}

const head_bits = 62

// The steps are only good guesses until they've used up half of the heads' bits.
const half_head = 1 << (head_bits / 2)

type Weight = Int where -half_head < it < half_head

// A sum of multiples of a and b, and the same sum of their leading bits.
data Mix { of_a: Weight, of_b: Weight, head: Int } where head >= 0

spec fn Mix.value(self, a: Integer, b: Integer) -> Int { @of_a * a.value() + @of_b * b.value() }

fn Mix.magnitude(self, a: Integer, b: Integer) -> Integer {
  claim result.value() == max(@value(a, b), -@value(a, b))

  a.mul_int(@of_a).add(b.mul_int(@of_b)).abs()
}

// Guesses many quotients from the numbers' leading bits, and then takes all those steps at once. A
// wrong guess only costs time. Returns none if the numbers' sizes are too far apart to guess any.
fn leap(a: Integer, b: Integer) -> (Integer, Integer)? {
  claim if result is some((c, d)) {
    c.value() >= 0
      and d.value() >= 0
      and gcd_of(c.value(), d.value()) == gcd_of(a.value(), b.value())
  }

  shift = max(max(a.magnitude.bit_length(), b.magnitude.bit_length()) - head_bits, 0)
  (a_head, b_head) = (try a.shr(shift).to_int(), try b.shr(shift).to_int())
  if min(a_head, b_head) <= half_head { return none }

  var first = Mix { of_a: 1, of_b: 0, head: a_head }
  var second = Mix { of_a: 0, of_b: 1, head: b_head }
  while second.head > half_head {
    invariant gcd_of(first.value(a, b), second.value(a, b)) == gcd_of(a.value(), b.value())
    decreases second.head

    quotient = Weight.of(first.head / second.head) else break
    rest = Mix {
      of_a: Weight.of(first.of_a - quotient * second.of_a) else break,
      of_b: Weight.of(first.of_b - quotient * second.of_b) else break,
      head: first.head % second.head,
    }

    proof step_keeps_gcd(first.value(a, b), second.value(a, b), quotient)
    (first, second) = (second, rest)
  }

  proof gcd_ignores_signs(first.value(a, b), second.value(a, b))
  (first.magnitude(a, b), second.magnitude(a, b))
}
