expect Fraction(6, -4) == Fraction(-3, 2)
expect Fraction(0, -7) == Fraction(0)
expect "{Fraction(6, -4)} {Fraction(8, 4)}" == "-3/2 2"
expect "{Fraction(Int.min_value(), -1)}" == "9223372036854775808"
expect Fraction.from_big(Integer.from_int(1), Integer.from_int(0)) is none

type Denominator = i16 where it > 0

test "arithmetic follows the school rules, in lowest terms" (
  a: i16,
  b: Denominator,
  c: i16,
  d: Denominator,
) {
  (x, y) = (Fraction(a, b), Fraction(c, d))
  expect x.add(y) == Fraction(a * d + c * b, b * d)
  expect x.sub(y) == Fraction(a * d - c * b, b * d)
  expect x.mul(y) == Fraction(a * c, b * d)
  expect x.compare(y) == (Int(a) * d - Int(c) * b).sign()
}

test "a sum that outgrows an Int comes back exactly" {
  var sum = Fraction(0)
  for n in 1..=200 { sum = sum.add(Fraction(1, n)) }
  expect sum.denominator().to_int() is none
  expect Fraction.from_big(sum.numerator(), sum.denominator()) == sum

  for n in 2..=200 { sum = sum.sub(Fraction(1, n)) }
  expect sum == Fraction(1)
}

expect Fraction(13, 3).round_to(Fraction(1, 2)) == Fraction(9, 2)
expect Fraction(5, 2).round_to(Fraction(1)) == Fraction(3)
expect Fraction(-5, 2).round_to(Fraction(1)) == Fraction(-2)
expect Fraction(-8, 3).round_to(Fraction(1)) == Fraction(-3)
expect "{Fraction(Int.max_value()).round_to(Fraction(2))}" == "9223372036854775808"

test "rounding changes just at halfway, however large or fine the numbers are" (
  count: Int,
  top: Denominator,
  bottom: Denominator,
) {
  tiny = Fraction(1, Int.max_value()).mul(Fraction(1, Int.max_value()))
  huge = Fraction(Int.max_value()).mul(Fraction(Int.max_value()))
  for scale in [tiny, Fraction(1), huge] {
    step = Fraction(top, bottom).mul(scale)
    low = step.mul(Fraction(count))
    (halfway, hair) = (low.add(step.mul(Fraction(1, 2))), step.mul(tiny))
    for number in [low.sub(hair), low, low.add(hair), halfway.sub(hair)] {
      expect number.round_to(step) == low
    }

    for number in [halfway, halfway.add(hair)] { expect number.round_to(step) == low.add(step) }
  }
}

expect Fraction.from_float(-2.75) == Fraction(-11, 4)
expect Fraction.from_float(0.1) == Fraction(3602879701896397, 1 << 55)
expect Fraction.from_float(F64.infinity()) is none
expect Fraction.from_float(0.0 / 0.0) is none

test "every finite float comes back as it was" (number: F64) {
  if number.is_finite() {
    expect Fraction.from_float(number)?.to_float() == number
  } else {
    expect Fraction.from_float(number) is none
  }
}

test "a fraction goes to its nearest float, on both sides of 2^53" (top: i8, bottom: i8) {
  for (a, b) in [(0, 200), (1 << 53, 200), (-(1 << 53), 1 << 53), (0, 1 << 53)] {
    number = Fraction(a + top, b + bottom)
    expect number.to_float() == number.numerator().divide_to_float(number.denominator())
  }
}

test "the smallest and largest floats are exact, and a larger number isn't a float" {
  expect Fraction.from_float(F64.from_bits(1))?.to_float() == F64.from_bits(1)
  largest = Fraction.from_float(F64.max_value()) else panic("it's finite")
  expect largest.to_float() == F64.max_value()
  expect largest.add(largest).to_float() is none
}
