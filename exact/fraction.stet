// Exact fractions of any size, for coordinates and areas.

import big { Integer }
import ./divisors { are_coprime, gcd_divides, parts_are_coprime }
import ./multiples { Count, is_rounded, rounds_by_count }
import ./ratio { Ratio }
import ./whole { Whole, compare_products, sign_of }

pub type Fraction { internal readonly top: Whole, internal readonly bottom: Whole }
  // It's always in lowest terms.
  claim @bottom.value() > 0 and are_coprime(@top.value(), @bottom.value())

pub Fraction is Equal

pub Fraction is Shown {
  fn text(self) -> Text {
    if @bottom == Whole(1) { "{@top}" } else { "{@top}/{@bottom}" }
  }
}

// Two fractions are == exactly when they're the same number.
pub proof fn Fraction.equals_by_value(self, other: Fraction) {
  claim (self == other) == @is_ratio(other.top.value(), other.bottom.value())

  if @is_ratio(other.top.value(), other.bottom.value()) {
    divisors.lowest_terms_are_unique(
      @top.value(),
      @bottom.value(),
      other.top.value(),
      other.bottom.value(),
    )
    @top.equals_by_value(other.top)
    @bottom.equals_by_value(other.bottom)
  }
}

// Fraction(3) is 3, and Fraction(3, 4) is three quarters.
pub fn Fraction.new(numerator: Int, denominator: Int = 1) -> Fraction {
  require denominator != 0
  claim result.is_ratio(numerator, denominator)

  Fraction.reduced(Whole(numerator), Whole(denominator))
}

// Returns none if the denominator is 0.
pub fn Fraction.from_big(numerator: Integer, denominator: Integer) -> Fraction? {
  claim (result is none) == (denominator.value() == 0)
  claim if result is some(fraction) { fraction.is_ratio(numerator.value(), denominator.value()) }

  if denominator.is_zero() { return none }
  Fraction.reduced(Whole.from_big(copy numerator), Whole.from_big(copy denominator))
}

// Returns the float's exact value, or none for a NaN or an infinity. The float 0.1 isn't 1/10.
pub fn Fraction.from_float(number: F64) -> Fraction? {
  (mantissa, exponent) = number.frexp()
  digits = try Integer.from_float(mantissa * F64(1 << mantissa_bits))
  shift = exponent - mantissa_bits
  Fraction.from_big(digits.shl(max(shift, 0)), Integer.from_int(1).shl(max(-shift, 0)))
}

const mantissa_bits = 53

internal fn Fraction.reduced(top: Whole, bottom: Whole) -> Fraction {
  proved require bottom.value() != 0
  claim result.is_ratio(top.value(), bottom.value())

  common = top.gcd(bottom)
  if common == Whole(1) and bottom.sign() > 0 { return Fraction { top, bottom } }

  (top_part, bottom_part) = (top.without_factor(common), bottom.without_factor(common))
  proof parts_are_coprime(top.value(), bottom.value(), top_part.value(), bottom_part.value())
  if bottom.sign() > 0 { return Fraction { top: top_part, bottom: bottom_part } }

  proof divisors.factors_are_coprime(-top_part.value(), -1, -bottom_part.value(), -1)
  Fraction { top: Whole(0).sub(top_part), bottom: Whole(0).sub(bottom_part) }
}

pub fn Fraction.numerator(self) -> Integer {
  claim result.value() == @top.value()

  @top.to_big()
}

// This is always positive.
pub fn Fraction.denominator(self) -> Integer {
  claim result.value() == @bottom.value()

  @bottom.to_big()
}

// Returns the nearest float, for drawing, or none if the number is too large for one.
pub fn Fraction.to_float(self) -> F64? {
  if @top.as_float() is some(top) and @bottom.as_float() is some(bottom) { return top / bottom }
  @numerator().divide_to_float(@denominator())
}

// Returns -1, 0 or 1, as this number is less than, equal to or greater than the other.
pub fn Fraction.compare(self, other: Fraction) -> Int {
  claim result == sign_of(@top.value() * other.bottom.value() - other.top.value() * @bottom.value())

  compare_products(@top, other.bottom, other.top, @bottom)
}

pub fn Fraction.add(self, other: Fraction) -> Fraction {
  claim result.is_ratio(
    @top.value() * other.bottom.value() + other.top.value() * @bottom.value(),
    @bottom.value() * other.bottom.value(),
  )

  // Only a factor that the denominators share can cancel. Looking just there keeps a long sum fast,
  // since it never takes the gcd of two huge numbers.
  common = @bottom.gcd(other.bottom)
  (own_scale, other_scale) = (other.bottom.without_factor(common), @bottom.without_factor(common))
  top = @top.mul(own_scale).add(other.top.mul(other_scale))
  part = Fraction.reduced(top, common)
  proof sum_is_in_lowest_terms(self, other, own_scale.value(), other_scale.value(), part)
  Fraction { top: part.top, bottom: part.bottom.mul(own_scale.mul(other_scale)) }
}

proof fn sum_is_in_lowest_terms(
  a: Fraction,
  b: Fraction,
  a_scale: Int,
  b_scale: Int,
  part: Fraction,
) {
  spec common = divisors.gcd_of(a.bottom.value(), b.bottom.value())
  spec top = a.top.value() * a_scale + b.top.value() * b_scale

  require a_scale * common == b.bottom.value(), b_scale * common == a.bottom.value()
  require part.is_ratio(top, common)

  claim a_scale > 0 and b_scale > 0
  claim are_coprime(part.top.value(), part.bottom.value() * (a_scale * b_scale))

  parts_are_coprime(a.bottom.value(), b.bottom.value(), b_scale, a_scale)
  divisors.sum_is_coprime(a.top.value(), a_scale, b.top.value(), b_scale, common)
  divisors.sum_is_coprime(b.top.value(), b_scale, a.top.value(), a_scale, common)
  divisors.coprime_to_product(top, a_scale, b_scale)
  divisors.reduced_top_is_coprime(
    part.top.value(),
    part.bottom.value(),
    top,
    common,
    a_scale * b_scale,
  )
}

pub fn Fraction.sub(self, other: Fraction) -> Fraction {
  claim result.is_ratio(
    @top.value() * other.bottom.value() - other.top.value() * @bottom.value(),
    @bottom.value() * other.bottom.value(),
  )

  proof divisors.factors_are_coprime(-other.top.value(), -1, other.bottom.value(), 1)
  @add(Fraction { top: Whole(0).sub(other.top), bottom: other.bottom })
}

pub fn Fraction.mul(self, other: Fraction) -> Fraction {
  claim result.is_ratio(@top.value() * other.top.value(), @bottom.value() * other.bottom.value())

  Fraction.reduced(@top.mul(other.top), @bottom.mul(other.bottom))
}

// Returns the nearest whole multiple of the step, or from halfway, the greater one.
internal fn Fraction.round_to(self, step: Fraction) -> Fraction {
  proved require step.top.value() > 0
  claim is_rounded(result.value(), @value(), step.value())

  // This number is top / bottom steps. Add a half to that, and round down.
  (top, bottom) = (@top.mul(step.bottom), @bottom.mul(step.top))
  steps = top.add(top).add(bottom).floor_div(bottom.add(bottom))
  rounded = Fraction.reduced(steps.mul(step.top), step.bottom)
  proof rounds_by_count(rounded.value(), @value(), step.value(), Count { value: steps.value() })
  rounded
}

// Whether this number is numerator / denominator.
pub spec fn Fraction.is_ratio(self, numerator: Int, denominator: Int) -> Bool {
  @top.value() * denominator == numerator * @bottom.value()
}

internal spec fn Fraction.value(self) -> Ratio {
  Ratio { top: @top.value(), bottom: @bottom.value() }
}
