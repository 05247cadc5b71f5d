// Exact fractions of any size, for coordinates and areas.

import big { Integer }
import ./whole { Whole, compare_products, sign_of }

// It's kept in lowest terms, so == compares values.
pub type Fraction { internal readonly top: Whole, internal readonly bottom: Whole }
  claim @bottom.value() > 0

pub Fraction is Equal

pub Fraction is Shown {
  fn text(self) -> Text {
    if @bottom == Whole(1) { "{@top}" } else { "{@top}/{@bottom}" }
  }
}

// Fraction(3) is 3, and Fraction(3, 4) is three quarters.
pub fn Fraction.new(numerator: Int, denominator: Int = 1) -> Fraction {
  require denominator != 0
  claim result.is_ratio(numerator, denominator)

  Fraction.reduced(Whole(numerator), Whole(denominator))
}

// Returns none if the denominator is 0.
pub fn Fraction.from_big(numerator: Integer, denominator: Integer) -> Fraction? {
  claim (result is none) == (denominator.value() == 0)
  claim if result is some(fraction) { fraction.is_ratio(numerator.value(), denominator.value()) }

  if denominator.is_zero() { return none }
  Fraction.reduced(Whole.from_big(copy numerator), Whole.from_big(copy denominator))
}

// Returns the float's exact value, or none for a NaN or an infinity. The float 0.1 isn't 1/10.
pub fn Fraction.from_float(number: F64) -> Fraction? {
  (mantissa, exponent) = number.frexp()
  digits = try Integer.from_float(mantissa * F64(1 << mantissa_bits))
  shift = exponent - mantissa_bits
  Fraction.from_big(digits.shl(max(shift, 0)), Integer.from_int(1).shl(max(-shift, 0)))
}

const mantissa_bits = 53

internal fn Fraction.reduced(top: Whole, bottom: Whole) -> Fraction {
  require bottom.sign() != 0
  claim result.is_ratio(top.value(), bottom.value())

  common = top.gcd(bottom)
  factor = if bottom.sign() < 0 { Whole(0).sub(common) } else { common }
  Fraction { top: top.without_factor(factor), bottom: bottom.without_factor(factor) }
}

pub fn Fraction.numerator(self) -> Integer { @top.to_big() }

// This is always positive.
pub fn Fraction.denominator(self) -> Integer { @bottom.to_big() }

// Returns the nearest float, for drawing, or none if the number is too large for one.
pub fn Fraction.to_float(self) -> F64? { @numerator().divide_to_float(@denominator()) }

// Returns -1, 0 or 1, as this number is less than, equal to or greater than the other.
pub fn Fraction.compare(self, other: Fraction) -> Int {
  claim result == sign_of(@top.value() * other.bottom.value() - other.top.value() * @bottom.value())

  compare_products(@top, other.bottom, other.top, @bottom)
}

pub fn Fraction.add(self, other: Fraction) -> Fraction {
  claim result.is_ratio(
    @top.value() * other.bottom.value() + other.top.value() * @bottom.value(),
    @bottom.value() * other.bottom.value(),
  )

  // Only a factor that the denominators share can cancel. Looking just there keeps a long sum fast,
  // since it never takes the gcd of two huge numbers.
  common = @bottom.gcd(other.bottom)
  (own_scale, other_scale) = (other.bottom.without_factor(common), @bottom.without_factor(common))
  top = @top.mul(own_scale).add(other.top.mul(other_scale))
  factor = top.gcd(common)
  Fraction {
    top: top.without_factor(factor),
    bottom: other_scale.mul(other.bottom.without_factor(factor)),
  }
}

pub fn Fraction.sub(self, other: Fraction) -> Fraction {
  claim result.is_ratio(
    @top.value() * other.bottom.value() - other.top.value() * @bottom.value(),
    @bottom.value() * other.bottom.value(),
  )

  @add(Fraction { top: Whole(0).sub(other.top), bottom: other.bottom })
}

pub fn Fraction.mul(self, other: Fraction) -> Fraction {
  claim result.is_ratio(@top.value() * other.top.value(), @bottom.value() * other.bottom.value())

  Fraction.reduced(@top.mul(other.top), @bottom.mul(other.bottom))
}

// Whether this number is numerator / denominator.
pub spec fn Fraction.is_ratio(self, numerator: Int, denominator: Int) -> Bool {
  @top.value() * denominator == numerator * @bottom.value()
}
