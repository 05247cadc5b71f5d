// Integers of any size. Those that fit in an Int, as most coordinates do, never allocate.

import big { Integer }
import ./divisors { divides, gcd_of }
import ./lehmer

type Form = small(Int) | large(Frozen<Integer>)

pub type Whole { form: Form }
  // A number is only large if it doesn't fit in an Int, so each has one form.
  claim if @form is :large(number) {
    not Int.min_value() <= number.value.value() <= Int.max_value()
  }

pub Whole is Equal

pub Whole is Shown {
  fn text(self) -> Text { @to_big().decimal() }
}

pub spec fn Whole.value(self) -> Int {
  opaque

  match @form {
    :small(number) => number
    :large(number) => number.value.value()
  }
}

pub proof fn Whole.equals_by_value(self, other: Whole) {
  claim (self == other) == (@value() == other.value())

  if @form is :large(a) and other.form is :large(b) { a.value.equals_by_value(b.value) }
}

pub fn Whole.new(number: Int) -> Whole {
  claim result.value() == number

  Whole { form: :small(number) }
}

pub fn Whole.from_big(take number: Integer) -> Whole {
  claim result.value() == (old number).value()

  if number.to_int() is some(small) { return Whole(small) }
  Whole { form: :large(Frozen.of(number)) }
}

pub fn Whole.to_big(self) -> Integer {
  claim result.value() == @value()

  match @form {
    :small(number) => Integer.from_int(number)
    :large(number) => number.value
  }
}

// Returns the number as a float, if it's in the range where floats hold every integer.
pub fn Whole.as_float(self) -> F64? {
  if @form is :small(number) and -(1 << 53) <= number <= 1 << 53 { F64(number) } else { none }
}

pub fn Whole.add(self, other: Whole) -> Whole {
  claim result.value() == @value() + other.value()

  if @form is :small(a) and other.form is :small(b) and a.checked_add(b) is some(sum) {
    return Whole(sum)
  }

  Whole.from_big(@to_big().add(other.to_big()))
}

pub fn Whole.sub(self, other: Whole) -> Whole {
  claim result.value() == @value() - other.value()

  if @form is :small(a) and other.form is :small(b) and a.checked_sub(b) is some(difference) {
    return Whole(difference)
  }

  Whole.from_big(@to_big().sub(other.to_big()))
}

pub fn Whole.mul(self, other: Whole) -> Whole {
  claim result.value() == @value() * other.value()

  if @form is :small(a) and other.form is :small(b) and a.checked_mul(b) is some(product) {
    return Whole(product)
  }

  Whole.from_big(@to_big().mul(other.to_big()))
}

// Returns -1, 0 or 1.
pub fn Whole.sign(self) -> Int {
  claim result == sign_of(@value())

  match @form {
    :small(number) => number.sign()
    :large(number) => number.value.sign()
  }
}

// Returns the sign of a * b - c * d. It doesn't allocate if the four numbers are small.
pub fn compare_products(a: Whole, b: Whole, c: Whole, d: Whole) -> Int {
  claim result == sign_of(a.value() * b.value() - c.value() * d.value())

  if a.form is :small(p) and b.form is :small(q) and c.form is :small(r) and d.form is :small(s) {
    return Int((i128(p) * q - i128(r) * s).sign())
  }

  a.mul(b).sub(c.mul(d)).sign()
}

// Returns the greatest common divisor, which is positive unless both numbers are 0.
pub fn Whole.gcd(self, other: Whole) -> Whole {
  claim result.value() == gcd_of(@value(), other.value())

  if @form is :small(a) and other.form is :small(b) and min(a, b) > Int.min_value() {
    return Whole(small_gcd(a, b))
  }

  proof divisors.gcd_ignores_signs(@value(), other.value())
  var a = @to_big().abs(), b = other.to_big().abs()
  loop {
    invariant gcd_of(a.value(), b.value()) == gcd_of(@value(), other.value())
    decreases b.value()

    if a.to_int() is some(x) and b.to_int() is some(y) { return Whole(small_gcd(x, y)) }
    (a, b) = lehmer.shrink(a, b) else return Whole.from_big(a)
  }
}

fn small_gcd(a: Int, b: Int) -> Int {
  require min(a, b) > Int.min_value()
  claim result == gcd_of(a, b)

  common = a.gcd(b)
  proof divisors.gcd_is_greatest(a, b, common)
  common
}

// Divides by a factor of this number.
pub fn Whole.without_factor(self, factor: Whole) -> Whole {
  proved require divides(factor.value(), @value())
  claim result.value() * factor.value() == @value()

  if @form is :small(a) and factor.form is :small(b) and b > 0 { return Whole(a / b) }

  division = @to_big().div_rem_floor(factor.to_big()) else never
  proof divisors.leaves_no_remainder(
    factor.value(),
    @value(),
    division.quotient.value(),
    division.remainder.value(),
  )
  Whole.from_big(division.quotient)
}

// Divides, and rounds down.
pub fn Whole.floor_div(self, divisor: Whole) -> Whole {
  proved require divisor.value() > 0
  claim 0 <= @value() - result.value() * divisor.value() < divisor.value()

  if @form is :small(a) and divisor.form is :small(b) { return Whole(a.floor_div(b)) }

  division = @to_big().div_rem_floor(divisor.to_big()) else never
  Whole.from_big(division.quotient)
}

pub spec fn sign_of(number: Int) -> Int {
  if number < 0 { -1 } else if number > 0 { 1 } else { 0 }
}
