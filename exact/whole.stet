// Integers of any size. Those that fit in an Int, as most coordinates do, never allocate.

import big { Integer }

// A number is only large if it doesn't fit in an Int, so each has one form and == compares values.
type Form = small(Int) | large(Frozen<Integer>)

pub type Whole { form: Form }

pub Whole is Equal

pub Whole is Shown {
  fn text(self) -> Text { @to_big().decimal() }
}

pub spec fn Whole.value(self) -> Int {
  match @form {
    :small(number) => number
    :large(number) => number.value.value()
  }
}

pub fn Whole.new(number: Int) -> Whole {
  claim result.value() == number

  Whole { form: :small(number) }
}

pub fn Whole.from_big(take number: Integer) -> Whole {
  claim result.value() == (old number).value()

  if number.to_int() is some(small) { return Whole(small) }
  Whole { form: :large(Frozen.of(number)) }
}

pub fn Whole.to_big(self) -> Integer {
  claim result.value() == @value()

  match @form {
    :small(number) => Integer.from_int(number)
    :large(number) => number.value
  }
}

pub fn Whole.add(self, other: Whole) -> Whole {
  claim result.value() == @value() + other.value()

  if @form is :small(a) and other.form is :small(b) and a.checked_add(b) is some(sum) {
    return Whole(sum)
  }

  Whole.from_big(@to_big().add(other.to_big()))
}

pub fn Whole.sub(self, other: Whole) -> Whole {
  claim result.value() == @value() - other.value()

  if @form is :small(a) and other.form is :small(b) and a.checked_sub(b) is some(difference) {
    return Whole(difference)
  }

  Whole.from_big(@to_big().sub(other.to_big()))
}

pub fn Whole.mul(self, other: Whole) -> Whole {
  claim result.value() == @value() * other.value()

  if @form is :small(a) and other.form is :small(b) and a.checked_mul(b) is some(product) {
    return Whole(product)
  }

  Whole.from_big(@to_big().mul(other.to_big()))
}

// Returns -1, 0 or 1.
pub fn Whole.sign(self) -> Int {
  claim result == sign_of(@value())

  match @form {
    :small(number) => number.sign()
    :large(number) => number.value.sign()
  }
}

// Returns the sign of a * b - c * d. It doesn't allocate if the four numbers are small.
pub fn compare_products(a: Whole, b: Whole, c: Whole, d: Whole) -> Int {
  claim result == sign_of(a.value() * b.value() - c.value() * d.value())

  if a.form is :small(p) and b.form is :small(q) and c.form is :small(r) and d.form is :small(s) {
    return Int((i128(p) * q - i128(r) * s).sign())
  }

  a.mul(b).sub(c.mul(d)).sign()
}

// Returns the greatest common divisor, which is positive unless both numbers are 0.
pub fn Whole.gcd(self, other: Whole) -> Whole {
  claim result.value() >= 0

  if @form is :small(a) and other.form is :small(b) and min(a, b) > Int.min_value() {
    return Whole(a.gcd(b))
  }

  Whole.from_big(@to_big().magnitude.gcd(other.to_big().magnitude).to_integer())
}

// Divides by a factor of this number. Any other divisor is a bug, and panics instead of rounding.
pub fn Whole.without_factor(self, factor: Whole) -> Whole {
  claim factor.value() != 0 and result.value() * factor.value() == @value()

  if @form is :small(a) and factor.form is :small(b) and b > 0 and a % b == 0 {
    return Whole(a / b)
  }

  division = @to_big().div_rem_truncated(factor.to_big()) else panic("a factor isn't 0")
  if not division.remainder.is_zero() { panic("a factor leaves no remainder") }
  Whole.from_big(division.quotient)
}

pub spec fn sign_of(number: Int) -> Int {
  if number < 0 { -1 } else if number > 0 { 1 } else { 0 }
}
