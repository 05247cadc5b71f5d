// Facts about greatest common divisors, for proving that fractions stay in lowest terms.

// Shows that `gcd` is the greatest common divisor of a and b. It divides both, and any other common
// divisor divides it, since it's a sum of their multiples.
spec data Evidence { gcd: Int, a_part: Int, b_part: Int, a_weight: Int, b_weight: Int }

spec fn Evidence.fits(self, a: Int, b: Int) -> Bool {
  @gcd >= 0
    and a == @a_part * @gcd
    and b == @b_part * @gcd
    and @gcd == @a_weight * a + @b_weight * b
}

spec fn euclid(a: Int, b: Int) -> Evidence {
  opaque

  decreases max(b, -b)
  claim result.fits(a, b)

  if b == 0 {
    sign = if a < 0 { -1 } else { 1 }
    return Evidence { gcd: max(a, -a), a_part: sign, b_part: 0, a_weight: sign, b_weight: 0 }
  }

  euclid(b, a % b).before_step(a / b)
}

// Turns evidence about (b, a - quotient * b) into evidence about (a, b).
spec fn Evidence.before_step(self, quotient: Int) -> Evidence {
  Evidence {
    gcd: @gcd,
    a_part: @b_part + quotient * @a_part,
    b_part: @a_part,
    a_weight: @b_weight,
    b_weight: @a_weight - quotient * @b_weight,
  }
}

pub spec fn gcd_of(a: Int, b: Int) -> Int {
  opaque

  claim result >= 0 and (result == 0) == (a == 0 and b == 0)

  euclid(a, b).gcd
}

pub spec fn divides(factor: Int, number: Int) -> Bool {
  opaque

  factor != 0 and number % factor == 0
}

pub proof fn leaves_no_remainder(factor: Int, number: Int, quotient: Int, remainder: Int) {
  require divides(factor, number), number == quotient * factor + remainder
  require max(remainder, -remainder) < max(factor, -factor)
  claim remainder == 0
}

proof fn gcd_is_unique(a: Int, b: Int, other: Evidence) {
  require other.fits(a, b)
  claim gcd_of(a, b) == other.gcd

  own = euclid(a, b)
  prove own.gcd == (own.a_weight * other.a_part + own.b_weight * other.b_part) * other.gcd
  prove other.gcd == (other.a_weight * own.a_part + other.b_weight * own.b_part) * own.gcd
}

proof fn mutual_multiples(a: Int, b: Int, a_over_b: Int, b_over_a: Int) {
  require a >= 0, b >= 0, a == a_over_b * b, b == b_over_a * a
  claim a == b
}

pub proof fn gcd_divides(a: Int, b: Int) {
  require a != 0 or b != 0
  claim divides(gcd_of(a, b), a) and divides(gcd_of(a, b), b)
}

// A common divisor that the gcd divides is the gcd.
pub proof fn gcd_is_greatest(a: Int, b: Int, common: Int) {
  spec gcd = gcd_of(a, b)

  claim gcd <= max(max(a, -a), max(b, -b))
  claim if gcd > 0 { a % gcd == 0 and b % gcd == 0 }
  claim if gcd > 0 and common > 0 and a % common == 0 and b % common == 0 and common % gcd == 0 {
    common == gcd
  }

  found = euclid(a, b)
  if gcd > 0 and common > 0 and a % common == 0 and b % common == 0 and common % gcd == 0 {
    times = found.a_weight * (a / common) + found.b_weight * (b / common)
    mutual_multiples(gcd, common, times, common / gcd)
  }
}

// A step of Euclid's algorithm keeps the gcd, whatever quotient it uses.
pub proof fn step_keeps_gcd(a: Int, b: Int, quotient: Int) {
  claim gcd_of(b, a - quotient * b) == gcd_of(a, b)

  gcd_is_unique(a, b, euclid(b, a - quotient * b).before_step(quotient))
}

pub proof fn gcd_ignores_signs(a: Int, b: Int) {
  claim gcd_of(max(a, -a), max(b, -b)) == gcd_of(a, b)

  found = euclid(a, b)
  (a_sign, b_sign) = (if a < 0 { -1 } else { 1 }, if b < 0 { -1 } else { 1 })
  gcd_is_unique(max(a, -a), max(b, -b), Evidence {
    gcd: found.gcd,
    a_part: a_sign * found.a_part,
    b_part: b_sign * found.b_part,
    a_weight: a_sign * found.a_weight,
    b_weight: b_sign * found.b_weight,
  })
}

pub spec fn are_coprime(a: Int, b: Int) -> Bool { gcd_of(a, b) == 1 }

proof fn coprime_by_sum(a: Int, b: Int, a_weight: Int, b_weight: Int) {
  require a_weight * a + b_weight * b == 1
  claim are_coprime(a, b) and are_coprime(b, a)

  gcd_is_unique(a, b, Evidence { gcd: 1, a_part: a, b_part: b, a_weight, b_weight })
  step_keeps_gcd(a, b, 0)
}

pub proof fn parts_are_coprime(a: Int, b: Int, a_part: Int, b_part: Int) {
  require b != 0, a == a_part * gcd_of(a, b), b == b_part * gcd_of(a, b)
  claim are_coprime(a_part, b_part) and are_coprime(b_part, a_part)

  found = euclid(a, b)
  coprime_by_sum(a_part, b_part, found.a_weight, found.b_weight)
}

pub proof fn factors_are_coprime(a: Int, a_rest: Int, b: Int, b_rest: Int) {
  require are_coprime(a * a_rest, b * b_rest)
  claim are_coprime(a, b) and are_coprime(b, a)

  found = euclid(a * a_rest, b * b_rest)
  coprime_by_sum(a, b, found.a_weight * a_rest, found.b_weight * b_rest)
}

pub proof fn coprime_to_product(a: Int, b: Int, c: Int) {
  require are_coprime(a, b), are_coprime(a, c)
  claim are_coprime(a, b * c)

  (first, second) = (euclid(a, b), euclid(a, c))
  coprime_by_sum(
    a,
    b * c,
    first.a_weight + first.b_weight * b * second.a_weight,
    first.b_weight * second.b_weight,
  )
}

// A number has only one form a / b in lowest terms.
pub proof fn lowest_terms_are_unique(a: Int, b: Int, c: Int, d: Int) {
  require b > 0, d > 0, are_coprime(a, b), are_coprime(c, d), a * d == c * b
  claim a == c and b == d

  (first, second) = (euclid(a, b), euclid(c, d))
  prove first.gcd == 1 and second.gcd == 1
  mutual_multiples(
    b,
    d,
    second.a_weight * a + second.b_weight * b,
    first.a_weight * c + first.b_weight * d,
  )
}

pub proof fn sum_is_coprime(a: Int, a_scale: Int, b: Int, b_scale: Int, common: Int) {
  require are_coprime(a, b_scale * common), are_coprime(b_scale, a_scale)
  claim are_coprime(a * a_scale + b * b_scale, b_scale)

  factors_are_coprime(a, 1, b_scale, common)
  coprime_to_product(b_scale, a, a_scale)
  step_keeps_gcd(a * a_scale + b * b_scale, b_scale, b)
}

// If a / b is c / d in lowest terms, then a is a factor of c.
pub proof fn reduced_top_is_coprime(a: Int, b: Int, c: Int, d: Int, other: Int) {
  require are_coprime(a, b), a * d == c * b, are_coprime(c, other)
  claim are_coprime(a, other)

  found = euclid(a, b)
  prove found.gcd == 1
  rest = found.a_weight * c + found.b_weight * d
  factors_are_coprime(a, rest, other, 1)
}
