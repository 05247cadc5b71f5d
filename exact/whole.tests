// Numbers on both sides of each place where an Int runs out.
fn awkward_numbers() -> List<Integer> {
  var numbers = List<Integer>()
  for bits in [0, 32, 63, 64, 130] {
    for offset in -1..=1 {
      number = Integer.from_int(1).shl(bits).add_int(offset)
      numbers.push(number.neg())
      numbers.push(number)
    }
  }

  numbers
}

fn expect_same_as_big(a: Integer, b: Integer) {
  (x, y) = (Whole.from_big(a), Whole.from_big(b))
  expect x.add(y) == Whole.from_big(a.add(b))
  expect x.sub(y) == Whole.from_big(a.sub(b))
  expect x.mul(y) == Whole.from_big(a.mul(b))
  expect x.gcd(y) == Whole.from_big(a.magnitude.gcd(b.magnitude).to_integer())
  expect x.sign() == a.sign() and (x == y) == (a == b)
  expect compare_products(x, x, x, y) == a.mul(a).compare(a.mul(b))
  if not b.is_zero() { expect x.mul(y).without_factor(y) == x }
  if b.sign() > 0 and a.div_rem_floor(b) is some(division) {
    expect x.floor_div(y) == Whole.from_big(division.quotient)
  }
}

test "arithmetic agrees with big integers around the limits of an Int" {
  numbers = awkward_numbers()
  for a in numbers {
    for b in numbers { expect_same_as_big(a, b) }
  }
}

test "arithmetic agrees with big integers on any Ints" (a: Int, b: Int) {
  expect_same_as_big(Integer.from_int(a), Integer.from_int(b))
}

test "the gcd of long numbers agrees with that of big integers" (
  a: List<u64>,
  b: List<u64>,
  c: List<u64>,
) {
  common = big.Nat.from_limbs(c)
  (x, y) = (big.Nat.from_limbs(a).mul(common), big.Nat.from_limbs(b).mul(common))
  expect_same_as_big(x.to_integer(), y.to_integer().neg())
}
