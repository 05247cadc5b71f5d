import random { Rng }

fn power_of_two(exponent: Int) -> Fraction {
  var power = Fraction(1)
  for _ in 0..exponent.abs() {
    power = power.mul(if exponent < 0 { Fraction(1, 2) } else { Fraction(2) })
  }

  power
}

fn random_fraction(edit rng: Rng) -> Fraction { Fraction(rng.between(-99, 99), rng.between(1, 99)) }

// The scales are those at which a float's coordinates, or their products, underflow and overflow.
test "a point's side is exact, however near the line it is, and at any scale" (seed: u64) {
  var rng = random.new(seed)
  exponents = [-1100, -1060, -530, 0, 0, 0, 505, 1017, 1100]
  [x_scale, y_scale] =
    List.filled_by(2, _ => power_of_two(exponents[rng.below(exponents.size)])) else never
  offset = power_of_two(rng.below(60))
  for _ in 0..50 {
    [x, y, width, height, share] = List.filled_by(5, _ => random_fraction(edit rng)) else never
    miss = power_of_two(-rng.below(70)).mul(Fraction(rng.between(-1, 1)))
    steps = [
      (Fraction(0), Fraction(0)),
      (width, height),
      (width.mul(share), height.mul(share).add(miss)),
    ]
    points = steps.map(((right, up)) => Point {
      x: offset.add(x).add(right).mul(x_scale),
      y: offset.add(y).add(up).mul(y_scale),
    })

    (start, end, point) =
      (QuickPoint.of(points[0]), QuickPoint.of(points[1]), QuickPoint.of(points[2]))
    expect side(start, end, point.x, point.y) == Line.through(points[0], points[1]).side(points[2])
  }
}
