// The school rules for fractions, for stating formulas in claims. Nothing is ever reduced.

pub spec data Ratio { top: Int, bottom: Int = 1 } where bottom > 0

pub spec fn Ratio.add(self, other: Ratio) -> Ratio {
  Ratio { top: @top * other.bottom + other.top * @bottom, bottom: @bottom * other.bottom }
}

pub spec fn Ratio.neg(self) -> Ratio { Ratio { top: -@top, bottom: @bottom } }
pub spec fn Ratio.sub(self, other: Ratio) -> Ratio { @add(other.neg()) }

pub spec fn Ratio.abs(self) -> Ratio {
  if @top < 0 { @neg() } else { self }
}

pub spec fn Ratio.mul(self, other: Ratio) -> Ratio {
  Ratio { top: @top * other.top, bottom: @bottom * other.bottom }
}

pub spec fn Ratio.is_same(self, other: Ratio) -> Bool { @top * other.bottom == other.top * @bottom }

pub spec fn Ratio.is_less(self, other: Ratio) -> Bool { @top * other.bottom < other.top * @bottom }

pub proof fn same_is_transitive(a: Ratio, b: Ratio, c: Ratio) {
  require a.is_same(b), b.is_same(c)
  claim a.is_same(c)
}

// A sum doesn't depend on how its terms are written.
pub proof fn sum_of_same(sum: Ratio, a: Ratio, b: Ratio, like_a: Ratio, like_b: Ratio) {
  require sum.is_same(a.add(b)), a.is_same(like_a), b.is_same(like_b)
  claim sum.is_same(like_a.add(like_b))
}
