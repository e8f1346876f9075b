// Schoolbook fractions, which say in claims what a number should be. They're never reduced.

pub spec data Ratio { top: Int, bottom: Int } where bottom > 0

pub spec fn Ratio.of(n: Int) -> Ratio { Ratio { top: n, bottom: 1 } }

pub spec fn Ratio.plus(self, other: Ratio) -> Ratio {
  Ratio { top: @top * other.bottom + other.top * @bottom, bottom: @bottom * other.bottom }
}

pub spec fn Ratio.minus(self, other: Ratio) -> Ratio {
  Ratio { top: @top * other.bottom - other.top * @bottom, bottom: @bottom * other.bottom }
}

pub spec fn Ratio.times(self, other: Ratio) -> Ratio {
  Ratio { top: @top * other.top, bottom: @bottom * other.bottom }
}

pub spec fn Ratio.same_as(self, other: Ratio) -> Bool { @top * other.bottom == other.top * @bottom }

pub proof fn sameness_carries(a: Ratio, b: Ratio, c: Ratio) {
  require a.same_as(b), b.same_as(c)

  claim a.same_as(c)
}

// Arithmetic doesn't depend on how its numbers are written.
pub proof fn spelling_is_ignored(a: Ratio, other_a: Ratio, b: Ratio, other_b: Ratio) {
  require a.same_as(other_a), b.same_as(other_b)

  claim a.plus(b).same_as(other_a.plus(other_b))
  claim a.minus(b).same_as(other_a.minus(other_b))
  claim a.times(b).same_as(other_a.times(other_b))
}
