// Schoolbook fractions, which say in claims what a number should be. They're never reduced.

pub spec data Ratio { top: Int, bottom: Int } where bottom > 0

pub spec fn Ratio.of(n: Int) -> Ratio { Ratio { top: n, bottom: 1 } }

pub spec fn Ratio.plus(self, other: Ratio) -> Ratio {
  Ratio { top: @top * other.bottom + other.top * @bottom, bottom: @bottom * other.bottom }
}

pub spec fn Ratio.minus(self, other: Ratio) -> Ratio {
  Ratio { top: @top * other.bottom - other.top * @bottom, bottom: @bottom * other.bottom }
}

pub spec fn Ratio.times(self, other: Ratio) -> Ratio {
  Ratio { top: @top * other.top, bottom: @bottom * other.bottom }
}

pub spec fn Ratio.same_as(self, other: Ratio) -> Bool { @top * other.bottom == other.top * @bottom }

pub spec fn Ratio.is_below(self, other: Ratio) -> Bool { @top * other.bottom < other.top * @bottom }

pub proof fn order_is_linear(a: Ratio, b: Ratio, c: Ratio) {
  claim if a.is_below(c) { a.is_below(b) or b.is_below(c) }
}

pub proof fn order_ignores_spelling(a: Ratio, other_a: Ratio, b: Ratio, other_b: Ratio) {
  require a.same_as(other_a), b.same_as(other_b)

  claim a.is_below(b) == other_a.is_below(other_b) and b.is_below(a) == other_b.is_below(other_a)
}

pub proof fn sameness_carries(a: Ratio, b: Ratio, c: Ratio) {
  require a.same_as(b), b.same_as(c)

  claim a.same_as(c)
}

// Arithmetic doesn't depend on how its numbers are written.
pub proof fn spelling_is_ignored(a: Ratio, other_a: Ratio, b: Ratio, other_b: Ratio) {
  require a.same_as(other_a), b.same_as(other_b)

  claim a.plus(b).same_as(other_a.plus(other_b))
  claim a.minus(b).same_as(other_a.minus(other_b))
  claim a.times(b).same_as(other_a.times(other_b))
}

pub proof fn sum_carries(sum: Ratio, a: Ratio, other_a: Ratio, b: Ratio, other_b: Ratio) {
  require sum.same_as(a.plus(b)), a.same_as(other_a), b.same_as(other_b)

  claim sum.same_as(other_a.plus(other_b))
}

// Where both numbers can be written over one bottom, so can their sum and their difference.
pub proof fn tops_add(a: Ratio, other_a: Ratio, b: Ratio, other_b: Ratio) {
  require a.same_as(other_a), b.same_as(other_b), other_a.bottom == other_b.bottom

  claim a.plus(b).same_as(Ratio { top: other_a.top + other_b.top, bottom: other_a.bottom })
  claim a.minus(b).same_as(Ratio { top: other_a.top - other_b.top, bottom: other_a.bottom })
}

pub proof fn signs_agree(a: Ratio, b: Ratio) {
  require a.same_as(b)

  claim (a.top > 0) == (b.top > 0) and (a.top < 0) == (b.top < 0)
}
