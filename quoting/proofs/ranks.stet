// Why a difference has the same rank among the reduced fractions as among the trips' residuals.
part of margins

proof fn differences_rank_alike(
  differences: [Fraction],
  chosen: Fraction,
  fit: Fit,
  trips: [Observation],
) {
  require trips.size == differences.size
  require every at, each in differences { each.value().same_as(residual(fit, trips[at])) }
  decreases trips.size

  spec amount = chosen.value()

  claim differences.count(each => is_less(each, chosen)) == count_below(amount, fit, trips)
  claim differences.count(each => is_less(chosen, each)) == count_above(amount, fit, trips)
  claim every at, each in differences {
    each.value().same_as(amount) == residual(fit, trips[at]).same_as(amount)
  }

  if trips.size > 0 {
    last = trips.size - 1
    differences_rank_alike(differences[..last], chosen, fit, trips[..last])
    ratio.order_ignores_spelling(
      differences[last].value(),
      residual(fit, trips[last]),
      amount,
      amount,
    )
  }
}

internal proof fn rank_rises(lower: Fraction, higher: Fraction, count: Int) {
  require not is_less(higher, lower), count >= 0

  claim exact_rank(lower, count) <= exact_rank(higher, count)

  prove higher.numerator.value() * (count + 1)
    <= exact_rank(higher, count) * higher.denominator.value()
  prove lower.numerator.value() * (count + 1)
    <= exact_rank(higher, count) * lower.denominator.value()
}
