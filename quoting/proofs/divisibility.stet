// Why rounding up finds the least multiple, and a common step has just the shared multiples.
part of multiples

proof fn count_shows_multiple(number: Fraction, count: Count, size: Fraction) {
  claim if is_times(number, count.value, size) { is_multiple(number, size) }
}

internal proof fn rounding_is_a_multiple_above(
  number: Fraction,
  step: Fraction?,
  multiple: Fraction,
) {
  require is_step(step), multiple.value().same_as(rounded(number, step))

  claim is_multiple(multiple, step) and not is_less(multiple, number)

  if step is some(size) {
    count_shows_multiple(multiple, Count { value: steps_to_reach(number, size) }, size)
    prove not rounded(number, size).is_below(number.value())
    ratio.order_ignores_spelling(
      multiple.value(),
      rounded(number, size),
      number.value(),
      number.value(),
    )
  }
}

internal proof fn rounding_is_least(
  number: Fraction,
  step: Fraction?,
  multiple: Fraction,
  other: Fraction,
) {
  require is_step(step), multiple.value().same_as(rounded(number, step))

  claim if is_multiple(other, step) and not is_less(other, number) { not is_less(other, multiple) }

  if step is some(size) {
    prove every count: Count {
      if is_times(other, count.value, size) and not is_less(other, number) {
        not is_less(other, multiple)
      }
    } by {
      exact = Ratio.of(count.value).times(size.value())
      ratio.order_ignores_spelling(other.value(), exact, number.value(), number.value())
      prove count.value >= steps_to_reach(number, size)
      prove not exact.is_below(rounded(number, step))
      ratio.order_ignores_spelling(other.value(), exact, multiple.value(), rounded(number, step))
    }
  }
}

internal proof fn multiples_ignore_spelling(number: Fraction, other: Fraction, step: Fraction?) {
  claim if number.value().same_as(other.value()) and is_multiple(number, step) {
    is_multiple(other, step)
  }
}

proof fn counts_multiply(
  number: Fraction,
  outer: Int,
  middle: Fraction,
  inner: Int,
  size: Fraction,
) {
  require is_times(middle, inner, size)

  claim is_times(number, outer, middle) == is_times(number, outer * inner, size)
}

proof fn steps_meet(a: Fraction, b: Fraction, quotient: Fraction, common: Fraction) {
  require is_step(a), is_step(b), quotient.value().times(b.value()).same_as(a.value())
  require is_times(common, quotient.denominator.value(), a)

  claim is_step(common)
  claim every number: Fraction {
    if is_multiple(number, common) { is_multiple(number, a) and is_multiple(number, b) }
  }

  claim if whole.is_gcd_right() {
    every number: Fraction {
      if is_multiple(number, a) and is_multiple(number, b) { is_multiple(number, common) }
    }
  }

  (p, q) = (quotient.numerator.value(), quotient.denominator.value())
  ratio.signs_agree(common.value(), Ratio.of(q).times(a.value()))
  prove is_times(common, p, b)

  if whole.is_gcd_right() {
    prove every number: Fraction {
      every of_a: Count {
        every of_b: Count {
          if is_times(number, of_a.value, a) and is_times(number, of_b.value, b) {
            is_multiple(number, common)
          }
        }
      }
    } by {
      counts_agree(number, of_a.value, a, of_b.value, b, quotient)
      fraction.denominator_divides(quotient, of_b.value, of_a.value)
      counts_multiply(number, of_a.value / q, common, q, a)
    }
  }
}

proof fn counts_agree(
  number: Fraction,
  of_a: Int,
  a: Fraction,
  of_b: Int,
  b: Fraction,
  quotient: Fraction,
) {
  require is_step(b), quotient.value().times(b.value()).same_as(a.value())
  require is_times(number, of_a, a), is_times(number, of_b, b)

  claim quotient.numerator.value() * of_a == of_b * quotient.denominator.value()

  (by_a, by_b) = (Ratio.of(of_a).times(a.value()), Ratio.of(of_b).times(b.value()))
  by_quotient = Ratio.of(of_a).times(quotient.value().times(b.value()))
  ratio.sameness_carries(by_a, number.value(), by_b)
  ratio.spelling_is_ignored(
    Ratio.of(of_a),
    Ratio.of(of_a),
    quotient.value().times(b.value()),
    a.value(),
  )
  ratio.sameness_carries(by_quotient, by_a, by_b)
  scale = b.numerator.value() * b.denominator.value()
  prove scale > 0
  prove (quotient.numerator.value() * of_a - of_b * quotient.denominator.value()) * scale == 0
}
