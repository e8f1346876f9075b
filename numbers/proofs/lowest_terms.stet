// Why dividing by the greatest common divisor leaves just one way to write each number.
part of fraction

internal proof fn gcd_scales(a: Int, b: Int, factor: Int) {
  require a >= 0, b >= 0, factor > 0
  decreases b

  claim whole.euclid(a * factor, b * factor) == whole.euclid(a, b) * factor

  if b > 0 { gcd_scales(b, a % b, factor) }
}

// `top` and `bottom` are what's left of two numbers that were divided by their gcd.
proof fn quotients_share_no_factor(top: Int, bottom: Int, gcd: Int) {
  require top >= 0, bottom > 0, gcd > 0, whole.euclid(top * gcd, bottom * gcd) == gcd

  claim whole.euclid(top, bottom) == 1

  gcd_scales(top, bottom, gcd)
}

proof fn equal_values_have_one_denominator(a: Fraction, b: Fraction) {
  require a.is_in_lowest_terms(), b.is_in_lowest_terms()
  require a.numerator.value() * b.denominator.value() == b.numerator.value() * a.denominator.value()

  claim a.denominator.value() == b.denominator.value()

  gcd_scales(a.numerator.magnitude.value(), a.denominator.value(), b.denominator.value())
  gcd_scales(b.numerator.magnitude.value(), b.denominator.value(), a.denominator.value())
}

// However else a fraction is written, its denominator is a factor of the bottom.
pub proof fn denominator_divides(number: Fraction, top: Int, bottom: Int) {
  require whole.is_gcd_right(),
    number.numerator.value() * bottom == top * number.denominator.value()

  claim bottom / number.denominator.value() * number.denominator.value() == bottom

  (p, q) = (number.numerator.magnitude.value(), number.denominator.value())
  if bottom != 0 {
    prove p * bottom.abs() == top.abs() * q
    gcd_scales(p, q, bottom.abs())
    gcd_scales(top.abs(), bottom.abs(), q)
  }
}
