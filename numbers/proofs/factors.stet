// Why a gcd with a product can be found one factor at a time.
part of product

proof fn multiple_keeps_factor(a: Int, times: Int, factor: Int) {
  require a >= 0, times >= 0, factor > 0, a % factor == 0

  claim a * times % factor == 0
}

proof fn gcd_is_positive(a: Int, b: Int) {
  require a >= 0, b > 0
  decreases b

  claim whole.euclid(a, b) > 0

  if a % b > 0 { gcd_is_positive(b, a % b) }
}

// The factors of a gcd are just the common ones.
proof fn gcd_has_common_factors(a: Int, b: Int, factor: Int) {
  require a >= 0, b >= 0, factor > 0
  decreases b

  claim whole.euclid(a, b) >= 0
  claim (whole.euclid(a, b) % factor == 0) == (a % factor == 0 and b % factor == 0)

  if b > 0 { gcd_has_common_factors(b, a % b, factor) }
}

// A common factor of `n` and `a * b` is just one of `n` and `gcd(n, a) * b`.
proof fn only_shared_part_counts(n: Int, a: Int, b: Int, factor: Int) {
  require n >= 0, a > 0, b > 0, factor > 0

  claim (whole.euclid(n, a * b) % factor == 0)
    == (whole.euclid(n, whole.euclid(n, a) * b) % factor == 0)

  fraction.gcd_scales(n, a, b)
  gcd_has_common_factors(n, a * b, factor)
  gcd_has_common_factors(n * b, a * b, factor)
  gcd_has_common_factors(n, whole.euclid(n, a) * b, factor)
  if n % factor == 0 { multiple_keeps_factor(n, b, factor) }
}

proof fn gcd_splits(n: Int, a: Int, b: Int, quotient: Int) {
  require n >= 0, a > 0, b > 0, quotient * whole.euclid(n, a) == n

  claim quotient >= 0
  claim whole.euclid(n, a * b) == whole.euclid(n, a) * whole.euclid(quotient, b)

  shared = whole.euclid(n, a)
  gcd_is_positive(n, a)

  // Each of the two gcds is a factor of itself, and so of the other.
  only_shared_part_counts(n, a, b, whole.euclid(n, a * b))
  only_shared_part_counts(n, a, b, whole.euclid(n, shared * b))
  prove whole.euclid(n, a * b) == whole.euclid(n, shared * b)
  fraction.gcd_scales(quotient, b, shared)
}
