// The arithmetic on big integers that `big` leaves out.
import big { Integer }

pub type Positive = Integer where not it.negative and not it.is_zero()

pub fn zero() -> Integer { Integer.from_int(0) }
pub fn one() -> Integer { Integer.from_int(1) }

pub fn gcd(a: Integer, b: Integer) -> Integer {
  tested claim result.value() == euclid(a.magnitude.value(), b.magnitude.value())

  a.magnitude.gcd(b.magnitude).to_integer()
}

// `big` tests its gcd but doesn't prove it, so a proof that needs it has to suppose this. Euclid's
// algorithm could be proved here, but it takes up to ten times as long.
pub spec fn is_gcd_right() -> Bool {
  every a: Integer {
    every b: Integer {
      if gcd(a, b) returns found {
        found.value() == euclid(a.magnitude.value(), b.magnitude.value())
      }
    }
  }
}

// The greatest common divisor of two numbers that aren't negative.
pub spec fn euclid(a: Int, b: Int) -> Int {
  decreases max(b, 0)

  if b <= 0 { a } else { euclid(b, a.floor_mod(b)) }
}

pub fn lcm(a: Positive, b: Positive) -> Positive {
  // This only saves a gcd. Most calls are on equal denominators, and a sketch's are all 1.
  if a == b { a } else { a.mul(divide_exactly(b, gcd(a, b))) }
}

// Divides by a number that the caller knows to be a factor.
pub fn divide_exactly(dividend: Integer, divisor: Integer) -> Integer {
  claim divisor.value() != 0 and result.value() * divisor.value() == dividend.value()

  division = dividend.div_rem_truncated(divisor) else panic("a factor isn't 0")
  if not division.remainder.is_zero() { panic("a factor leaves no remainder") }
  division.quotient
}

pub fn dot(a: [Integer], b: [Integer]) -> Integer {
  require a.size == b.size

  claim result.value() == dot_value(a, b)

  var total = zero()
  for at in 0..a.size {
    invariant total.value() == range_list(0, at).sum(i => value_at(a, i) * value_at(b, i))

    total = total.add(a[at].mul(b[at]))
  }

  total
}

pub spec fn dot_value(a: [Integer], b: [Integer]) -> Int {
  range_list(0, a.size).sum(i => value_at(a, i) * value_at(b, i))
}

pub spec fn value_at(numbers: [Integer], at: Int) -> Int {
  if 0 <= at < numbers.size { numbers[at].value() } else { 0 }
}
