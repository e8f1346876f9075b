// The arithmetic on big integers that `big` leaves out.
import big { Integer }

pub fn zero() -> Integer { Integer.from_int(0) }
pub fn one() -> Integer { Integer.from_int(1) }

pub fn gcd(a: Integer, b: Integer) -> Integer { a.magnitude.gcd(b.magnitude).to_integer() }

// Divides by a number that the caller knows to be a factor.
pub fn divide_exactly(dividend: Integer, divisor: Integer) -> Integer {
  claim divisor.value() != 0 and result.value() * divisor.value() == dividend.value()

  division = dividend.div_rem_truncated(divisor) else panic("a factor isn't 0")
  if not division.remainder.is_zero() { panic("a factor leaves no remainder") }
  division.quotient
}
