// The arithmetic of whole multiples, one number at a time. A step is above 0, and where there's no
// step, any number will do.
import big { Integer }
import ../numbers/fraction { Fraction, is_less }
import ../numbers/ratio { Ratio }
import ../numbers/whole

part proofs/divisibility

// The least multiple of the step that isn't below the number.
internal fn round_up(number: Fraction, step: Fraction?) -> Fraction {
  proved require is_step(step)

  claim result.value().same_as(rounded(number, step))

  size = step else return number
  divisor = number.denominator.mul(size.numerator)

  // Most steps are whole, and then there's nothing to scale or to reduce.
  if size.denominator.to_int() == 1 {
    return Fraction.from_integer(divide_up(number.numerator, divisor).mul(size.numerator))
  }

  count = divide_up(number.numerator.mul(size.denominator), divisor)
  fraction.in_lowest_terms(count.mul(size.numerator), size.denominator)
}

fn divide_up(dividend: Integer, divisor: Integer) -> Integer {
  proved require divisor.value() > 0

  claim result.value() == dividend.value().ceil_div(divisor.value())

  dividend.div_rounded(divisor, :ceiling) else panic("a step isn't 0")
}

// The step whose multiples are those that both of these steps have.
internal fn common_step(first: Fraction?, second: Fraction?) -> Fraction? {
  proved require is_step(first) and is_step(second)

  claim is_step(result)
  claim every number: Fraction {
    if is_multiple(number, result) { is_multiple(number, first) and is_multiple(number, second) }
  }

  claim if whole.is_gcd_right() {
    every number: Fraction {
      if is_multiple(number, first) and is_multiple(number, second) { is_multiple(number, result) }
    }
  }

  a = first else return second
  b = second else return first

  // If a / b is p / q in lowest terms, then q steps of a are the first to meet p steps of b.
  quotient = a.div(b) else panic("a step isn't 0")
  spec before = quotient
  common = a.mul(Fraction.from_integer(quotient.denominator))
  proof steps_meet(a, b, before, common)
  common
}

internal spec fn is_step(step: Fraction?) -> Bool {
  if step is some(size) { size.numerator.value() > 0 }
}

// An `any` over Int would stop at 64 bits.
spec data Count { value: Int }

internal spec fn is_multiple(number: Fraction, step: Fraction?) -> Bool {
  if step is some(size) {
    any count: Count { is_times(number, count.value, size) }
  }
}

spec fn is_times(number: Fraction, count: Int, size: Fraction) -> Bool {
  number.value().same_as(Ratio.of(count).times(size.value()))
}

internal spec fn rounded(number: Fraction, step: Fraction?) -> Ratio {
  size = step else return number.value()
  Ratio.of(steps_to_reach(number, size)).times(size.value())
}

spec fn steps_to_reach(number: Fraction, size: Fraction) -> Int {
  (exact, step) = (number.value(), size.value())
  if step.top <= 0 { 0 } else { (exact.top * step.bottom).ceil_div(exact.bottom * step.top) }
}
