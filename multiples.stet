// Whole multiples of a step, which is above 0. Where there's no step, any number will do.
import big { Integer }
import ./fraction { Fraction }

// The least multiple of the step that isn't below the number.
internal fn round_up(number: Fraction, step: Fraction?) -> Fraction {
  size = step else return number
  divisor = number.denominator.mul(size.numerator)

  // Most steps are whole, and then there's nothing to scale or to reduce.
  if size.denominator.to_int() == 1 {
    return Fraction.from_integer(divide_up(number.numerator, divisor).mul(size.numerator))
  }

  count = divide_up(number.numerator.mul(size.denominator), divisor)
  fraction.in_lowest_terms(count.mul(size.numerator), size.denominator)
}

fn divide_up(dividend: Integer, divisor: Integer) -> Integer {
  dividend.div_rounded(divisor, :ceiling) else panic("a step isn't 0")
}

// The step whose multiples are those that both of these steps have.
internal fn common_step(first: Fraction?, second: Fraction?) -> Fraction? {
  a = first else return second
  b = second else return first

  // If a / b is p / q in lowest terms, then q steps of a are the first to meet p steps of b.
  quotient = a.div(b) else panic("a step isn't 0")
  a.mul(Fraction.from_integer(quotient.denominator))
}
