// Whole multiples of a step. Where there's no step, any number will do.
import ./fraction { Fraction }

internal type Step = Fraction where it.numerator.sign() > 0

// The least multiple of the step that isn't below the number.
internal fn round_up(number: Fraction, step: Step?) -> Fraction {
  size = step else return number
  count = number.numerator.mul(size.denominator)
      .div_rounded(number.denominator.mul(size.numerator), :ceiling)
    else panic("a step isn't 0")

  fraction.in_lowest_terms(count.mul(size.numerator), size.denominator)
}

// The step whose multiples are those that both of these steps have.
internal fn common_step(first: Step?, second: Step?) -> Step? {
  a = first else return second
  b = second else return first

  // If a / b is p / q in lowest terms, then q steps of a are the first to meet p steps of b.
  quotient = a.div(b) else panic("a step isn't 0")
  a.mul(Fraction.from_integer(quotient.denominator))
}
