// A fraction that may not be in lowest terms, for work that would be slow if it reduced each
// result. Unlike a `Ratio`, which is only for claims, it exists at run time.
import big { Integer }
import ./fraction { Fraction }
import ./ratio { Ratio }
import ./whole { Positive }

pub data Unreduced { top: Integer, bottom: Positive }

pub spec fn Unreduced.value(self) -> Ratio { Ratio { top: @top.value(), bottom: @bottom.value() } }

pub fn Unreduced.of(number: Fraction) -> Unreduced {
  Unreduced { top: number.numerator, bottom: number.denominator }
}

pub fn Unreduced.product(a: Fraction, b: Fraction) -> Unreduced {
  Unreduced { top: a.numerator.mul(b.numerator), bottom: a.denominator.mul(b.denominator) }
}

// The sum is over the least common denominator.
pub fn Unreduced.add(self, other: Unreduced) -> Unreduced {
  claim result.value().same_as(@value().plus(other.value()))

  shared = whole.gcd(@bottom, other.bottom)
  (ours, theirs) =
    (whole.divide_exactly(@bottom, shared), whole.divide_exactly(other.bottom, shared))
  Unreduced { top: @top.mul(theirs).add(other.top.mul(ours)), bottom: @bottom.mul(theirs) }
}

pub fn Unreduced.reduced(self) -> Fraction {
  claim result.value().same_as(@value())

  fraction.in_lowest_terms(@top, @bottom)
}

// The same, but borrowed, for reading a whole column of numbers. Copying them would add up to a
// tenth to a fit's time.
pub data UnreducedView { top: read Integer, bottom: read Positive }

pub fn UnreducedView.of(number: Fraction) -> UnreducedView {
  UnreducedView { top: number.numerator, bottom: number.denominator }
}
