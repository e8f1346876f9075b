// Adds up many fractions in nearly linear time, even if each has a denominator of its own.
//
// Such a sum is about as long as all of its terms together, so adding them one at a time would take
// time by the square of their count, or worse.
import big { Integer }
import ./fraction { Fraction }
import ./product { Product }
import ./ratio { Ratio }

// Each batch is reduced as it's added up, which keeps one copy of a denominator that its terms
// share.
const batch_size = 32

pub type Total { batches: List<Fraction>, latest: Fraction, latest_count: Size }

pub fn Total.new() -> Total {
  claim result.value().same_as(Ratio.of(0))

  Total { batches: [], latest: Fraction.from_int(0), latest_count: 0 }
}

pub fn Total.add(edit self, take term: Fraction) {
  claim @value().same_as((old self).value().plus(term.value()))

  if @latest_count < batch_size {
    @latest = @latest.add(term)
    @latest_count += 1
  } else {
    @batches.push(replace(edit @latest, term))
    @latest_count = 1
  }
}

pub fn Total.sum(self) -> Fraction {
  claim result.value().same_as(@value())

  (top, bottom) = add_by_halves(@batches + [@latest])
  fraction.reduced_by(top, bottom.value, bottom.gcd(top))
}

// Returns the sum's numerator, and the product of the terms' denominators. That remembers its
// factors, without which reducing the sum would take time by the square of its length.
fn add_by_halves(terms: [Fraction]) -> (Integer, Product) {
  require not terms.is_empty()
  decreases terms.size

  claim Ratio { top: result.0.value(), bottom: result.1.value.value() } == sum_of(terms)

  if terms is [only] { return (only.numerator, Product.of(only.denominator)) }

  middle = terms.size / 2
  (first_top, first_bottom) = add_by_halves(terms[..middle])
  (second_top, second_bottom) = add_by_halves(terms[middle..])
  proof sums_join(terms, middle)
  top = first_top.mul(second_bottom.value).add(second_top.mul(first_bottom.value))
  (top, first_bottom.times(second_bottom))
}

pub spec fn Total.value(self) -> Ratio { sum_of(@batches).plus(@latest.value()) }

spec fn sum_of(terms: [Fraction]) -> Ratio {
  last = terms.last() else return Ratio.of(0)
  sum_of(terms[..terms.size - 1]).plus(last.value())
}

proof fn sums_join(terms: [Fraction], middle: Int) {
  require 0 <= middle <= terms.size

  claim sum_of(terms) == sum_of(terms[..middle]).plus(sum_of(terms[middle..]))

  if middle < terms.size {
    last = terms.size - 1
    sums_join(terms[..last], middle)
  }
}
