// Adds up many fractions in nearly linear time, even if each has a denominator of its own.
//
// Such a sum is about as long as all of its terms together, so adding them one at a time would take
// time by the square of their count, or worse.
import big { Integer }
import ./fraction { Fraction }
import ./product { Product }

// Each batch is reduced as it's added up, which keeps one copy of a denominator that its terms
// share.
const batch_size = 32

internal type Total { batches: List<Fraction>, latest: Fraction, latest_count: Size }

// A fraction that may not be in lowest terms.
type Unreduced { numerator: Integer, denominator: Product }

internal fn Total.new() -> Total {
  Total { batches: [], latest: Fraction.from_int(0), latest_count: 0 }
}

internal fn Total.add(edit self, take term: Fraction) {
  if @latest_count < batch_size {
    @latest = @latest.add(term)
    @latest_count += 1
  } else {
    @batches.push(replace(edit @latest, term))
    @latest_count = 1
  }
}

internal fn Total.sum(self) -> Fraction {
  all = add_by_halves(@batches + [@latest])
  fraction.reduced_by(all.numerator, all.denominator.value, all.denominator.gcd(all.numerator))
}

fn add_by_halves(terms: [Fraction]) -> Unreduced {
  require not terms.is_empty()

  if terms is [only] {
    return Unreduced { numerator: only.numerator, denominator: Product.of(only.denominator) }
  }

  middle = terms.size / 2
  first = add_by_halves(terms[..middle])
  second = add_by_halves(terms[middle..])
  early = first.numerator.mul(second.denominator.value)
  late = second.numerator.mul(first.denominator.value)
  Unreduced { numerator: early.add(late), denominator: first.denominator.times(second.denominator) }
}
