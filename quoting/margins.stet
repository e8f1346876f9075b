// How far to move a fit so that enough of some recent trips would have been on time.
import big { Integer }
import sorted
import ../fitting/dataset { Observation }
import ../fitting/fits { Fit }
import ../fitting/guarantees { residual }
import ../numbers/fraction { Fraction, is_less }
import ../numbers/ratio { Ratio }

part proofs/ranks

// What's added to a fit's predictions. `trip` is the position of the earliest recent trip whose
// outcome is exactly that far from its prediction, or none before margins are set.
pub data Margin { amount: Fraction, trip: Size? }

// The fewest trips that can set this percentile's margin. The rank is at most m just when m is at
// least the percentile over the rest, and near 1 that's too large for an Int.
internal fn trips_needed(percentile: Fraction) -> Integer {
  proved require percentile.numerator.value() < percentile.denominator.value()

  claim is_fewest(result.value(), percentile)

  rest = percentile.denominator.sub(percentile.numerator)
  percentile.numerator.div_rounded(rest, :ceiling) else panic("a percentile is below 1")
}

// There have to be at least as many trips as the fit's percentile needs.
internal fn find(fit: Fit, trips: [Observation]) -> Margin {
  claim result.is_set_by(trips, fit)

  differences = trips.map(trip => difference(fit, trip))
  trip = find_ranked(differences, rank_of(fit.percentile, trips.size))
  proof differences_rank_alike(differences, differences[trip], fit, trips)
  Margin { amount: differences[trip], trip }
}

fn difference(fit: Fit, trip: Observation) -> Fraction {
  claim result.value().same_as(residual(fit, trip))

  prediction = fit.predict(trip.predictors)
  miss = trip.outcome.sub(prediction)
  proof {
    outcome = trip.outcome.value()
    ratio.sameness_carries(miss.value(), outcome.minus(prediction.value()), residual(fit, trip))
  }

  miss
}

// The percentile times one more than the count, rounded up. The one more is the trip to be quoted.
fn rank_of(percentile: Fraction, count: Size) -> Int {
  claim result == exact_rank(percentile, count)

  rank = percentile.numerator.mul_int(count + 1).div_rounded(percentile.denominator, :ceiling)
  rank?.to_int() else panic("a percentile is between 0 and 1")
}

// The first position that holds the number of this rank, where the smallest has rank 1.
fn find_ranked(numbers: [Fraction], rank: Int) -> Size {
  require 1 <= rank <= numbers.size

  claim result < numbers.size and has_rank(numbers[result], rank, numbers)
  claim every at in 0..result { not numbers[at].value().same_as(numbers[result].value()) }

  var order = List.filled_by(numbers.size, at => at)
  sorted.select_nth(edit order, rank - 1, (a, b) => numbers[a].compare(numbers[b]) < 0)
  chosen = numbers[order[rank - 1]]
  first =
    numbers.find_where(number => number.compare(chosen) == 0) else panic("it's one of the numbers")

  // `select_nth` isn't proved to choose rightly, so its choice is checked.
  var below = 0, above = 0
  for done, number in numbers {
    invariant below == numbers[..done].count(each => is_less(each, numbers[first]))
    invariant above == numbers[..done].count(each => is_less(numbers[first], each))

    side = number.compare(numbers[first])
    if side < 0 { below += 1 }
    if side > 0 { above += 1 }
  }

  if not (below < rank <= numbers.size - above) { panic("select_nth finds the number of a rank") }
  prove every at in 0..first {
    if numbers[at].value().same_as(numbers[first].value()) {
      numbers[at].value().same_as(chosen.value())
    }
  } by {
    ratio.sameness_carries(numbers[at].value(), numbers[first].value(), chosen.value())
  }

  first
}

internal spec fn exact_rank(percentile: Fraction, count: Int) -> Int {
  (percentile.numerator.value() * (count + 1)).ceil_div(percentile.denominator.value())
}

// A count of trips reaches its own rank just when it's at least `needed`.
internal spec fn is_fewest(needed: Int, percentile: Fraction) -> Bool {
  every count: Int {
    (count >= needed) == (exact_rank(percentile, count) <= count)
  }
}

spec fn has_rank(number: Fraction, rank: Int, numbers: [Fraction]) -> Bool {
  numbers.count(each => is_less(each, number)) < rank
    and rank <= numbers.size - numbers.count(each => is_less(number, each))
}

// The margin is the trips' difference of the right rank, and names the first trip that has it.
internal spec fn Margin.is_set_by(self, trips: [Observation], fit: Fit) -> Bool {
  amount = @amount.value()
  rank = exact_rank(fit.percentile, trips.size)
  first = @trip else return false
  count_below(amount, fit, trips) < rank
    and rank <= trips.size - count_above(amount, fit, trips)
    and first < trips.size
    and residual(fit, trips[first]).same_as(amount)
    and every at in 0..first { not residual(fit, trips[at]).same_as(amount) }
}

spec fn count_below(amount: Ratio, fit: Fit, trips: [Observation]) -> Int {
  trips.count(each => residual(fit, each).is_below(amount))
}

internal spec fn count_above(amount: Ratio, fit: Fit, trips: [Observation]) -> Int {
  trips.count(each => amount.is_below(residual(fit, each)))
}
