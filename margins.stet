// How far to move a fit so that enough of some recent trips would have been on time.
import big { Integer }
import sorted
import ./dataset { Observation }
import ./fitting { Fit }
import ./fraction { Fraction }

// What's added to a fit's predictions. `trip` is the position of the earliest recent trip whose
// outcome is exactly that far from its prediction, or none before margins are set.
pub data Margin { amount: Fraction, trip: Size? }

// The fewest trips that can set this percentile's margin. The rank is at most m just when m is at
// least the percentile over the rest, and near 1 that's too large for an Int.
internal fn trips_needed(percentile: Fraction) -> Integer {
  rest = percentile.denominator.sub(percentile.numerator)
  percentile.numerator.div_rounded(rest, :ceiling) else panic("a percentile is below 1")
}

// There have to be at least as many trips as the fit's percentile needs.
internal fn find(fit: Fit, trips: [Observation]) -> Margin {
  differences = trips.map(trip => trip.outcome.sub(fit.predict(trip.predictors)))
  trip = find_ranked(differences, rank_of(fit.percentile, trips.size))
  Margin { amount: differences[trip], trip }
}

// The percentile times one more than the count, rounded up. The one more is the trip to be quoted.
fn rank_of(percentile: Fraction, count: Size) -> Int {
  rank = percentile.numerator.mul_int(count + 1).div_rounded(percentile.denominator, :ceiling)
  rank?.to_int() else panic("a percentile is between 0 and 1")
}

// The first position that holds the number of this rank, where the smallest has rank 1.
fn find_ranked(numbers: [Fraction], rank: Int) -> Size {
  require 1 <= rank <= numbers.size

  var order = List.filled_by(numbers.size, at => at)
  sorted.select_nth(edit order, rank - 1, (a, b) => numbers[a].compare(numbers[b]) < 0)
  chosen = numbers[order[rank - 1]]
  numbers.find_where(number => number.compare(chosen) == 0) else panic("it's one of the numbers")
}
