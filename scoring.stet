// How one percentile's promises fared on some trips.
import ./fraction { Fraction }
import ./total { Total }

pub data Score {
  // A trip that exactly meets its promise is on time.
  on_time: Size,
  // The positions of the other trips, in rising order.
  late: List<Size>,
  // The distances above the promises times the percentile, plus those below them times the rest.
  loss: Fraction,
}

// A score so far. It takes one trip at a time, so that no trip's promises have to be kept.
internal type Tally { count: Size, late: List<Size>, loss: Total, above: Fraction, below: Fraction }

internal fn Tally.new(percentile: Fraction) -> Tally {
  below = percentile.sub(Fraction.from_int(1))  // This is negative, as an early trip's miss is.
  Tally { count: 0, late: [], loss: Total(), above: percentile, below }
}

internal fn Tally.add(edit self, outcome: Fraction, promise: Fraction) {
  miss = outcome.sub(promise)
  is_late = miss.numerator.sign() > 0
  if is_late { @late.push(@count) }
  @loss.add(miss.mul(if is_late { @above } else { @below }))
  @count += 1
}

internal fn Tally.score(self) -> Score {
  Score { on_time: @count - @late.size, late: @late, loss: @loss.sum() }
}
