// How one percentile's promises fared on some trips.
import ../numbers/fraction { Fraction, is_less }
import ../numbers/ratio { Ratio }
import ../numbers/total { Total }

pub data Score {
  // A trip that exactly meets its promise is on time.
  on_time: Size,
  // The positions of the other trips, in rising order.
  late: List<Size>,
  // The distances above the promises times the percentile, plus those below them times the rest.
  loss: Fraction,
}

// A score so far. It takes one trip at a time, so that no trip's promises have to be kept.
internal type Tally {
  pub readonly count: Size,
  pub readonly late: List<Size>,
  pub readonly loss: Total,
  pub readonly percentile: Fraction,
  // This is negative, as an early trip's miss is.
  early_rate: Fraction,
}
  claim @early_rate.value().same_as(@percentile.value().minus(Ratio.of(1)))

internal fn Tally.new(percentile: Fraction) -> Tally {
  claim result.percentile == percentile and result.count == 0 and result.late.is_empty()
  claim result.loss.value().same_as(Ratio.of(0))

  early_rate = percentile.sub(Fraction.from_int(1))
  Tally { count: 0, late: [], loss: Total(), percentile, early_rate }
}

internal fn Tally.add(edit self, outcome: Fraction, promise: Fraction) {
  claim @follows(old self, outcome, promise)

  miss = outcome.sub(promise)
  proof ratio.signs_agree(miss.value(), outcome.value().minus(promise.value()))
  if miss.numerator.sign() > 0 { @late.push(@count) }
  error = @error_of(miss)
  spec before = @loss.value()
  spec added = error.value()
  @loss.add(error)
  proof {
    exact_miss = outcome.value().minus(promise.value())
    exact = lopsided(exact_miss, @percentile)
    error_ignores_spelling(miss.value(), exact_miss, @percentile)
    ratio.sameness_carries(added, lopsided(miss.value(), @percentile), exact)
    ratio.sum_carries(@loss.value(), before, before, added, exact)
  }

  @count += 1
}

fn Tally.error_of(self, miss: Fraction) -> Fraction {
  claim result.value().same_as(lopsided(miss.value(), @percentile))

  if not miss.numerator.negative { return miss.mul(@percentile) }
  error = miss.mul(@early_rate)
  proof {
    exact_rate = @percentile.value().minus(Ratio.of(1))
    ratio.sameness_carries(
      error.value(),
      miss.value().times(@early_rate.value()),
      miss.value().times(exact_rate),
    )
  }

  error
}

internal fn Tally.score(self) -> Score {
  claim result.on_time == @count - @late.size and result.late == @late
  claim result.loss.value().same_as(@loss.value())

  Score { on_time: @count - @late.size, late: @late, loss: @loss.sum() }
}

// This is the tally from before, with one more trip.
internal spec fn Tally.follows(self, before: Tally, outcome: Fraction, promise: Fraction) -> Bool {
  error = lopsided(outcome.value().minus(promise.value()), @percentile)
  @percentile == before.percentile
    and @count == before.count + 1
    and (if is_less(promise, outcome) {
      @late == before.late + [before.count]
    } else {
      @late == before.late
    })
    and @loss.value().same_as(before.loss.value().plus(error))
}

// A miss above the promise counts by the percentile, and one below it by the rest.
internal spec fn lopsided(miss: Ratio, percentile: Fraction) -> Ratio {
  share = percentile.value()
  miss.times(if miss.top >= 0 { share } else { share.minus(Ratio.of(1)) })
}

internal proof fn error_ignores_spelling(miss: Ratio, other: Ratio, percentile: Fraction) {
  require miss.same_as(other)

  claim lopsided(miss, percentile).same_as(lopsided(other, percentile))
}
