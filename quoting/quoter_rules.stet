// The terms of the claims in quoter.stet, which say the slow and plain way what each call has to
// give. None of this runs.
part of quoter

spec fn Quoter.percentile(self, at: Int) -> Fraction {
  require 0 <= at < @margins.size

  @fitted.fits[at].percentile
}

spec fn Quoter.own_figure(self, at: Int, predictors: [Fraction]) -> Ratio {
  if not (0 <= at < @margins.size) { return Ratio.of(0) }
  @fitted.fits[at].height(predictors).plus(@margins[at].amount.value())
}

// The largest own figure among the percentiles that are no higher than the one at this position.
spec fn Quoter.time_without_steps(self, at: Int, predictors: [Fraction]) -> Ratio {
  @own_figure(@largest_of_first(@margins.size, at, predictors), predictors)
}

// Starts from `at`, and moves to any of the first `count` that's no higher and has a larger figure.
spec fn Quoter.largest_of_first(self, count: Int, at: Int, predictors: [Fraction]) -> Int {
  decreases max(count, 0)

  if not (0 < count <= @margins.size and 0 <= at < @margins.size) { return at }
  (best, next) = (@largest_of_first(count - 1, at, predictors), count - 1)
  is_larger = @own_figure(best, predictors).is_below(@own_figure(next, predictors))
  if is_larger and not is_less(@percentile(at), @percentile(next)) { next } else { best }
}

spec fn Quoter.are_right_without_steps(self, promises: [Promise], predictors: [Fraction]) -> Bool {
  promises.size == @margins.size
    and every at, promise in promises { @is_right_without_steps(promise, at, predictors) }
}

spec fn Quoter.is_right_without_steps(
  self,
  promise: Promise,
  at: Int,
  predictors: [Fraction],
) -> Bool {
  promise.time.value().same_as(@time_without_steps(at, predictors))
    and promise.is_raised == @own_figure(at, predictors).is_below(promise.time.value())
}

spec fn Quoter.has_no_steps(self) -> Bool {
  every step in @steps { step is none }
}

// The time that `quote` gives. Its claims say what that is.
spec fn Quoter.quoted_time(self, at: Int, predictors: [Fraction]) -> Ratio {
  claim not result.is_below(@time_without_steps(at, predictors))

  if @promises(predictors) returns promises {
    if 0 <= at < promises.size { return promises[at].time.value() }
  }

  @time_without_steps(at, predictors)
}

// The promises are those that there would be without steps, rounded by the quoter's.
spec fn Quoter.are_right_with_steps(self, promises: [Promise], predictors: [Fraction]) -> Bool {
  any unrounded: List<Promise> {
    @are_right_without_steps(unrounded, predictors)
      and stepping.are_rounded_from(promises, unrounded, @steps, @ranking)
  }
}

// Each promise is a multiple of any step that it has, and no shorter than it is without steps.
spec fn Quoter.are_multiples_above(self, promises: [Promise], predictors: [Fraction]) -> Bool {
  promises.size == @steps.size and every at, promise in promises {
    is_multiple(promise.time, @steps[at])
      and not promise.time.value().is_below(@time_without_steps(at, predictors))
  }
}

spec fn Quoter.is_late(self, at: Int, trip: Observation) -> Bool {
  @quoted_time(at, trip.predictors).is_below(trip.outcome.value())
}

spec fn Quoter.count_late(self, at: Int, trips: [Observation]) -> Int {
  trips.count(trip => @is_late(at, trip))
}

// The share of the trips that's late for this percentile's promise is at most the rest.
spec fn Quoter.is_seldom_late(self, at: Int, trips: [Observation]) -> Bool {
  if not (0 <= at < @margins.size) { return false }
  share = @percentile(at).value()
  @count_late(at, trips) * share.bottom <= (share.bottom - share.top) * trips.size
}

spec fn Quoter.is_score(self, score: Score, at: Int, trips: [Observation]) -> Bool {
  score.on_time == trips.size - @count_late(at, trips)
    and @are_late(score.late, at, trips)
    and score.loss.value().same_as(@total_error(at, trips))
}

// The positions are just those of the late trips, in rising order.
spec fn Quoter.are_late(self, positions: [Size], at: Int, trips: [Observation]) -> Bool {
  (every each in positions { each < trips.size and @is_late(at, trips[each]) })
    and (every position, trip in trips {
      if @is_late(at, trip) {
        any each in positions { each == position }
      }
    })
    and every later in 1..positions.size { positions[later - 1] < positions[later] }
}

spec fn Quoter.total_error(self, at: Int, trips: [Observation]) -> Ratio {
  if trips.size == 0 or not (0 <= at < @margins.size) { return Ratio.of(0) }
  last = trips[trips.size - 1]
  miss = last.outcome.value().minus(@quoted_time(at, last.predictors))
  @total_error(at, trips[..trips.size - 1]).plus(scoring.lopsided(miss, @percentile(at)))
}

// This many trips can set every margin.
spec fn Quoter.are_enough(self, count: Int) -> Bool {
  every fit in @fitted.fits { margins.exact_rank(fit.percentile, count) <= count }
}

spec fn Quoter.names_shortage(self, problem: TripProblem) -> Bool {
  problem is :too_few_trips(highest, needed)
    and (any fit in @fitted.fits { fit.percentile == highest })
    and (every fit in @fitted.fits { not is_less(highest, fit.percentile) })
    and margins.is_fewest(needed.value(), highest)
}
