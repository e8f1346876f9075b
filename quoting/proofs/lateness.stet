// Why few of the trips that set a margin are late. A promise is never below its own figure, so a
// late trip's difference is above the margin, and the margin's rank leaves few of those.
part of quoter

proof fn late_trips_exceed_margin(quoter: Quoter, at: Int, trips: [Observation]) {
  require 0 <= at < quoter.margins.size
  decreases trips.size

  spec fit = quoter.fitted.fits[at]
  spec amount = quoter.margins[at].amount.value()

  claim quoter.count_late(at, trips) <= margins.count_above(amount, fit, trips)

  if trips.last() is some(trip) {
    late_trips_exceed_margin(quoter, at, trips[..trips.size - 1])
    own = quoter.own_figure(at, trip.predictors)
    search_finds_largest(quoter, quoter.margins.size, at, trip.predictors)
    exact = quoter.time_without_steps(at, trip.predictors)
    prove not exact.is_below(own)
    ratio.order_is_linear(quoter.quoted_time(at, trip.predictors), exact, own)
    prove not quoter.quoted_time(at, trip.predictors).is_below(own)
    ratio.order_is_linear(quoter.quoted_time(at, trip.predictors), own, trip.outcome.value())
    prove own.is_below(trip.outcome.value()) == amount.is_below(residual(fit, trip))
  }
}

proof fn margin_keeps_share(quoter: Quoter, at: Int, trips: [Observation]) {
  require 0 <= at < quoter.margins.size, quoter.margins[at].is_set_by(trips, quoter.fitted.fits[at])

  claim quoter.is_seldom_late(at, trips)

  late_trips_exceed_margin(quoter, at, trips)
  share = quoter.percentile(at).value()
  rank = margins.exact_rank(quoter.percentile(at), trips.size)
  prove rank * share.bottom >= share.top * trips.size
}

// Steps that are set after the margins keep the share too.
pub proof fn steps_keep_share(quoter: Quoter, trips: [Observation], steps: [Fraction?]) {
  claim if quoter.with_margins(trips) returns adjusted
      and adjusted.with_steps(steps) returns stepped {
    every at in 0..stepped.margins.size { stepped.is_seldom_late(at, trips) }
  }

  if quoter.with_margins(trips) returns adjusted and adjusted.with_steps(steps) returns stepped {
    prove every at in 0..stepped.margins.size { stepped.is_seldom_late(at, trips) } by {
      margin_keeps_share(stepped, at, trips)
    }
  }
}
