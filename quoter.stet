// Turns the fits of old trips into promises for new ones.
import big { Integer }
import ./dataset { Observation }
import ./fraction { Fraction, is_less }
import ./margins { Margin }
import ./quantile { Problem, Report }
import ./ranges { Range }
import ./ranking { Ranking }
import ./ratio { Ratio }
import ./scoring { Score, Tally }

part proofs/raising

pub type Quoter {
  // There's one for each percentile, in the order that they were given.
  pub readonly margins: List<Margin>,
  // A report can grow with the observations, so copies of a quoter share theirs.
  fitted: Frozen<Report>,
  ranking: Ranking,
  // There's one for each predictor.
  ranges: List<Range>,
}
  claim @margins.size == @fitted.fits.size == @ranking.percentiles.size
  claim every at, fit in @fitted.fits { fit.percentile == @ranking.percentiles[at] }

// A percentile's own figure is its fit's prediction plus its margin. Its promise is the largest own
// figure among the percentiles that are no higher, and is raised if that's strictly above its own.
pub data Promise { time: Fraction, is_raised: Bool }

pub data Quote {
  // There's one for each percentile, in the order that they were given.
  promises: List<Promise>,
  // The positions of the predictors that are below or above all of the fitted ones, in rising
  // order.
  out_of_range: List<Size>,
}

// Why a quoter can't use the trips that it was given. Positions count from 0.
pub type TripProblem =
  // The trip to be quoted has to have this many predictors.
  | wrong_predictor_count(Size)
  // The position of the first trip with the wrong number of predictors, and the number needed.
  | uneven_trip(Size, Size)
  // The highest percentile, and the fewest trips that can set its margin.
  | too_few_trips(Fraction, Integer)

TripProblem is Shown {
  fn text(self) -> Text {
    match self {
      :wrong_predictor_count(needed) => "a trip needs {needed.with_noun("predictor", "predictors")}"
      :uneven_trip(trip, needed) =>
        "trip {trip} should have {needed.with_noun("predictor", "predictors")}"
      :too_few_trips(percentile, needed) =>
        "there are too few trips to set margins: the percentile {percentile} needs {needed}"
    }
  }
}

// Fits the observations just as `quantile.fit` does, and refuses the same input.
pub fn Quoter.new(
  observations: [Observation],
  percentiles: [Fraction],
  has_intercept: Bool = true,
) -> Quoter fails Problem {
  claim if quantile.fit(observations, percentiles, has_intercept) returns fitted {
    succeeds and result.report() == fitted
  }

  claim if succeeds {
    every margin in result.margins { margin.amount.numerator.value() == 0 and margin.trip is none }
  }

  claim if succeeds {
    observations.size > 0
      and result.ranges.size == observations[0].predictors.size
      and every at, range in result.ranges { range.is_of(observations, at) }
  }

  report = quantile.fit(observations, percentiles, has_intercept)
  Quoter {
    margins: List.filled(percentiles.size, Margin { amount: Fraction.from_int(0), trip: none }),
    fitted: Frozen.of(report),
    ranking: Ranking(percentiles),
    ranges: List.filled_by(observations[0].predictors.size, at => Range(observations, at)),
  }
}

pub fn Quoter.report(self) -> read Report { @fitted.value }

// Makes the promises for one trip. Unlike the fits' predictions, they're never out of order.
pub fn Quoter.quote(self, predictors: [Fraction]) -> Quote fails TripProblem {
  claim fails == (predictors.size != @ranges.size)
  claim if fails TripProblem(problem) { problem == :wrong_predictor_count(@ranges.size) }
  claim if succeeds { @are_promises(result.promises, predictors) }
  claim if succeeds { ranges.are_outside(result.out_of_range, @ranges, predictors) }

  // A higher percentile's promise is never below a lower one's, and equal ones get equal promises.
  claim if succeeds { @are_in_order(result.promises) }

  if predictors.size != @ranges.size { fail :wrong_predictor_count(@ranges.size) }
  Quote { promises: @promises(predictors), out_of_range: ranges.outside(@ranges, predictors) }
}

// Returns a quoter with the same fits, and margins that are set by these trips alone. They should
// be recent trips that weren't fitted, since a fit is closer to its own observations than to new
// ones.
pub fn Quoter.with_margins(self, trips: [Observation]) -> Quoter fails TripProblem {
  @check_trips(trips)
  if @ranking.highest() is some(at) {
    percentile = @fitted.fits[at].percentile
    needed = margins.trips_needed(percentile)
    if Integer.from_int(trips.size).compare(needed) < 0 { fail :too_few_trips(percentile, needed) }
  }

  Quoter { ..self, margins: @fitted.fits.map(fit => margins.find(fit, trips)) }
}

// Scores the promises that `quote` gives these trips, for each percentile in the order given.
pub fn Quoter.score(self, trips: [Observation]) -> List<Score> fails TripProblem {
  @check_trips(trips)
  var tallies = @fitted.fits.map(fit => Tally(fit.percentile))
  for trip in trips {
    for at, promise in @promises(trip.predictors) { tallies[at].add(trip.outcome, promise.time) }
  }

  tallies.map(tally => tally.score())
}

fn Quoter.check_trips(self, trips: [Observation]) fails TripProblem {
  if trips.find_where(trip => trip.predictors.size != @ranges.size) is some(at) {
    fail :uneven_trip(at, @ranges.size)
  }
}

fn Quoter.promises(self, predictors: [Fraction]) -> List<Promise> {
  claim @are_promises(result, predictors)
  claim @are_in_order(result)

  figures = List.filled_by(@margins.size, at => @figure(at, predictors))
  leaders = @ranking.leaders(figures)
  promises = List.filled_by(figures.size, at => {
    time = figures[leaders[at]]
    Promise { time, is_raised: time.compare(figures[at]) > 0 }
  })

  prove every at, promise in promises { @is_promise(promise, at, predictors) } by {
    leader_is_promised(self, leaders[at], at, figures, predictors)
  }

  prove every higher in 0..promises.size {
    every lower in 0..promises.size {
      if not is_less(@percentile(higher), @percentile(lower)) {
        not is_less(promises[higher].time, promises[lower].time)
      }
    }
  } by {
    fraction.order_is_linear(@percentile(higher), @percentile(lower), @percentile(leaders[lower]))
  }

  promises
}

fn Quoter.figure(self, at: Size, predictors: [Fraction]) -> Fraction {
  claim result.value().same_as(@own_figure(at, predictors))

  prediction = @fitted.fits[at].predict(predictors)
  figure = prediction.add(@margins[at].amount)
  proof {
    margin = @margins[at].amount.value()
    ratio.spelling_is_ignored(
      prediction.value(),
      @fitted.fits[at].height(predictors),
      margin,
      margin,
    )
    ratio.sameness_carries(
      figure.value(),
      prediction.value().plus(margin),
      @own_figure(at, predictors),
    )
  }

  figure
}

spec fn Quoter.percentile(self, at: Int) -> Fraction {
  require 0 <= at < @margins.size

  @fitted.fits[at].percentile
}

spec fn Quoter.own_figure(self, at: Int, predictors: [Fraction]) -> Ratio {
  if not (0 <= at < @margins.size) { return Ratio.of(0) }
  @fitted.fits[at].height(predictors).plus(@margins[at].amount.value())
}

// The largest own figure among the percentiles that are no higher than the one at this position.
spec fn Quoter.promised(self, at: Int, predictors: [Fraction]) -> Ratio {
  @own_figure(@largest_of_first(@margins.size, at, predictors), predictors)
}

// Starts from `at`, and moves to any of the first `count` that's no higher and has a larger figure.
spec fn Quoter.largest_of_first(self, count: Int, at: Int, predictors: [Fraction]) -> Int {
  decreases max(count, 0)

  if not (0 < count <= @margins.size and 0 <= at < @margins.size) { return at }
  (best, next) = (@largest_of_first(count - 1, at, predictors), count - 1)
  is_larger = @own_figure(best, predictors).is_below(@own_figure(next, predictors))
  if is_larger and not is_less(@percentile(at), @percentile(next)) { next } else { best }
}

spec fn Quoter.are_promises(self, promises: [Promise], predictors: [Fraction]) -> Bool {
  promises.size == @margins.size
    and every at, promise in promises { @is_promise(promise, at, predictors) }
}

spec fn Quoter.is_promise(self, promise: Promise, at: Int, predictors: [Fraction]) -> Bool {
  promise.time.value().same_as(@promised(at, predictors))
    and promise.is_raised == @own_figure(at, predictors).is_below(promise.time.value())
}

// Equal percentiles are each no higher than the other, so their promises have to be equal.
spec fn Quoter.are_in_order(self, promises: [Promise]) -> Bool {
  promises.size == @margins.size and every higher in 0..promises.size {
    every lower in 0..promises.size {
      if not is_less(@percentile(higher), @percentile(lower)) {
        not is_less(promises[higher].time, promises[lower].time)
      }
    }
  }
}
