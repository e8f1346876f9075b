// Turns the fits of old trips into promises for new ones.
import big { Integer }
import ./dataset { Observation }
import ./fraction { Fraction }
import ./margins { Margin }
import ./quantile { Problem, Report }
import ./ranges { Range }
import ./ranking { Ranking }
import ./scoring { Score, Tally }

pub type Quoter {
  // There's one for each percentile, in the order that they were given.
  pub readonly margins: List<Margin>,
  // A report can grow with the observations, so copies of a quoter share theirs.
  fitted: Frozen<Report>,
  ranking: Ranking,
  // There's one for each predictor.
  ranges: List<Range>,
}

// A percentile's own figure is its fit's prediction plus its margin. Its promise is the largest own
// figure among the percentiles that are no higher, and is raised if that's strictly above its own.
pub data Promise { time: Fraction, is_raised: Bool }

pub data Quote {
  // There's one for each percentile, in the order that they were given.
  promises: List<Promise>,
  // The positions of the predictors that are below or above all of the fitted ones, in rising
  // order.
  out_of_range: List<Size>,
}

// Why a quoter can't use the trips that it was given. Positions count from 0.
pub type TripProblem =
  // The trip to be quoted has to have this many predictors.
  | wrong_predictor_count(Size)
  // The position of the first trip with the wrong number of predictors, and the number needed.
  | uneven_trip(Size, Size)
  // The highest percentile, and the fewest trips that can set its margin.
  | too_few_trips(Fraction, Integer)

TripProblem is Shown {
  fn text(self) -> Text {
    match self {
      :wrong_predictor_count(needed) => "a trip needs {needed.with_noun("predictor", "predictors")}"
      :uneven_trip(trip, needed) =>
        "trip {trip} should have {needed.with_noun("predictor", "predictors")}"
      :too_few_trips(percentile, needed) =>
        "there are too few trips to set margins: the percentile {percentile} needs {needed}"
    }
  }
}

// Fits the observations just as `quantile.fit` does, and refuses the same input.
pub fn Quoter.new(
  observations: [Observation],
  percentiles: [Fraction],
  has_intercept: Bool = true,
) -> Quoter fails Problem {
  report = quantile.fit(observations, percentiles, has_intercept)
  Quoter {
    margins: List.filled(percentiles.size, Margin { amount: Fraction.from_int(0), trip: none }),
    fitted: Frozen.of(report),
    ranking: Ranking(percentiles),
    ranges: List.filled_by(observations[0].predictors.size, at => Range(observations, at)),
  }
}

pub fn Quoter.report(self) -> read Report { @fitted.value }

// Makes the promises for one trip. Unlike the fits' predictions, they're never out of order.
pub fn Quoter.quote(self, predictors: [Fraction]) -> Quote fails TripProblem {
  if predictors.size != @ranges.size { fail :wrong_predictor_count(@ranges.size) }
  Quote { promises: @promises(predictors), out_of_range: ranges.outside(@ranges, predictors) }
}

// Returns a quoter with the same fits, and margins that are set by these trips alone. They should
// be recent trips that weren't fitted, since a fit is closer to its own observations than to new
// ones.
pub fn Quoter.with_margins(self, trips: [Observation]) -> Quoter fails TripProblem {
  @check_trips(trips)
  if @ranking.highest() is some(at) {
    percentile = @fitted.fits[at].percentile
    needed = margins.trips_needed(percentile)
    if Integer.from_int(trips.size).compare(needed) < 0 { fail :too_few_trips(percentile, needed) }
  }

  Quoter { ..self, margins: @fitted.fits.map(fit => margins.find(fit, trips)) }
}

// Scores the promises that `quote` gives these trips, for each percentile in the order given.
pub fn Quoter.score(self, trips: [Observation]) -> List<Score> fails TripProblem {
  @check_trips(trips)
  var tallies = @fitted.fits.map(fit => Tally(fit.percentile))
  for trip in trips {
    for at, promise in @promises(trip.predictors) { tallies[at].add(trip.outcome, promise.time) }
  }

  tallies.map(tally => tally.score())
}

fn Quoter.check_trips(self, trips: [Observation]) fails TripProblem {
  if trips.find_where(trip => trip.predictors.size != @ranges.size) is some(at) {
    fail :uneven_trip(at, @ranges.size)
  }
}

fn Quoter.promises(self, predictors: [Fraction]) -> List<Promise> {
  figures = List.filled_by(@margins.size, at => {
    @fitted.fits[at].predict(predictors).add(@margins[at].amount)
  })

  leaders = @ranking.leaders(figures)
  List.filled_by(figures.size, at => {
    time = figures[leaders[at]]
    Promise { time, is_raised: time.compare(figures[at]) > 0 }
  })
}
