// Turns the fits of old trips into promises for new ones.
import ./dataset { Observation }
import ./fraction { Fraction }
import ./quantile { Problem, Report }
import ./ranges { Range }
import ./ranking { Ranking }

pub type Quoter {
  // A report can grow with the observations, so copies of a quoter share theirs.
  fitted: Frozen<Report>,
  ranking: Ranking,
  // There's one for each predictor.
  ranges: List<Range>,
}

// A promise is raised if a lower percentile has put it strictly above its own figure.
pub data Promise { time: Fraction, is_raised: Bool }

pub data Quote {
  // There's one for each percentile, in the order that they were given.
  promises: List<Promise>,
  // The positions of the predictors that are below or above all of the fitted ones, in rising
  // order.
  out_of_range: List<Size>,
}

// Why a quoter can't use the trips that it was given.
pub type TripProblem =
  // The trip to be quoted has to have this many predictors.
  | wrong_predictor_count(Size)

TripProblem is Shown {
  fn text(self) -> Text {
    match self {
      :wrong_predictor_count(needed) => "a trip needs {needed.with_noun("predictor", "predictors")}"
    }
  }
}

// Fits the observations just as `quantile.fit` does, and refuses the same input.
pub fn Quoter.new(
  observations: [Observation],
  percentiles: [Fraction],
  has_intercept: Bool = true,
) -> Quoter fails Problem {
  report = quantile.fit(observations, percentiles, has_intercept)
  Quoter {
    fitted: Frozen.of(report),
    ranking: Ranking(percentiles),
    ranges: List.filled_by(observations[0].predictors.size, at => Range(observations, at)),
  }
}

pub fn Quoter.report(self) -> read Report { @fitted.value }

// Makes the promises for one trip. Unlike the fits' predictions, they're never out of order.
pub fn Quoter.quote(self, predictors: [Fraction]) -> Quote fails TripProblem {
  if predictors.size != @ranges.size { fail :wrong_predictor_count(@ranges.size) }
  Quote { promises: @promises(predictors), out_of_range: ranges.outside(@ranges, predictors) }
}

fn Quoter.promises(self, predictors: [Fraction]) -> List<Promise> {
  figures = @fitted.fits.map(fit => fit.predict(predictors))
  leaders = @ranking.leaders(figures)
  List.filled_by(figures.size, at => {
    time = figures[leaders[at]]
    Promise { time, is_raised: time.compare(figures[at]) > 0 }
  })
}
