// Turns the fits of old trips into promises for new ones.
//
// This file has the public calls, and `Quoter.promises` shows how a quote is made. The quoter's own
// spec functions are in quoter_rules.stet.
import big { Integer }
import ../fitting/dataset { Observation }
import ../fitting/guarantees { residual }
import ../numbers/fraction { Fraction, is_less }
import ../numbers/ratio { Ratio }
import ../quantile { Problem, Report, is_share }
import ./margins { Margin }
import ./multiples { is_multiple, is_step }
import ./problems { StepProblem, TripProblem, are_even, names_first_bad_step, names_first_uneven }
import ./promises { Promise, follow_leaders, times_of }
import ./ranges { Range }
import ./ranking { Ranking }
import ./scoring { Score, Tally }
import ./stepping

part quoter_rules, proofs/lateness, proofs/raising, proofs/tallies

pub type Quoter {
  // There's one for each percentile, in the order that they were given.
  pub readonly margins: List<Margin>,
  // Likewise. A percentile's promises are whole multiples of its step, if it has one.
  pub readonly steps: List<Fraction?>,
  // A report can grow with the observations, so copies of a quoter share theirs.
  fitted: Frozen<Report>,
  ranking: Ranking,
  // What `stepping.common_steps` gives, so that no quote has to work it out.
  common_steps: List<Fraction?>,
  // There's one for each predictor.
  ranges: List<Range>,
}
  claim @margins.size == @fitted.fits.size == @ranking.percentiles.size
  claim every at, fit in @fitted.fits {
    fit.percentile == @ranking.percentiles[at] and is_share(fit.percentile)
  }
  claim @steps.size == @margins.size and every step in @steps { is_step(step) }
  claim stepping.are_common(@common_steps, @steps, @ranking)

pub data Quote {
  // There's one for each percentile, in the order that they were given.
  promises: List<Promise>,
  // The positions of the predictors that are below or above all of the fitted ones, in rising
  // order.
  out_of_range: List<Size>,
}

// Fits the observations just as `quantile.fit` does, and refuses the same input.
pub fn Quoter.new(
  observations: [Observation],
  percentiles: [Fraction],
  has_intercept: Bool = true,
) -> Quoter fails Problem {
  claim if quantile.fit(observations, percentiles, has_intercept) returns fitted {
    succeeds and result.report() == fitted
  }

  claim if succeeds {
    every margin in result.margins { margin.amount.numerator.value() == 0 and margin.trip is none }
  }

  claim if succeeds { result.has_no_steps() }
  claim if succeeds {
    observations.size > 0
      and result.ranges.size == observations[0].predictors.size
      and every at, range in result.ranges { range.is_of(observations, at) }
  }

  report = quantile.fit(observations, percentiles, has_intercept)
  (steps, ranking) = (List<Fraction?>.filled(percentiles.size, none), Ranking(percentiles))
  Quoter {
    margins: List.filled(percentiles.size, Margin { amount: Fraction.from_int(0), trip: none }),
    common_steps: stepping.common_steps(steps, ranking),
    steps,
    fitted: Frozen.of(report),
    ranking,
    ranges: List.filled_by(observations[0].predictors.size, at => Range(observations, at)),
  }
}

pub fn Quoter.report(self) -> read Report { @fitted.value }

// Makes the promises for one trip. Unlike the fits' predictions, they're never out of order.
pub fn Quoter.quote(self, predictors: [Fraction]) -> Quote fails TripProblem {
  claim fails == (predictors.size != @ranges.size)
  claim if fails TripProblem(problem) { problem == :wrong_predictor_count(@ranges.size) }
  claim if succeeds { @are_right_with_steps(result.promises, predictors) }
  claim if succeeds and @has_no_steps() { @are_right_without_steps(result.promises, predictors) }
  claim if succeeds {
    every at, promise in result.promises { promise.time.value() == @quoted_time(at, predictors) }
  }

  claim if succeeds { ranges.are_outside(result.out_of_range, @ranges, predictors) }

  // A higher percentile's promise is never below a lower one's, and equal ones get equal promises.
  claim if succeeds { @ranking.agrees_with(times_of(result.promises)) }

  // A promise is a whole multiple of any step, and no shorter than it would be without steps.
  claim if succeeds { @are_multiples_above(result.promises, predictors) }

  if predictors.size != @ranges.size { fail :wrong_predictor_count(@ranges.size) }
  Quote { promises: @promises(predictors), out_of_range: ranges.outside(@ranges, predictors) }
}

// Returns a quoter with the same fits and steps, and margins that are set by these trips alone.
// They should be recent trips that weren't fitted, since a fit is closer to its own observations
// than to new ones.
pub fn Quoter.with_margins(self, trips: [Observation]) -> Quoter fails TripProblem {
  claim if succeeds {
    identical(result, Quoter { ..self, margins: result.margins })
  }

  claim if succeeds {
    every at, margin in result.margins { margin.is_set_by(trips, @fitted.fits[at]) }
  }

  // The share of these trips that's late for a promise is at most the rest.
  claim if succeeds {
    every at in 0..@margins.size { result.is_seldom_late(at, trips) }
  }

  claim succeeds == (are_even(trips, @ranges.size) and @are_enough(trips.size))
  claim if fails TripProblem(problem) {
    if are_even(trips, @ranges.size) {
      @names_shortage(problem)
    } else {
      names_first_uneven(problem, trips, @ranges.size)
    }
  }

  problems.check_trips(trips, @ranges.size)
  if @ranking.highest() is some(at) {
    percentile = @fitted.fits[at].percentile
    needed = margins.trips_needed(percentile)

    // A lower percentile's rank is no greater, so the trips that do for the highest do for all.
    prove every other in 0..@margins.size {
      margins.exact_rank(@percentile(other), trips.size)
        <= margins.exact_rank(percentile, trips.size)
    } by {
      margins.rank_rises(@percentile(other), percentile, trips.size)
    }

    if Integer.from_int(trips.size).compare(needed) < 0 { fail :too_few_trips(percentile, needed) }
  }

  adjusted = Quoter { ..self, margins: @fitted.fits.map(fit => margins.find(fit, trips)) }
  prove every at in 0..@margins.size { adjusted.is_seldom_late(at, trips) } by {
    margin_keeps_share(adjusted, at, trips)
  }

  adjusted
}

// Returns a quoter with the same fits and margins, and these steps in place of any earlier ones.
// There's an entry for each percentile, which is none if its promises aren't to be rounded.
pub fn Quoter.with_steps(self, steps: [Fraction?]) -> Quoter fails StepProblem {
  claim if succeeds {
    result.steps == steps and identical(result, Quoter {
      ..self,
      steps: result.steps,
      common_steps: result.common_steps,
    })
  }

  claim succeeds == (steps.size == @margins.size and every step in steps { is_step(step) })
  claim if fails StepProblem(problem) {
    if steps.size == @margins.size {
      names_first_bad_step(problem, steps)
    } else {
      problem == :wrong_step_count(@margins.size)
    }
  }

  problems.check_steps(steps, @steps.size)
  Quoter { ..self, steps, common_steps: stepping.common_steps(steps, @ranking) }
}

// Scores the promises that `quote` gives these trips, for each percentile in the order given.
pub fn Quoter.score(self, trips: [Observation]) -> List<Score> fails TripProblem {
  claim succeeds == are_even(trips, @ranges.size)
  claim if fails TripProblem(problem) { names_first_uneven(problem, trips, @ranges.size) }
  claim if succeeds {
    result.size == @margins.size and every at, score in result { @is_score(score, at, trips) }
  }

  problems.check_trips(trips, @ranges.size)
  var tallies = @fitted.fits.map(fit => Tally(fit.percentile))
  for done, trip in trips {
    invariant tallies.size == @margins.size
    invariant every at, tally in tallies { @is_tally(tally, at, trips[..done]) }

    for at, promise in @promises(trip.predictors) {
      invariant every each in 0..at { @is_tally(tallies[each], each, trips[..done + 1]) }
      invariant every each in at..tallies.size { @is_tally(tallies[each], each, trips[..done]) }

      spec before = tallies[at]
      tallies[at].add(trip.outcome, promise.time)
      proof tally_advances(self, before, tallies[at], at, trips[..done + 1], promise.time)
    }
  }

  scores = tallies.map(tally => tally.score())
  prove every at, score in scores { @is_score(score, at, trips) } by {
    ratio.sameness_carries(score.loss.value(), tallies[at].loss.value(), @total_error(at, trips))
  }

  scores
}

// Makes a trip's promises, for both `quote` and `score`.
fn Quoter.promises(self, predictors: [Fraction]) -> List<Promise> {
  claim @are_right_with_steps(result, predictors)
  claim if @has_no_steps() { @are_right_without_steps(result, predictors) }
  claim @ranking.agrees_with(times_of(result))
  claim @are_multiples_above(result, predictors)

  figures = List.filled_by(@margins.size, at => @figure(at, predictors))
  unrounded = promises.from_figures(figures, @ranking)
  proof leaders_are_right(self, unrounded, figures, predictors)
  spec before = unrounded
  rounded = stepping.round(unrounded, @steps, @common_steps, @ranking)
  proof steps_never_shorten(self, rounded, before, predictors)
  rounded
}

// A percentile's *own figure* is its fit's prediction plus its margin.
fn Quoter.figure(self, at: Size, predictors: [Fraction]) -> Fraction {
  claim result.value().same_as(@own_figure(at, predictors))

  prediction = @fitted.fits[at].predict(predictors)
  figure = prediction.add(@margins[at].amount)
  proof {
    margin = @margins[at].amount.value()
    ratio.sameness_carries(
      figure.value(),
      prediction.value().plus(margin),
      @own_figure(at, predictors),
    )
  }

  figure
}
