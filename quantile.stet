// Fits linear models to chosen percentiles of an outcome, in exact arithmetic.
//
// This file has `fit`, and names all else that a caller can use. The work is done in three folders,
// and each builds on those before it:
// - numbers/ has exact arithmetic. Start at fraction.stet.
// - fitting/ finds and checks a plane for each percentile. Start at fitter.stet.
// - quoting/ turns the fits into promises for new trips. Start at quoter.stet.

pub module

import ./fitting/crossings
import ./fitting/dataset { Dataset }
import ./fitting/fits
import ./fitting/fitter { Fitter }
import ./fitting/guarantees
import ./fitting/shift
import ./numbers/fraction
import ./numbers/ratio
import ./numbers/whole
import ./quoting/margins
import ./quoting/problems
import ./quoting/promises
import ./quoting/quoter
import ./quoting/scoring

pub type Crossing = crossings.Crossing
pub type Fit = fits.Fit
pub type Fraction = fraction.Fraction
pub type Margin = margins.Margin
pub type Observation = dataset.Observation
pub type Positive = whole.Positive
pub type Promise = promises.Promise
pub type Quote = quoter.Quote
pub type Quoter = quoter.Quoter
pub type Ratio = ratio.Ratio  // This is only for claims.
pub type Score = scoring.Score
pub type StepProblem = problems.StepProblem
pub type TripProblem = problems.TripProblem

// The fits are in the order that their percentiles were given. The crossings are in order of their
// rows, and a row has one for each pair of fits that cross there.
pub data Report { fits: List<Fit>, crossings: List<Crossing> }

// Why the input can't be fitted. Positions count from 0.
pub type Problem =
  | percentile_out_of_range(Fraction)
  | no_observations
  // The observation at this position has more or fewer predictors than the first.
  | uneven_row(Size)
  // This many are needed, which is one for each coefficient.
  | too_few_observations(Size)
  // The predictor at this position is a linear combination of the earlier ones and any intercept.
  | dependent_predictor(Size)

Problem is Shown {
  fn text(self) -> Text {
    match self {
      :percentile_out_of_range(percentile) =>
        "a percentile has to be between 0 and 1, as 0.9 is for the 90th, but one is {percentile}"
      :no_observations => "there are no observations"
      :uneven_row(row) => "observations 0 and {row} have different numbers of predictors"
      :too_few_observations(needed) => "the fit needs at least {needed} observations"
      :dependent_predictor(at) =>
        "predictor {at} adds nothing to the terms before it, so its slope can't be found"
    }
  }
}

// Fits a plane for each percentile, which is a share strictly between 0 and 1, such as
// `Fraction.percent(90)`. Without an intercept, the planes pass through the origin.
pub fn fit(
  observations: [Observation],
  percentiles: [Fraction],
  has_intercept: Bool = true,
) -> Report fails Problem {
  claim terminates
  claim if succeeds {
    result.fits.size == percentiles.size and every at, each in result.fits {
      each.percentile == percentiles[at]
        and fits.is_sound(each, Dataset(observations, has_intercept))
    }
  }

  // These don't mention the dataset or the planes, so they can't share a mistake in the scaling.
  claim if succeeds {
    every each in result.fits { guarantees.are_kept(each, observations, has_intercept) }
  }

  claim if succeeds {
    crossings.are_all_crossings(result.crossings, result.fits, observations)
      and crossings.are_sorted(result.crossings)
  }

  // Input is refused just when something is wrong with it, and the problem names what that is.
  claim if succeeds {
    is_well_formed(observations, percentiles, has_intercept)
      and shift.are_independent(
        width_of(observations, has_intercept),
        Dataset(observations, has_intercept),
      )
  }

  claim if fails Problem(problem) {
    if problem is :dependent_predictor(at) {
      is_well_formed(observations, percentiles, has_intercept)
        and shift.is_first_dependent(at + Int(has_intercept), Dataset(observations, has_intercept))
    } else {
      is_flaw(problem, observations, percentiles, has_intercept)
    }
  }

  check_input(observations, percentiles, has_intercept)
  var fitter = Fitter(observations, has_intercept, percentiles.first()) catch dependent {
    fail :dependent_predictor(dependent.column - Int(has_intercept))
  }

  var found = List<Fit>()
  for percentile in percentiles { found.push(fitter.fit(percentile)) }

  Report { crossings: crossings.find(found, observations), fits: found }
}

fn check_input(observations: [Observation], percentiles: [Fraction], has_intercept: Bool)
    fails Problem {
  claim succeeds == is_well_formed(observations, percentiles, has_intercept)
  claim if fails Problem(problem) { is_flaw(problem, observations, percentiles, has_intercept) }

  for percentile in percentiles {
    if percentile.compare(Fraction.from_int(0)) <= 0
        or percentile.compare(Fraction.from_int(1)) >= 0 {
      fail :percentile_out_of_range(percentile)
    }
  }

  first = observations.first() else fail :no_observations
  if observations.find_where(each => each.predictors.size != first.predictors.size) is some(row) {
    fail :uneven_row(row)
  }

  needed = first.predictors.size + Int(has_intercept)
  if observations.size < needed { fail :too_few_observations(needed) }
}

spec fn is_well_formed(
  observations: [Observation],
  percentiles: [Fraction],
  has_intercept: Bool,
) -> Bool {
  (every percentile in percentiles { is_share(percentile) })
    and observations.size >= max(1, width_of(observations, has_intercept))
    and every each in observations { each.predictors.size == observations[0].predictors.size }
}

// The problem is one that can be seen without pivoting, and what it says of the input is true.
spec fn is_flaw(
  problem: Problem,
  observations: [Observation],
  percentiles: [Fraction],
  has_intercept: Bool,
) -> Bool {
  match problem {
    :percentile_out_of_range(wrong) => percentiles.has(wrong) and not is_share(wrong)
    :no_observations => observations.size == 0
    :uneven_row(row) => row < observations.size
      and observations[row].predictors.size != observations[0].predictors.size
    :too_few_observations(needed) =>
      needed == width_of(observations, has_intercept) and 0 < observations.size < needed
    :dependent_predictor(_) => false
  }
}

internal spec fn is_share(number: Fraction) -> Bool {
  0 < number.numerator.value() < number.denominator.value()
}

// How many coefficients a fit has.
spec fn width_of(observations: [Observation], has_intercept: Bool) -> Int {
  Int(has_intercept) + if observations.size == 0 { 0 } else { observations[0].predictors.size }
}
