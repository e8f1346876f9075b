// What a quoter refuses, and the words for it. What `fit` refuses is in quantile.stet.
import big { Integer }
import ../fitting/dataset { Observation }
import ../numbers/fraction { Fraction }
import ./multiples { is_step }

// Why a quoter can't use the trips that it was given. Positions count from 0.
pub type TripProblem =
  // The trip to be quoted has to have this many predictors.
  | wrong_predictor_count(Size)
  // The position of the first trip with the wrong number of predictors, and the number needed.
  | uneven_trip(Size, Size)
  // The highest percentile, and the fewest trips that can set its margin.
  | too_few_trips(Fraction, Integer)

TripProblem is Shown {
  fn text(self) -> Text {
    match self {
      :wrong_predictor_count(needed) => "a trip needs {needed.with_noun("predictor", "predictors")}"
      :uneven_trip(trip, needed) =>
        "trip {trip} should have {needed.with_noun("predictor", "predictors")}"
      :too_few_trips(percentile, needed) =>
        "there are too few trips to set margins: the percentile {percentile} needs {needed}"
    }
  }
}

// Why a quoter can't use the steps that it was given. Positions count from 0.
pub type StepProblem =
  // The list has to have this many entries, which is one for each percentile.
  | wrong_step_count(Size)
  // The position of the first step that's 0 or less.
  | step_not_positive(Size)

StepProblem is Shown {
  fn text(self) -> Text {
    match self {
      :wrong_step_count(needed) =>
        "the list of steps needs {needed.with_noun("entry", "entries")}, one for each percentile"
      :step_not_positive(at) => "step {at} has to be above 0"
    }
  }
}

internal fn check_trips(trips: [Observation], predictor_count: Size) fails TripProblem {
  claim succeeds == are_even(trips, predictor_count)
  claim if fails TripProblem(problem) { names_first_uneven(problem, trips, predictor_count) }

  if trips.find_where(trip => trip.predictors.size != predictor_count) is some(at) {
    fail :uneven_trip(at, predictor_count)
  }
}

internal fn check_steps(steps: [Fraction?], percentile_count: Size) fails StepProblem {
  claim succeeds == (steps.size == percentile_count and every step in steps { is_step(step) })
  claim if fails StepProblem(problem) {
    if steps.size == percentile_count {
      names_first_bad_step(problem, steps)
    } else {
      problem == :wrong_step_count(percentile_count)
    }
  }

  if steps.size != percentile_count { fail :wrong_step_count(percentile_count) }
  if steps.find_where(step => step is some(size) and size.numerator.sign() <= 0) is some(at) {
    fail :step_not_positive(at)
  }
}

internal spec fn are_even(trips: [Observation], predictor_count: Int) -> Bool {
  every trip in trips { trip.predictors.size == predictor_count }
}

internal spec fn names_first_uneven(
  problem: TripProblem,
  trips: [Observation],
  predictor_count: Int,
) -> Bool {
  problem is :uneven_trip(at, needed)
    and needed == predictor_count
    and at < trips.size
    and trips[at].predictors.size != needed
    and are_even(trips[..at], predictor_count)
}

internal spec fn names_first_bad_step(problem: StepProblem, steps: [Fraction?]) -> Bool {
  problem is :step_not_positive(at)
    and at < steps.size
    and not is_step(steps[at])
    and every step in steps[..at] { is_step(step) }
}
