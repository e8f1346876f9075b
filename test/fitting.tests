// `quantile.fit` as its user sees it.
import quantile { Crossing, Fit, Fraction, Observation, Problem, Report, fit }
import random
import ./fractions { ratio }
import ./helpers { number, numbers, observation_of, observations_of, observed }
import ./model

fn fit_one(observations: [Observation], percent: Int, has_intercept: Bool = true) -> Fit {
  fit(observations, [Fraction.percent(percent)], has_intercept).fits[0]
}

test "the median line ignores a wild outcome" {
  line = fit_one(observed("0 1, 1 3, 2 500, 3 6, 4 9"), 50)
  expect line.intercept == number("1") and line.slopes == numbers("2")
  expect line.loss == number("248")
  expect line.predict(numbers("2.5")) == number("6")
}

test "with no predictors, a fit is the nearest-rank percentile" {
  percent = each(1..=99)
  level = fit_one(observed("7, 3, 10, 1, 5, 9, 2, 8, 4, 6"), percent)
  expect level.intercept == Fraction.from_int(percent.ceil_div(10)) and level.slopes.is_empty()
}

test "without an intercept, a fit passes through the origin" {
  line = fit_one(observed("0 4, 1 1, 2 5, 3 10"), 75, has_intercept: false)
  expect line.intercept == number("0") and line.slopes == numbers("10/3") and line.support == [3]
}

test "with no terms at all, the fit is 0" {
  level = fit_one(observed("4, -2"), 75, has_intercept: false)
  expect level.predict([]) == number("0") and level.support.is_empty()
  expect level.loss == number("3.5")
}

test "numbers that no float could tell apart are kept apart" {
  huge = "1{"0".repeat(60)}"
  tiny = "0.{"0".repeat(59)}1"
  line = fit_one(observed("{huge} 0, {huge}.{"0".repeat(59)}1 1"), 50)
  expect line.slopes == numbers(huge)
  expect fit(observed("1, 2, 3"), numbers(tiny)).fits[0].support == [0]
}

fn problem_with(
  observations: [Observation],
  percentiles: [Fraction],
  has_intercept: Bool = true,
) -> Problem? {
  _ = fit(observations, percentiles, has_intercept) catch problem { return problem }
  none
}

test "input that can't be fitted is refused" {
  median = numbers("0.5")
  wrong = number(each("0", "1", "90", "-0.5"))
  expect problem_with(observed("1 2, 2 3"), median + [wrong] + median)
    == :percentile_out_of_range(wrong)
  expect fit([], median) fails :no_observations
  expect fit(observed("1 2, 2 3, 4"), median) fails :uneven_row(2)
  expect fit(observed("1 2 3, 2 5 4"), median) fails :too_few_observations(3)
  expect fit(observed("5 1, 5 2, 5 3"), median) fails :dependent_predictor(0)
  expect fit(observed("1 2 1, 2 4 7, 3 6 2"), median, each(true, false)) fails :dependent_predictor(
    1
  )
}

fn refusal(rows: Str, percentiles: Str, has_intercept: Bool) -> Text {
  observations = if rows.is_empty() { List<Observation>() } else { observed(rows) }
  problem = problem_with(observations, numbers(percentiles), has_intercept) else return "fitted"
  "{problem}"
}

test refusal {
  "1 2, 2 3", "0.5 90 0.9", true                     => "a percentile has to be between 0 and 1, as 0.9 is for the 90th, but one is 90"
  "", "0.5", true                                    => "there are no observations"
  "1 2, 2 3, 4, 5 6", "0.5", true                    => "observations 0 and 2 have different numbers of predictors"
  "1 2, 2 3 4", "0.5", true                          => "observations 0 and 1 have different numbers of predictors"
  "1 2 3 4", "0.5", true                             => "the fit needs at least 4 observations"
  "1 2 3 4", "0.5", false                            => "the fit needs at least 3 observations"
  "1 0 3, 0 1 4", "0.5", false                       => "fitted"
  "1 7 0 1, 2 7 1 2, 3 7 0 4, 4 7 5 8", "0.5", true  => "predictor 1 adds nothing to the terms before it, so its slope can't be found"
  "1 7 0 1, 2 7 1 2, 3 7 0 4, 4 7 5 8", "0.5", false => "fitted"
  "0 1, 0 2", "0.5", false                           => "predictor 0 adds nothing to the terms before it, so its slope can't be found"
}

test "of several problems, the first is reported" {
  expect problem_with([], numbers("0.5 2 3")) == :percentile_out_of_range(number("2"))
  expect problem_with(observed("1 2 3 4, 5, 6"), numbers("0.5")) == :uneven_row(1)
  expect problem_with(observed("0 0 1, 0 0 2"), numbers("0.5")) == :too_few_observations(3)
}

test "the observations are checked even with no percentiles" {
  expect fit([], []) fails :no_observations
  expect fit(observed("5 1, 5 2"), []) fails :dependent_predictor(0)
}

// Columns are independent just when some choice of rows fixes a plane in them.
test "the predictor that's named is the first that adds nothing" (seed: u64, has_intercept: Bool) {
  var rng = random.new(seed)
  rows = model.random_rows(edit rng, 4, 4, 1).map(row => row.map(n => n.abs()))
  first = [0, 1, 2].first_where(predictor => {
    terms = rows.map(row => List.filled(Int(has_intercept), 1) + row[..=predictor] + [0])
    model.best_plane(terms, Int(has_intercept) + predictor + 1, 50) is none
  })

  expect problem_with(observations_of(rows), numbers("0.5"), has_intercept)
    == first.map(at => Problem.dependent_predictor(at))
}

test "fits to fractions match the plain model's" (seed: u64, has_intercept: Bool) {
  var rng = random.new(seed)
  predictor_count = rng.below(4)
  rows = model.random_rows(edit rng, 4 + rng.below(4), predictor_count + 1, 1 + rng.below(9))
  percent = 1 + rng.below(99)

  // Dividing every number by 6 gives the rows different denominators, and leaves the slopes alone.
  sixths = rows.map(row => observation_of(row.map(n => ratio(n, 6))))
  with_terms = rows.map(row => if has_intercept { [1] + row } else { copy row })
  best = model.best_plane(with_terms, predictor_count + Int(has_intercept), percent) else {
    expect fit_one(sixths, percent, has_intercept) fails :dependent_predictor(_)
    return
  }

  found = fit_one(sixths, percent, has_intercept)
  expect found.intercept
    == ratio(if has_intercept { best.numerators[0] } else { 0 }, 6 * best.denominator)
  expect found.slopes == best.numerators[Int(has_intercept)..].map(n => ratio(n, best.denominator))
  expect found.loss == ratio(best.loss, 600 * best.denominator)
}

// The first rows make sure that the two predictors are independent.
fn tied_observations(seed: u64) -> List<Observation> {
  var rng = random.new(seed)
  rows = model.random_rows(edit rng, rng.below(60), 3, 1 + rng.below(3))
  observed("0 0 0, 1/3 0 0, 0 0.5 0") + observations_of(rows)
}

test "the guarantees hold in the caller's own numbers" (seed: u64) {
  observations = tied_observations(seed)
  for percent in [1, 25, 50, 90] {
    found = fit_one(observations, percent)
    sides = observations.map(each => each.outcome.compare(found.predict(each.predictors)))
    expect sides.count(side => side < 0) * 100 <= percent * sides.size
    expect sides.count(side => side > 0) * 100 <= (100 - percent) * sides.size
    expect found.support.map(row => sides[row]) == [0, 0, 0]
  }
}

test "two copies of one point don't pin a line" {
  points = observed("1 5, 1 5, 2 7, 3 9")
  line = fit_one(points, 50)
  expect line.intercept == number("3") and line.slopes == numbers("2")
  expect line.support.size == 2 and points[line.support[0]] != points[line.support[1]]
}

// With so few values, most planes have more rows on them than they need.
test "only one plane passes through a fit's support" (seed: u64, has_intercept: Bool) {
  var rng = random.new(seed)
  rows = model.random_rows(edit rng, 30, 3, 1) + [[0, 0, 0], [1, 0, 0], [0, 1, 0]]
  support = fit_one(observations_of(rows), 1 + rng.below(99), has_intercept).support
  terms = support.map(row => if has_intercept { [1] + rows[row][..2] } else { copy rows[row][..2] })
  expect terms.size == 2 + Int(has_intercept) and model.determinant(terms) != 0
}

test "a fit doesn't depend on the other percentiles, or on the order of the rows" (seed: u64) {
  observations = tied_observations(seed)
  percents = [75, 25, 50, 25]
  report = fit(observations, percents.map(percent => Fraction.percent(percent)))
  for at, found in report.fits {
    expect found == fit_one(observations, percents[at])
    backward = fit_one(observations.reversed(), percents[at])
    expect found.intercept == backward.intercept and found.slopes == backward.slopes
  }
}

// The outcomes narrow to a point at 3, so the outer lines meet there and have crossed by 4.
test "fits that cross are reported, and fits that only touch aren't" {
  funnel = observed("0 0, 0 6, 0 0, 0 6, 1 1, 1 5, 1 1, 1 5, 2 2, 2 4, 2 2, 2 4, 3 3, 4 3")
  report = fit(funnel, numbers("0.75 0.25"))
  expect report.fits.map(line => line.slopes) == [numbers("-1"), numbers("1")]
  expect report.crossings == [Crossing { row: 13, lower: 1, higher: 0 }]
}

test "no percentiles give an empty report" {
  expect fit(observed("1 2, 2 3"), []) == Report { fits: [], crossings: [] }
}

test "crossings are just the rows where predictions are out of order" {
  percents = [60, 10, 50, 90, 40, 50]
  var total = 0
  for seed in 0..30 {
    observations = tied_observations(u64(seed))
    report = fit(observations, percents.map(percent => Fraction.percent(percent)))
    var expected = List<Crossing>()
    for row, observation in observations {
      predictions = report.fits.map(each => each.predict(observation.predictors))
      for lower, a in predictions {
        for higher, b in predictions {
          if percents[lower] < percents[higher] and a.compare(b) > 0 {
            expected.push(Crossing { row, lower, higher })
          }
        }
      }
    }

    expect report.crossings == expected
    total += expected.size
  }

  expect total > 0
}

test "the same line through other points is the same fit" {
  expect fit_one(observed("0 0, 1 1"), 50) == fit_one(observed("0 0, 2 2"), 50)
}

const epsilon = "0.{"0".repeat(39)}1"

test "differences too small to see in rounded numbers still count" {
  (e, one) = (number(epsilon), number("1"))
  rows = observed("0 0, 1 {one.add(e)}, 2 2")
  (high, low) = (fit_one(rows, 90), fit_one(rows, 10))
  expect high.intercept == number("0") and high.slopes == [one.add(e)]
  expect high.support == [0, 1] and high.loss == e.mul(number("1/5"))
  expect low.intercept == number("0") and low.slopes == [one]
  expect low.support == [0, 2] and low.loss == e.mul(number("1/10"))
}

test "predictors that differ by very little aren't dependent" {
  found = fit_one(observed("1 1 0, 2 2 0, 3 {number("3").add(number(epsilon))} 1"), 50)
  inverse = "1{"0".repeat(40)}"
  expect found.intercept == number("0") and found.slopes == numbers("-{inverse} {inverse}")
  expect found.support == [0, 1, 2] and found.loss == number("0")
}

test "predictors that only rounding would tell apart are dependent" {
  shares = List.filled_by(6, at => "1/{1_000_003 + at} {1_000_002 + at}/{1_000_003 + at} {at}")
  expect fit_one(observed(shares.join(", ")), 50) fails :dependent_predictor(1)
}
