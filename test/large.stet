// Fits large and heavily tied data as a user would, and checks the guarantees by `predict`.
import quantile { Fraction, Observation }
import random

// `ratios` gives the outcomes thousands of different denominators, as speeds would have.
type Shape = noisy | tied | on_one_plane | ratios

data BrokenGuarantee { shape: Shape, percent: Int }

fn observation(edit rng: random.Rng, shape: Shape, predictor_count: Size) -> Observation {
  hundredths =
    List.filled_by(predictor_count, _ => rng.below(if shape is :tied { 3 } else { 10_000 }))
  noise = match shape {
    :noisy | :ratios => rng.below(100) * rng.below(100)
    :tied => rng.below(3)
    :on_one_plane => 0
  }

  divisor = if shape is :ratios { 3000 + rng.below(3000) } else { 1 }
  outcome = Fraction.percent(hundredths.sum() + noise).div(Fraction.from_int(divisor))
    else panic("the divisor isn't 0")

  Observation { predictors: hundredths.map(n => Fraction.percent(n)), outcome }
}

fn try_size(shape: Shape, count: Size, predictor_count: Size) {
  var rng = random.new(1)
  observations = List.filled_by(count, _ => observation(edit rng, shape, predictor_count))
  percents = [50, 90]
  start = Clock.monotonic()
  report = quantile.fit(observations, percents.map(percent => Fraction.percent(percent)))
  Console.print("{shape}, {count} by {predictor_count}: {Clock.monotonic() - start}")

  for at, percent in percents {
    fit = report.fits[at]
    sides = observations.map(each => each.outcome.compare(fit.predict(each.predictors)))
    is_kept = sides.count(side => side < 0) * 100 <= percent * count
      and sides.count(side => side > 0) * 100 <= (100 - percent) * count
      and fit.support.count(row => sides[row] == 0) == predictor_count + 1

    if not is_kept { fail BrokenGuarantee { shape, percent } }
  }
}

fn main() {
  for shape in Shape.all {
    try_size(shape, 50_000, 1)
    try_size(shape, 5000, 5)
    try_size(shape, 500, 15)
  }
}
