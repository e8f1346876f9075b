// Checks that no kind of input makes a fit's time grow by the square of its size.
import quantile { Fraction, Observation }
import random
import ./fractions { ratio }
import ./timing { grid, timed }

fn fitting_time(
  name: Str,
  observations: [Observation],
  percentiles: [Fraction],
  limit: Duration,
) -> Duration {
  timed(name, limit, memory: 256 << 20, () => { _ = quantile.fit(observations, percentiles) }).1
}

fn measured(edit rng: random.Rng, is_ratio: Bool) -> Fraction {
  divisor = if is_ratio { 300_000 + rng.below(3_300_000) } else { 1 }
  ratio(rng.below(1_000_000), divisor)
}

fn trips(count: Size, has_ratio_predictor: Bool, has_ratio_outcome: Bool) -> List<Observation> {
  var rng = random.new(1)
  List.filled_by(count, _ => Observation {
    predictors: [measured(edit rng, has_ratio_predictor)],
    outcome: measured(edit rng, has_ratio_outcome),
  })
}

fn try_denominators() {
  percentiles = [Fraction.percent(50), Fraction.percent(90)]
  plain = fitting_time("whole numbers", trips(40_000, false, false), percentiles, forever)
  _ = fitting_time("ratio outcomes", trips(40_000, false, true), percentiles, plain * 40)
  _ = fitting_time("ratio predictors", trips(40_000, true, false), percentiles, plain * 40)
}

type Order = rising | falling | shuffled | all_the_same

fn arranged(take shares: List<Fraction>, order: Order) -> List<Fraction> {
  var rng = random.new(1)
  match order {
    :rising => {}
    :falling => shares.reverse()
    :shuffled => rng.shuffle(edit shares)
    :all_the_same => return List.filled(shares.size, shares[0])
  }

  shares
}

// Twenty times the percentiles should take about twenty times as long, in any order.
fn try_percentiles() {
  rows = trips(1000, false, false)
  for order in Order.all {
    few = fitting_time("49 percentiles, {order}", rows, arranged(grid(50), order), forever)
    _ = fitting_time("999 percentiles, {order}", rows, arranged(grid(1000), order), few * 100)
  }
}

fn main() {
  try_denominators()
  try_percentiles()
}
