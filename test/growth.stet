// Checks that no kind of input makes the time grow by the square of its size. Each limit is a
// multiple of a plainer fit's time, so it doesn't depend on the machine.
import quantile { Fraction, Observation }
import random
import tasks

fn timed(observations: [Observation], percentiles: [Fraction], limit: Duration) -> Duration {
  start = Clock.monotonic()
  tasks.isolated(limits: tasks.Limits { cpu: :total(limit), memory: 256 << 20 }, () => {
    _ = quantile.fit(observations, percentiles)
  })

  Clock.monotonic() - start
}

fn measured(edit rng: random.Rng, is_ratio: Bool) -> Fraction {
  divisor = if is_ratio { 300_000 + rng.below(3_300_000) } else { 1 }
  Fraction.from_int(rng.below(1_000_000)).div(Fraction.from_int(divisor))
    else panic("the divisor isn't 0")
}

fn trips(count: Size, has_ratio_predictor: Bool, has_ratio_outcome: Bool) -> List<Observation> {
  var rng = random.new(1)
  List.filled_by(count, _ => Observation {
    predictors: [measured(edit rng, has_ratio_predictor)],
    outcome: measured(edit rng, has_ratio_outcome),
  })
}

fn try_denominators() {
  percentiles = [Fraction.percent(50), Fraction.percent(90)]
  plain = timed(trips(40_000, false, false), percentiles, forever)
  for (in_predictor, in_outcome) in [(false, true), (true, false)] {
    took = timed(trips(40_000, in_predictor, in_outcome), percentiles, plain * 40)
    Console.print("ratios: {took}, against {plain} for whole numbers")
  }
}

type Order = rising | falling | shuffled | all_the_same

// The shares 1/steps, 2/steps and so on, up to the last one below 1.
fn grid(steps: Int, order: Order) -> List<Fraction> {
  var numerators = List.filled_by(steps - 1, at => if order is :all_the_same { 1 } else { at + 1 })
  var rng = random.new(1)
  if order is :falling { numerators.reverse() }
  if order is :shuffled { rng.shuffle(edit numerators) }
  numerators.map(n => Fraction.read("{n}/{steps}") else panic("it's a ratio"))
}

// Twenty times the percentiles should take about twenty times as long, in any order.
fn try_percentiles() {
  observations = trips(1000, false, false)
  for order in Order.all {
    few = timed(observations, grid(50, order), forever)
    many = timed(observations, grid(1000, order), few * 100)
    Console.print("999 percentiles, {order}: {many}, against {few} for 49")
  }
}

fn main() {
  try_denominators()
  try_percentiles()
}
