// Checks that a quote's time doesn't grow with the trips, and that setting margins and scoring grow
// in proportion to trips times percentiles, with steps or without.
import quantile { Fraction, Observation, Quoter }
import random
import ./fractions { ratio }
import ./timing { grid, timed }

// `ratios` gives each outcome a long denominator of its own.
type Shape = noisy | rising | falling | tied | ratios

data TooManyLate { percentile: Fraction, late: Size }

fn trips(count: Size, shape: Shape) -> List<Observation> {
  var rng = random.new(u64(count))
  List.filled_by(count, at => {
    (distance, outcome) = match shape {
      :noisy => (rng.below(20_000), ratio(rng.below(1_000_000), 100))
      :rising => (1, ratio(at, 100))
      :falling => (1, ratio(-at, 100))
      :tied => (1, ratio(1, 100))
      :ratios => (rng.below(20_000), ratio(rng.below(1 << 60), 1 + rng.below(1 << 60)))
    }

    Observation { predictors: [Fraction.from_int(distance)], outcome }
  })
}

// Sets margins by the trips and scores them, and checks that few enough were late.
fn scoring_time(name: Str, quoter: Quoter, recent: [Observation], limit: Duration) -> Duration {
  (scores, took) =
    timed(name, limit, memory: 64 << 20, () => { quoter.with_margins(recent).score(recent) })

  for at, score in scores {
    percentile = quoter.report().fits[at].percentile
    if ratio(recent.size - score.late.size, recent.size).compare(percentile) < 0 {
      fail TooManyLate { percentile, late: score.late.size }
    }
  }

  took
}

// Forty times the trips should take about forty times as long.
fn try_trips() {
  quoter = Quoter(trips(200, :noisy), [Fraction.percent(90)])
  for shape in Shape.all {
    few = scoring_time("2,500 trips, {shape}", quoter, trips(2500, shape), forever)
    _ = scoring_time("100,000 trips, {shape}", quoter, trips(100_000, shape), few * 240)
  }
}

// Twenty times the percentiles should take about twenty times as long.
fn try_percentiles() {
  (fitted, recent) = (trips(200, :noisy), trips(1000, :noisy))
  few = scoring_time("49 percentiles", Quoter(fitted, grid(50)), recent, forever)
  _ = scoring_time("999 percentiles", Quoter(fitted, grid(1000)), recent, few * 100)
}

fn quoting_time(trip_count: Size, limit: Duration) -> Duration {
  quoter = Quoter(trips(trip_count, :noisy), grid(4)).with_margins(trips(trip_count + 1, :ratios))
  (_, took) = timed("quotes after {trip_count} trips", limit, () => {
    for distance in 0..20_000 { _ = quoter.quote([Fraction.from_int(distance)]) }
  })

  took
}

fn try_quotes() {
  few = quoting_time(20, forever)
  _ = quoting_time(20_000, few * 6)
}

// Each percentile is there twice, with two steps. Large steps put nearly every trip out of order,
// and tiny ones would show any work that's done a step at a time.
fn try_steps() {
  (quoter, recent) = (Quoter(trips(200, :noisy), grid(250) + grid(250)), trips(1000, :noisy))
  exact = scoring_time("no steps", quoter, recent, forever)
  for scale in [1, 1_000_000_000_000] {
    steps = List.filled_by(quoter.steps.size, at => some(ratio(1 + at, scale)))
    _ = scoring_time("steps over {scale}", quoter.with_steps(steps), recent, exact * 6)
  }
}

fn main() {
  try_trips()
  try_percentiles()
  try_quotes()
  try_steps()
}
