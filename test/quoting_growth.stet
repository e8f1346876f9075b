// Checks that a quote's time doesn't grow with the trips, and that setting margins and scoring grow
// in proportion to trips times percentiles, with steps or without. Each limit is a multiple of a
// smaller job's time.
import quantile { Fraction, Observation, Quoter }
import random
import tasks
import ./helpers { ratio }

// `ratios` gives each outcome a long denominator of its own.
type Shape = noisy | rising | falling | tied | ratios

data TooManyLate { percentile: Fraction, late: Size }

fn trips(count: Size, shape: Shape) -> List<Observation> {
  var rng = random.new(u64(count))
  List.filled_by(count, at => {
    (distance, outcome) = match shape {
      :noisy => (rng.below(20_000), ratio(rng.below(1_000_000), 100))
      :rising => (1, ratio(at, 100))
      :falling => (1, ratio(-at, 100))
      :tied => (1, ratio(1, 100))
      :ratios => (rng.below(20_000), ratio(rng.below(1 << 60), 1 + rng.below(1 << 60)))
    }

    Observation { predictors: [Fraction.from_int(distance)], outcome }
  })
}

// The shares 1/steps, 2/steps and so on, up to the last one below 1.
fn grid(steps: Int) -> List<Fraction> { List.filled_by(steps - 1, at => ratio(at + 1, steps)) }

// Sets margins by the trips and scores them, and checks that few enough were late.
fn timed_scoring(quoter: Quoter, recent: [Observation], limit: Duration) -> Duration {
  start = Clock.monotonic()
  scores = tasks.isolated(limits: tasks.Limits { cpu: :total(limit), memory: 64 << 20 }, () => {
    quoter.with_margins(recent).score(recent)
  })

  took = Clock.monotonic() - start
  for at, score in scores {
    percentile = quoter.report().fits[at].percentile
    if ratio(recent.size - score.late.size, recent.size).compare(percentile) < 0 {
      fail TooManyLate { percentile, late: score.late.size }
    }
  }

  took
}

// Forty times the trips should take about forty times as long.
fn try_trips() {
  quoter = Quoter(trips(200, :noisy), [Fraction.percent(90)])
  for shape in Shape.all {
    few = timed_scoring(quoter, trips(2500, shape), forever)
    many = timed_scoring(quoter, trips(100_000, shape), few * 240)
    Console.print("100,000 trips, {shape}: {many}, against {few} for 2,500")
  }
}

// Twenty times the percentiles should take about twenty times as long.
fn try_percentiles() {
  (fitted, recent) = (trips(200, :noisy), trips(1000, :noisy))
  few = timed_scoring(Quoter(fitted, grid(50)), recent, forever)
  many = timed_scoring(Quoter(fitted, grid(1000)), recent, few * 100)
  Console.print("999 percentiles: {many}, against {few} for 49")
}

fn timed_quotes(trip_count: Size, limit: Duration) -> Duration {
  quoter = Quoter(trips(trip_count, :noisy), grid(4)).with_margins(trips(trip_count + 1, :ratios))
  start = Clock.monotonic()
  tasks.isolated(limits: tasks.Limits { cpu: :total(limit) }, () => {
    for distance in 0..20_000 { _ = quoter.quote([Fraction.from_int(distance)]) }
  })

  Clock.monotonic() - start
}

fn try_quotes() {
  few = timed_quotes(20, forever)
  many = timed_quotes(20_000, few * 6)
  Console.print("quotes after 20,000 trips: {many}, against {few} after 20")
}

// Each percentile is there twice, with two steps. Large steps put nearly every trip out of order,
// and tiny ones would show any work that's done a step at a time.
fn try_steps() {
  (quoter, recent) = (Quoter(trips(200, :noisy), grid(250) + grid(250)), trips(1000, :noisy))
  exact = timed_scoring(quoter, recent, forever)
  for scale in [1, 1_000_000_000_000] {
    steps = List.filled_by(quoter.steps.size, at => some(ratio(1 + at, scale)))
    stepped = timed_scoring(quoter.with_steps(steps), recent, exact * 6)
    Console.print("498 percentiles in steps over {scale}: {stepped}, against {exact} with none")
  }
}

fn main() {
  try_trips()
  try_percentiles()
  try_quotes()
  try_steps()
}
