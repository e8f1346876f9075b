// What a fit costs should grow with its input, and not with the input's square.
import quantile { Fraction, Observation }
import random
import tasks
import ../helpers { number }

fn fits_within(bytes: Int, observations: [Observation], percentile: Fraction) -> Bool {
  tasks.isolated(limits: tasks.Limits { memory: bytes }, () => {
    quantile.fit(observations, [percentile]).fits.size == 1
  })
}

// A speed is meters over milliseconds, so nearly every trip has a denominator of its own.
test "trip speeds are fitted in 3 KB a row" {
  var rng = random.new(1)
  trips = List.filled_by(5000, _ => {
    (meters, milliseconds) = (1000 + rng.below(19_000), 300_000 + rng.below(3_300_000))
    Observation {
      predictors: [Fraction.from_int(meters)],
      outcome: number("{meters * 1000}/{milliseconds}"),
    }
  })

  expect fits_within(3000 * trips.size, trips, Fraction.percent(90))
}
