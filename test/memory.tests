// What a fit costs should grow with its input, and not with the input's square.
import quantile { Fraction, Observation }
import random
import tasks
import ./helpers { number, observation_of }

fn fits_within(bytes: Int, observations: [Observation], percentile: Fraction) -> Bool {
  tasks.isolated(limits: tasks.Limits { memory: bytes }, () => {
    quantile.fit(observations, [percentile]).fits.size == 1
  })
}

// A speed is meters over milliseconds, so nearly every trip has a denominator of its own.
test "trip speeds are fitted in 3 KB a row" {
  var rng = random.new(1)
  trips = List.filled_by(5000, _ => {
    (meters, milliseconds) = (1000 + rng.below(19_000), 300_000 + rng.below(3_300_000))
    Observation {
      predictors: [Fraction.from_int(meters)],
      outcome: number("{meters * 1000}/{milliseconds}"),
    }
  })

  expect fits_within(3000 * trips.size, trips, Fraction.percent(90))
}

fn random_number(edit rng: random.Rng, is_ratio: Bool, digits: Size) -> Text {
  numerator = rng.below(1000)
  if not is_ratio { return "{numerator}" }
  "{numerator}/1{List.filled_by(digits, _ => "{rng.below(10)}").join("")}"
}

// A long row lengthens every residual while it's pinned, so the longest row sets the limit.
test "wherever the denominators are, a row's memory doesn't grow with the number of rows" (
  has_ratios: [Bool; 3],
  seed: u64,
) {
  set_time_limit(120s)
  var rng = random.new(seed)
  spacing = 1 + rng.below(8)  // The fewer rows have ratios, the longer their denominators are.
  rows = List.filled_by(1000, at => {
    has_ratios.map(is_set => random_number(edit rng, is_set and at % spacing == 0, 15 * spacing))
  })

  observations = rows.map(row => observation_of(row.map(text => number(text))))
  bytes_a_row = 2000 + 10 * rows[0].sum(text => text.size)
  expect fits_within(bytes_a_row * rows.size, observations, Fraction.percent(1 + rng.below(99)))
}
