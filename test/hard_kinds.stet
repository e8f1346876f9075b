// Draws other data of the kinds in hard_cases.stet. However it's written or ordered, it has to take
// about as long as its plainer twin.
import quantile { Fraction, Observation }
import random
import ./fractions { ratio, whole }
import ./timing { Job, number, race }

const least_limit = 1s

// An `offset` is a ratio whose leading digits are the same in every row, as in a time of day.
type Writing = mixed_places | speed | fine_speed | offset

// With `on_planes`, a third of the rows lie exactly on each of three parallel planes.
type Outcome = noisy | mostly_zero | on_planes

fn written(edit rng: random.Rng, writing: Writing) -> Fraction {
  match writing {
    :mixed_places => {
      unit = 10.pow(rng.below(13))
      ratio(rng.below(100 * unit), unit)
    }
    :speed => ratio(1000 + rng.below(30_000), 300 + rng.below(3300))
    :fine_speed => ratio(rng.below(30_000_000), 300_000 + rng.below(3_300_000))
    :offset => ratio(rng.below(30_000), 300 + rng.below(3300)).add(whole(1_700_000_000))
  }
}

fn sum(numbers: [Fraction]) -> Fraction {
  var total = whole(0)
  for n in numbers { total = total.add(n) }
  total
}

fn try_denominators(edit rng: random.Rng) {
  for writing in Writing.all {
    for kind in Outcome.all {
      rows = List.filled_by(600, _ => {
        predictors = List.filled_by(14, _ => written(edit rng, writing))
        outcome = match kind {
          :noisy => written(edit rng, writing)
          :mostly_zero => whole(if rng.below(10) == 0 { rng.below(7) } else { 0 })
          :on_planes => sum(predictors).add(whole(rng.below(3)))
        }

        Observation { predictors, outcome }
      })

      job = Job(rows, "0.5 0.9")
      _ = race("{writing}, {kind}", job, job.rounded(), least_limit)
    }
  }
}

// Here the exact basis takes about as long to build as the sketch does to fit.
fn try_many_ratios(edit rng: random.Rng) {
  rows = List.filled_by(800, _ => Observation {
    predictors: List.filled_by(40, _ => written(edit rng, :speed)),
    outcome: whole(rng.below(120)),
  })

  job = Job(rows, "0.9")
  _ = race("forty speeds", job, job.rounded(), least_limit)
}

// The fit is 33 + 3x. A `near` outcome is just above it, and the others are well off it.
type LongNumber = outcome | near | huge | predictor

fn with_long_number(edit rng: random.Rng, row: Observation, kind: LongNumber) -> Observation {
  digits = List.filled_by(20_000, _ => "{rng.below(10)}").join("")
  var changed = Observation { ..row, outcome: whole(5) }
  changed.predictors[0] = whole(0)
  match kind {
    :outcome => changed.outcome = number("20.{digits}")
    :near => changed.outcome = number("33.{"0".repeat(20_000)}1")
    :huge => changed.outcome = number("-1{digits}")
    :predictor => changed.predictors[0] = number("20.{digits}")
  }

  changed
}

// The twin has no long number at all, so this holds wherever its row is.
fn try_long_numbers(edit rng: random.Rng) {
  for (count, predictor_count) in [(4000, 1), (4000, 8), (800, 16)] {
    plain = List.filled_by(count, _ => {
      predictors = List.filled_by(predictor_count, _ => rng.below(50))
      outcome = whole(3 * predictors[0] + min(rng.below(40), 33))
      Observation { predictors: predictors.map(whole), outcome }
    })

    for kind in LongNumber.all {
      for at in [0, rng.below(plain.size)] {
        var rows = copy plain
        rows[at] = with_long_number(edit rng, plain[at], kind)
        name = "a long number, {kind}, in row {at} of {predictor_count} predictors"
        _ = race(name, Job(rows, "0.9"), Job(copy plain, "0.9"), least_limit)
      }
    }
  }
}

// The predictors that go with a trip's number. A `rare_group` has a row in every thousand.
type Extra = nothing_else | noise | weekday | rare_group | square
type Edge = tied | curved

fn extras(edit rng: random.Rng, extra: Extra, trip: Int) -> List<Int> {
  match extra {
    :nothing_else => []
    :noise => List.filled_by(4, _ => rng.below(100))
    :weekday => List.filled_by(6, day => Int(trip % 7 == day))
    :rare_group => List.filled_by(4, group => Int(trip % 1000 == group + 1))
    :square => [trip * trip]
  }
}

// An extreme percentile may take five times as long as the median, even on rows that are in order.
fn try_extreme_percentiles(edit rng: random.Rng) {
  for extra in Extra.all {
    for edge in Edge.all {
      is_low = rng.below(2) == 0
      rows = List.filled_by(10_000, trip => {
        height = if edge is :curved { trip.pow(4) } else { Int(trip % 10 == 0) * (1 + trip % 7) }
        predictors = ([trip] + extras(edit rng, extra, trip)).map(whole)
        Observation { predictors, outcome: whole(if is_low { height } else { -height }) }
      })

      zeros = 4 + rng.below(40)
      percentile = "0.{if is_low { "0".repeat(zeros) + "1" } else { "9".repeat(zeros) }}"
      name = "{edge}, {extra}, at {percentile}"
      _ = race(name, Job(rows, percentile), Job(rows, "0.5"), least_limit)
    }
  }
}

fn main() {
  var rng = random.new(1)
  try_denominators(edit rng)
  try_many_ratios(edit rng)
  try_long_numbers(edit rng)
  try_extreme_percentiles(edit rng)
}
