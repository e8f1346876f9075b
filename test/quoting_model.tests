// Compares a quoter with the plainest reading of its rules, on trips that often tie and fits that
// often cross.
import quantile { Fit, Fraction, Margin, Observation, Promise, Quoter, Score }
import random
import ./helpers { number, observation_of }

data Sample { fitted: List<Observation>, percents: List<Int>, quoter: Quoter }

fn random_trips(edit rng: random.Rng, count: Size, width: Size, spread: Size) -> List<Observation> {
  List.filled_by(count, _ => observation_of(List.filled_by(width + 1, _ => {
    number("{rng.below(2 * spread + 1) - spread}/{1 + rng.below(3)}")
  })))
}

// The percentiles are in any order, and may repeat. None needs more than 9 trips.
fn random_sample(edit rng: random.Rng, width: Size) -> Sample {
  percents = List.filled_by(rng.below(6), _ => 10 + 10 * rng.below(9))
  percentiles = percents.map(percent => Fraction.percent(percent))
  loop {
    fitted = random_trips(edit rng, 3 + rng.below(8), width, 3)
    quoter = Quoter(fitted, percentiles, rng.below(2) == 0) catch :dependent_predictor(_) {
      continue
    }

    return Sample { fitted, percents, quoter }
  }
}

fn plain_margin(fit: Fit, percent: Int, trips: [Observation]) -> Margin {
  differences = trips.map(trip => trip.outcome.sub(fit.predict(trip.predictors)))
  var rising = copy differences
  rising.sort_with((a, b) => a.compare(b) < 0)
  amount = rising[(percent * (trips.size + 1)).ceil_div(100) - 1]
  Margin { amount, trip: differences.find(amount) }
}

fn random_steps(edit rng: random.Rng, count: Size) -> List<Fraction?> {
  List.filled_by(count, _ => {
    if rng.below(4) == 0 { none } else { some(number("{1 + rng.below(6)}/{1 + rng.below(3)}")) }
  })
}

fn plain_rounded(time: Fraction, step: Fraction?) -> Fraction {
  size = step else return time
  count = time.div(size) else panic("a step isn't 0")
  number(count.to_fixed(0, :ceiling)).mul(size)
}

// Rounds each promise, and then raises any that's out of order until none is.
fn plain_promises(quoter: Quoter, percents: [Int], predictors: [Fraction]) -> List<Promise> {
  var promises = List.filled_by(percents.size, at => {
    exact = plain_exact(quoter, percents, at, predictors)
    Promise { ..exact, time: plain_rounded(exact.time, quoter.steps[at]) }
  })

  loop {
    before = promises
    for at, percent in percents {
      for other, promise in before {
        if percents[other] <= percent and promise.time.compare(promises[at].time) > 0 {
          time = plain_rounded(promise.time, quoter.steps[at])
          promises[at] = Promise { time, is_raised: true }
        }
      }
    }

    if promises == before { return promises }
  }
}

fn plain_exact(quoter: Quoter, percents: [Int], at: Size, predictors: [Fraction]) -> Promise {
  own = List.filled_by(percents.size, each => {
    quoter.report().fits[each].predict(predictors).add(quoter.margins[each].amount)
  })

  var time = own[at]
  for other, percent in percents {
    if percent <= percents[at] and own[other].compare(time) > 0 { time = own[other] }
  }

  Promise { time, is_raised: time != own[at] }
}

fn plain_score(quoter: Quoter, percents: [Int], at: Size, trips: [Observation]) -> Score {
  var score = Score { on_time: 0, late: [], loss: Fraction.from_int(0) }
  for position, trip in trips {
    time = plain_promises(quoter, percents, trip.predictors)[at].time
    if trip.outcome.compare(time) > 0 {
      score.late.push(position)
      score.loss = score.loss.add(trip.outcome.sub(time).mul(Fraction.percent(percents[at])))
    } else {
      score.on_time += 1
      score.loss = score.loss.add(time.sub(trip.outcome).mul(Fraction.percent(100 - percents[at])))
    }
  }

  score
}

fn plain_out_of_range(fitted: [Observation], predictors: [Fraction]) -> List<Size> {
  List.filled_by(predictors.size, at => Size(at)).filter(at => {
    sides = fitted.map(each => predictors[at].compare(each.predictors[at]))
    sides.all(side => side < 0) or sides.all(side => side > 0)
  })
}

test "margins, quotes and scores match the plain model's" (
  seed: u64,
  has_margins: Bool,
  has_steps: Bool,
) {
  set_time_limit(120s)
  var rng = random.new(seed)
  width = rng.below(3)
  Sample { fitted, percents, quoter: fresh } = random_sample(edit rng, width)
  recent = random_trips(edit rng, 9 + rng.below(40), width, 1 + rng.below(5))
  stepped = if has_steps { fresh.with_steps(random_steps(edit rng, percents.size)) } else { fresh }
  quoter = if has_margins { stepped.with_margins(recent) } else { stepped }
  if has_margins {
    expect quoter.margins == List.filled_by(
      percents.size,
      at => plain_margin(fresh.report().fits[at], percents[at], recent),
    )
  }

  trips = random_trips(edit rng, rng.below(70), width, 6)
  for trip in trips {
    quote = quoter.quote(trip.predictors)
    expect quote.out_of_range == plain_out_of_range(fitted, trip.predictors)
    expect quote.promises == plain_promises(quoter, percents, trip.predictors)
  }

  expect quoter.score(trips)
    == List.filled_by(percents.size, at => plain_score(quoter, percents, at, trips))
}

test "promises are in order, and the trips that set the margins are seldom late" (
  seed: u64,
  has_steps: Bool,
) {
  var rng = random.new(seed)
  sample = random_sample(edit rng, 2)
  recent = random_trips(edit rng, 9 + rng.below(20), 2, 1 + rng.below(5))
  var quoter = sample.quoter.with_margins(recent)
  if has_steps {
    quoter = quoter.with_steps(random_steps(edit rng, sample.percents.size))
  }

  far_off = quoter.quote(random_trips(edit rng, 1, 2, 1_000_000)[0].predictors).promises
  for at, percent in sample.percents {
    for other, promise in far_off {
      if sample.percents[other] <= percent { expect promise.time.compare(far_off[at].time) <= 0 }
    }

    late = recent.count(
      trip => trip.outcome.compare(quoter.quote(trip.predictors).promises[at].time) > 0
    )
    expect late * 100 <= (100 - percent) * recent.size
  }
}

test "a promise is a whole multiple of its step, and no shorter for having one" (seed: u64) {
  var rng = random.new(seed)
  quoter = random_sample(edit rng, 2).quoter
  steps = random_steps(edit rng, quoter.steps.size)
  stepped = quoter.with_steps(steps)
  for trip in random_trips(edit rng, 10, 2, 10.pow(rng.below(7))) {
    exact = quoter.quote(trip.predictors).promises
    for at, promise in stepped.quote(trip.predictors).promises {
      expect promise.time.compare(exact[at].time) >= 0
      if steps[at] is some(step) { expect promise.time.div(step)?.denominator.to_int() == 1 }
    }
  }
}
