// Data that's hard to fit quickly, at full size and with known answers.
import quantile { Fit, Observation }
import ./fractions { ratio, whole }
import ./timing { Job, number, race }

const least_limit = 5s

data WrongAnswer { found: Text, expected: Text }

type Draws { latest: Int = 1 }

fn Draws.below(edit self, limit: Int) -> Int {
  @latest = @latest * 48_271 % 2_147_483_647
  @latest % limit
}

fn check(found: Str, expected: Str) {
  if found != expected { fail WrongAnswer { found, expected } }
}

// The intercept, the first slope and the loss to 6 places, and the two ends of the support.
fn outline(fit: Fit) -> Text {
  figures = [fit.intercept, fit.slopes[0], fit.loss].map(n => n.to_fixed(6)).join(" ")
  "{figures} {fit.support.first_items(3)} {fit.support.last_items(2)}"
}

fn try_mixed_places() {
  var draws = Draws {}
  rows = List.filled_by(2000, i => {
    predictors = List.filled_by(40, _ => draws.below(100))
    unit = 10.pow(i % 7)
    outcome = ratio(predictors.sum() * unit + draws.below(100 * unit), unit)
    Observation { predictors: predictors.map(whole), outcome }
  })

  million = whole(1_000_000)
  scaled = rows.map(row => Observation { ..row, outcome: row.outcome.mul(million) })
  (hard, quick) = race("mixed places", Job(rows, "0.9"), Job(scaled, "0.9"), least_limit)
  (fit, scaled_fit) = (hard.fits[0], quick.fits[0])
  check(outline(fit), "78.696759 0.980368 8907.866231 [2, 92, 158] [1773, 1975]")
  check("{scaled_fit.support}", "{fit.support}")
  check(
    "{[scaled_fit.intercept, scaled_fit.loss] + scaled_fit.slopes}",
    "{([fit.intercept, fit.loss] + fit.slopes).map(n => n.mul(million))}",
  )
}

fn speeds(count: Size) -> Job {
  var draws = Draws {}
  rows = List.filled_by(count, _ => {
    predictors = List.filled_by(20, _ => ratio(1000 + draws.below(30_000), 300 + draws.below(3300)))
    Observation { predictors, outcome: whole(draws.below(120)) }
  })

  Job(rows, "0.9")
}

fn try_ratios() {
  (few, many) = (speeds(1000), speeds(5000))
  fit = race("1,000 rows of ratios", few, few.rounded(), least_limit).0.fits[0]
  check(outline(fit), "108.385357 0.049501 5343.168239 [63, 100, 176] [916, 923]")

  larger = race("5,000 rows of ratios", many, many.rounded(), least_limit).0.fits[0]
  check("{larger.intercept.to_fixed(6)} {larger.loss.to_fixed(6)}", "106.808225 26912.920673")
}

fn line(fit: Fit) -> Text { "{fit.intercept} + {fit.slopes[0]}x, losing {fit.loss}" }

fn point(x: Int, y: Int) -> Observation {
  Observation { predictors: [whole(x)], outcome: whole(y) }
}

fn try_long_number() {
  var rows = List.filled_by(20_000, i => point(i % 50, 3 * (i % 50) + i % 37))
  rows[0].outcome = number("20.{"7".repeat(50_000)}")
  moved = rows[1..] + rows[..1]
  (first, last) = race("a long number", Job(rows, "0.9"), Job(moved, "0.9"), least_limit)
  fit = first.fits[0]
  check("{fit.intercept} {fit.slopes[0]} {fit.loss.to_fixed(6)}", "33 3 33254.922222")
  check(line(fit), line(last.fits[0]))
}

fn try_extreme_percentiles() {
  delays = List.filled_by(20_000, i => point(i, if i % 10 == 0 { 1 + i % 7 } else { 0 }))
  for rows in [delays.reversed(), delays] {
    job = Job(rows, "1/1000000000")
    fit = race("delays in order", job, job.shuffled(), least_limit).0.fits[0]
    check(line(fit), "0 + 0x, losing 8001/1000000000")
  }

  curve = List.filled_by(100_000, i => point(i, i * (200_000 - i)))
  top = race("a curve", Job(curve, "0.999999"), Job(curve, "0.9"), least_limit).0.fits[0]
  check("{line(top)} {top.support}", "2499950000 + 100001x, losing 833333333/10 [49999, 50000]")
}

fn main() {
  try_mixed_places()
  try_ratios()
  try_long_number()
  try_extreme_percentiles()
}
