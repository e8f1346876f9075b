// Whole jobs with known answers, as a user sees them.
import quantile { Crossing, Fit, Margin, Promise, Quote, Quoter, Score }
import ./helpers { number, numbers, observed }

const set_a = "1 9, 2 16, 3 14, 4 18, 5 30, 6 25"

fn line(fit: Fit) -> Text { "{fit.intercept} + {fit.slopes[0]}x, losing {fit.loss}" }
fn unraised(time: Str) -> Promise { Promise { time: number(time), is_raised: false } }

test "percentiles in the tails and at their edges are fitted in one call" {
  report = quantile.fit(observed(set_a), numbers("1/100 99/100 1/20 19/20"))
  expect report.fits.map(line) == [
    "3 + 11/3x, losing 17/100",
    "20/3 + 14/3x, losing 13/50",
    "3 + 11/3x, losing 17/20",
    "20/3 + 14/3x, losing 13/10",
  ]

  expect report.fits.map(fit => fit.support) == [[2, 5], [1, 4], [2, 5], [1, 4]]
  expect report.crossings.is_empty()
}

test "with no intercept and predictors of both signs, the two tails can share a line" {
  report = quantile.fit(observed("-2 -3, -1 -4, 1 1, 2 7, 3 5"), numbers("1/100 99/100"), false)
  expect report.fits.map(line) == ["0 + 5/3x, losing 301/100", "0 + 5/3x, losing 399/100"]
  expect report.fits.map(fit => fit.support) == [[4], [4]]
  expect report.crossings.is_empty()
}

test "each copy of a percentile has its own crossings" {
  funnel = observed("0 0, 0 6, 0 0, 0 6, 1 1, 1 5, 1 1, 1 5, 2 2, 2 4, 2 2, 2 4, 3 3, 4 3")
  report = quantile.fit(funnel, numbers("3/4 1/4 3/4"))
  expect report.fits.map(line)
    == ["6 + -1x, losing 27/4", "0 + 1x, losing 27/4", "6 + -1x, losing 27/4"]
  expect report.crossings
    == [Crossing { row: 13, lower: 1, higher: 0 }, Crossing { row: 13, lower: 1, higher: 2 }]
}

test "predictors that differ only in the hundredth place are fitted" {
  fit = quantile.fit(observed("1 1 0, 2 2 0, 3 3.{"0".repeat(99)}1 1"), numbers("1/2")).fits[0]
  inverse = "1{"0".repeat(100)}"
  expect fit.intercept == number("0") and fit.slopes == numbers("-{inverse} {inverse}")
  expect fit.support == [0, 1, 2] and fit.loss == number("0")
}

test "a quoter with no predictors sets a margin, rounds and scores" {
  fitted = Quoter(observed("7, 3, 10, 1"), numbers("1/2"))
  expect fitted.report().fits[0].intercept == number("3")

  adjusted = fitted.with_margins(observed("4, 9, 6"))
  expect adjusted.margins == [Margin { amount: number("3"), trip: 2 }]
  expect adjusted.quote([]).promises == [unraised("6")]

  quoter = adjusted.with_steps([number("5")])
  expect quoter.quote([]).promises == [unraised("10")]
  expect quoter.score(observed("10, 12, 2")) == [Score { on_time: 2, late: [1], loss: number("5") }]
}

test "a trip between the fitted ones is quoted with margins, and then in steps" {
  recent = observed("1 10, 2 13, 3 20, 4 19, 5 24, 6 25, 2 18, 4 27, 1 11")
  quoter = Quoter(observed(set_a), numbers("1/2 9/10")).with_margins(recent)
  expect quoter.quote(numbers("5/2"))
    == Quote { promises: [unraised("79/5"), unraised("61/3")], out_of_range: [] }
  expect quoter.with_steps([number("1"), number("5")]).quote(numbers("5/2"))
    == Quote { promises: [unraised("16"), unraised("25")], out_of_range: [] }
}
