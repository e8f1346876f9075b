// A quoter as its user sees it, on examples that were worked by hand.
import quantile { Quote, Quoter }
import ../helpers { numbers, observed }

const set_a = "1 9, 2 16, 3 14, 4 18, 5 30, 6 25"
const set_b = "1 10, 1 14, 1 22, 3 20, 3 22, 3 24"

fn quoter_a() -> Quoter { Quoter(observed(set_a), numbers("0.5 0.9")) }
fn quoter_b() -> Quoter { Quoter(observed(set_b), numbers("0.9 0.1 0.5 0.9")) }

fn quoter_c() -> Quoter {
  Quoter(observed("1 0 3, 0 1 5, 2 2 16"), numbers("0.5"), false)
}

fn out_of_range(quoter: Quoter, predictors: Str) -> List<Size> {
  quoter.quote(numbers(predictors)).out_of_range
}

fn promised(quoter: Quoter, predictors: Str) -> List<Text> {
  quoter.quote(numbers(predictors)).promises
    .map(promise => if promise.is_raised { "{promise.time} raised" } else { "{promise.time}" })
}

test "a quoter's report is what fitting gives" {
  (rows, has_intercept) = (observed(each(set_a, set_b)), each(true, false))
  percentiles = numbers(each("0.5 0.9", "0.9 0.1 0.5 0.9", ""))
  expect Quoter(rows, percentiles, has_intercept).report()
    == quantile.fit(rows, percentiles, has_intercept)
}

test "a quoter refuses what fitting refuses" {
  median = numbers("0.5")
  expect Quoter(observed(set_a), numbers("90")) fails :percentile_out_of_range(_)
  expect Quoter([], median) fails :no_observations
  expect Quoter(observed("1 2, 2 3, 4"), median) fails :uneven_row(2)
  expect Quoter(observed("1 2 3, 2 5 4"), median) fails :too_few_observations(3)
  expect Quoter(observed("5 1, 5 2"), []) fails :dependent_predictor(0)
}

test "predictions that are in order are promised as they are" {
  expect promised(quoter_a(), "6") == ["25", "104/3"]
  expect promised(quoter_a(), "7") == ["141/5", "118/3"]
  expect promised(quoter_b(), "2") == ["23", "15", "18", "23"]
}

test "where fits cross beyond the observations, the higher percentiles are raised" {
  quoter = quoter_b()
  expect quoter.report().crossings.is_empty()
  expect promised(quoter, "5") == ["30 raised", "30", "30", "30 raised"]
  expect promised(quoter, "7") == ["40 raised", "40", "40 raised", "40 raised"]
}

test "a trip with the wrong number of predictors isn't quoted" {
  quoter = Quoter(observed(set_a), numbers(each("0.5 0.9", "")))
  expect quoter.quote(numbers(each("", "2 0"))) fails :wrong_predictor_count(1)
}

test "a predictor is out of range only strictly beyond the fitted ones" {
  expect out_of_range(quoter_a(), each("1", "3.5", "6")) == []
  expect out_of_range(quoter_a(), each("0.999", "6.001", "7")) == [0]
  expect out_of_range(quoter_c(), "0 0") == []
  expect out_of_range(quoter_c(), "2 3") == [1]
  expect out_of_range(quoter_c(), "-1 3") == [0, 1]
}

test "with no percentiles, ranges are still reported" {
  expect Quoter(observed(set_a), []).quote(numbers("7"))
    == Quote { promises: [], out_of_range: [0] }
}
