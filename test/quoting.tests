// A quoter as its user sees it, on examples that were worked by hand.
import big { Integer }
import quantile { Fraction, Margin, Observation, Quote, Quoter, Score, StepProblem, TripProblem }
import ./helpers { number, numbers, observed }

const set_a = "1 9, 2 16, 3 14, 4 18, 5 30, 6 25"
const set_b = "1 10, 1 14, 1 22, 3 20, 3 22, 3 24"
const recent = "1 10, 2 13, 3 20, 4 19, 5 24, 6 25, 2 18, 4 27, 1 11"

fn quoter_a() -> Quoter { Quoter(observed(set_a), numbers("0.5 0.9")) }
fn quoter_b() -> Quoter { Quoter(observed(set_b), numbers("0.9 0.1 0.5 0.9")) }

fn quoter_c() -> Quoter {
  Quoter(observed("1 0 3, 0 1 5, 2 2 16"), numbers("0.5"), false)
}

fn out_of_range(quoter: Quoter, predictors: Str) -> List<Size> {
  quoter.quote(numbers(predictors)).out_of_range
}

fn promised(quoter: Quoter, predictors: Str) -> List<Text> {
  quoter.quote(numbers(predictors)).promises
    .map(promise => if promise.is_raised { "{promise.time} raised" } else { "{promise.time}" })
}

test "a quoter's report is what fitting gives" {
  (rows, has_intercept) = (observed(each(set_a, set_b)), each(true, false))
  percentiles = numbers(each("0.5 0.9", "0.9 0.1 0.5 0.9", ""))
  expect Quoter(rows, percentiles, has_intercept).report()
    == quantile.fit(rows, percentiles, has_intercept)
}

test "a quoter refuses what fitting refuses" {
  median = numbers("0.5")
  expect Quoter(observed(set_a), numbers("90")) fails :percentile_out_of_range(_)
  expect Quoter([], median) fails :no_observations
  expect Quoter(observed("1 2, 2 3, 4"), median) fails :uneven_row(2)
  expect Quoter(observed("1 2 3, 2 5 4"), median) fails :too_few_observations(3)
  expect Quoter(observed("5 1, 5 2"), []) fails :dependent_predictor(0)
}

test "predictions that are in order are promised as they are" {
  expect promised(quoter_a(), "6") == ["25", "104/3"]
  expect promised(quoter_a(), "7") == ["141/5", "118/3"]
  expect promised(quoter_b(), "2") == ["23", "15", "18", "23"]
}

test "where fits cross beyond the observations, the higher percentiles are raised" {
  quoter = quoter_b()
  expect quoter.report().crossings.is_empty()
  expect promised(quoter, "5") == ["30 raised", "30", "30", "30 raised"]
  expect promised(quoter, "7") == ["40 raised", "40", "40 raised", "40 raised"]
}

test "a trip with the wrong number of predictors isn't quoted" {
  quoter = Quoter(observed(set_a), numbers(each("0.5 0.9", "")))
  expect quoter.quote(numbers(each("", "2 0"))) fails :wrong_predictor_count(1)
}

test "a predictor is out of range only strictly beyond the fitted ones" {
  set_time_limit(120s)
  expect out_of_range(quoter_a(), each("1", "3.5", "6")) == []
  expect out_of_range(quoter_a(), each("0.999", "6.001", "7")) == [0]
  expect out_of_range(quoter_c(), "0 0") == []
  expect out_of_range(quoter_c(), "2 3") == [1]
  expect out_of_range(quoter_c(), "-1 3") == [0, 1]
}

test "with no percentiles, ranges are still reported" {
  expect Quoter(observed(set_a), []).quote(numbers("7"))
    == Quote { promises: [], out_of_range: [0] }
}

fn margin(amount: Str, trip: Size?) -> Margin { Margin { amount: number(amount), trip } }

test "recent trips set the margins of a new quoter, and the old one is unchanged" {
  before = quoter_a()
  after = before.with_margins(observed(recent))
  expect after.margins == [margin("2", 8), margin("2", 6)]
  expect promised(after, "4") == ["103/5", "82/3"]
  expect after.report() == before.report()
  expect before.margins == [margin("0", none), margin("0", none)]
  expect promised(before, "6") == ["25", "104/3"]
}

test "setting margins again replaces them, and the earliest of tied trips sets each" {
  quoter =
    quoter_a().with_margins(observed(recent)).with_margins(List.filled(9, observed("4 17")[0]))
  expect quoter.margins == [margin("-8/5", 0), margin("-25/3", 0)]
  expect promised(quoter, "4") == ["17", "17"]
  expect promised(quoter, "1") == ["37/5", "37/5 raised"]
}

test "a margin applies without an intercept" {
  quoter = quoter_c().with_margins(observed("1 1 25/3"))
  expect quoter.report().fits[0].slopes == numbers("3 5")
  expect quoter.margins == [margin("1/3", 0)]
  expect promised(quoter, "0 0") == ["1/3"]
  expect promised(quoter, "2 3") == ["64/3"]
  expect promised(quoter, "-1 3") == ["37/3"]
}

test "recent trips don't widen the ranges" {
  quoter = quoter_c().with_margins(observed("-5 -5 0, 9 9 70"))
  expect out_of_range(quoter, "-1 3") == [0, 1]
}

fn refusal(quoter: Quoter, trips: [Observation]) -> TripProblem? {
  _ = quoter.with_margins(trips) catch problem { return problem }
  none
}

test "too few trips are refused for the highest percentile" {
  trips = observed(recent)[..each(0..=8)]
  expect refusal(each(quoter_a(), quoter_b()), trips)
    == :too_few_trips(number("0.9"), Integer.from_int(9))
}

test "the number of trips that's asked for is the least that will do" {
  set_time_limit(120s)
  percent = each(1..=99)
  quoter = Quoter(observed("1"), numbers("{percent}/100"))
  var least = 0
  while (percent * (least + 1)).ceil_div(100) > least { least += 1 }
  trips = List.filled(least, observed("5")[0])
  expect refusal(quoter, trips) is none
  expect refusal(quoter, trips[1..])
    == :too_few_trips(number("{percent}/100"), Integer.from_int(least))
}

test "a percentile can need more trips than an Int could count" {
  nines = "9".repeat(40)
  percentile = number("0.{nines}")
  expect refusal(Quoter(observed(set_a), [percentile]), observed(recent))
    == :too_few_trips(percentile, number(nines).numerator)
}

test "the first uneven trip is refused, even if there are too few" {
  quoter = Quoter(observed(set_a), numbers(each("0.5 0.9", "")))
  expect quoter.with_margins(observed("1 10, 2 0 13")) fails :uneven_trip(1, 1)
  expect quoter.with_margins(observed("10, 2 0 13, 1 10")) fails :uneven_trip(0, 1)
}

test "with no percentiles, any number of trips will do" {
  expect Quoter(observed(set_a), []).with_margins(observed(recent)[..each(0, 1)]).margins == []
}

test "a refusal says what's needed" {
  expect "{TripProblem.wrong_predictor_count(2)}" == "a trip needs 2 predictors"
  expect "{TripProblem.uneven_trip(3, 1)}" == "trip 3 should have 1 predictor"
  expect "{TripProblem.too_few_trips(number("0.9"), Integer.from_int(9))}"
    == "there are too few trips to set margins: the percentile 9/10 needs 9"
}

fn score(on_time: Size, late: [Size], loss: Str) -> Score {
  Score { on_time, late, loss: number(loss) }
}

test "a score is of the raised promises, and meeting one exactly is on time" {
  expect quoter_b().score(observed("5 30, 5 31, 2 19")) == [
    score(2, [1], "13/10"),
    score(1, [1, 2], "1/2"),
    score(1, [1, 2], "1"),
    score(2, [1], "13/10"),
  ]
}

test "a score counts the margins" {
  trips = observed(recent)
  expect quoter_a().with_margins(trips).score(trips)
    == [score(5, [2, 4, 6, 7], "47/5"), score(9, [], "25/6")]
}

test "with no trips, none is on time or late" {
  expect quoter_a().score([]) == [score(0, [], "0"), score(0, [], "0")]
}

test "uneven trips aren't scored, even with no percentiles" {
  expect quoter_a().score(observed("1 10, 2 0 13")) fails :uneven_trip(1, 1)
  quoter = Quoter(observed(set_a), [])
  expect quoter.score(observed("2 0 13")) fails :uneven_trip(0, 1)
  expect quoter.score(observed(recent)) == []
}

// Reads steps such as "1 none 1/2".
fn steps(text: Str) -> List<Fraction?> {
  text.words().map(word => if word == "none" { none } else { some(number(word)) })
}

test "steps start as none, and setting them makes a new quoter with only those" {
  before = quoter_a()
  after = before.with_steps(steps("1 5"))
  expect after.steps == steps("1 5")
  expect after.with_steps(steps("none 1/2")).steps == steps("none 1/2")
  expect after.report() == before.report()
  expect before.steps == steps("none none")
}

test "a list of steps of the wrong length is refused, whatever is in it" {
  expect quoter_a().with_steps(steps(each("", "5", "0 5 5"))) fails :wrong_step_count(2)
}

test "the first step that isn't above 0 is refused" {
  expect quoter_a().with_steps(steps(each("5 0", "none -1/2"))) fails :step_not_positive(1)
  expect quoter_a().with_steps(steps("-1 0")) fails :step_not_positive(0)
}

test "with no percentiles, the list of steps has to be empty" {
  quoter = Quoter(observed(set_a), [])
  expect quoter.with_steps([]).steps == []
  expect quoter.with_steps(steps("5")) fails :wrong_step_count(0)
}

test "a refusal of steps says what's wrong" {
  expect "{StepProblem.wrong_step_count(2)}"
    == "the list of steps needs 2 entries, one for each percentile"
  expect "{StepProblem.step_not_positive(1)}" == "step 1 has to be above 0"
}

fn stepped_a() -> Quoter { quoter_a().with_steps(steps("1 5")) }

test "promises are rounded up to their steps, and the old quoter's aren't" {
  before = quoter_a()
  after = before.with_steps(steps("1 5"))
  expect promised(after, "6") == ["25", "35"]
  expect promised(after, "7") == ["29", "40"]
  expect out_of_range(after, "7") == [0]
  expect promised(before, "6") == ["25", "104/3"]
}

test "only the latest steps round a promise" {
  expect promised(stepped_a().with_steps(steps("10 15")), "6") == ["30", "45"]
  expect promised(stepped_a().with_steps(steps("none 1/2")), "7") == ["141/5", "79/2"]
  expect promised(stepped_a().with_steps(steps("none none")), "7") == ["141/5", "118/3"]
}

test "a negative promise is rounded toward greater numbers" {
  expect promised(quoter_a().with_steps(steps("5 5")), "-4") == ["-5", "-5 raised"]
}

test "a promise is raised before it's rounded, and rounding isn't raising" {
  quoter = quoter_b().with_steps(steps("5 1 5 5"))
  expect promised(quoter, "2") == ["25", "15", "20", "25"]
  expect promised(quoter, "5") == ["30 raised", "30", "30", "30 raised"]
}

test "a score is of the rounded promises" {
  expect stepped_a().score(observed("6 35, 6 36, 7 29"))
    == [score(1, [0, 1], "21/2"), score(2, [1], "2")]
}

test "margins stay exact, whether they're set before or after the steps" {
  trips = observed(recent)
  quoter =
    each(stepped_a().with_margins(trips), quoter_a().with_margins(trips).with_steps(steps("1 5")))
  expect quoter.margins == [margin("2", 8), margin("2", 6)]
  expect quoter.steps == steps("1 5")
  expect promised(quoter, "4") == ["21", "30"]
}

// Without steps, A promises 61/5 and 16 at 2.
test "a promise that a lower one is rounded past is raised to its next multiple" {
  expect promised(quoter_a().with_steps(steps("10 1")), "2") == ["20", "20 raised"]
  expect promised(quoter_a().with_steps(steps("10 3")), "2") == ["20", "21 raised"]
  expect promised(quoter_a().with_steps(steps("10 none")), "2") == ["20", "20 raised"]
  expect quoter_a().with_steps(steps("10 3")).score(observed("2 21, 2 22"))[1]
    == score(1, [1], "9/10")
}

test "the same steps only round where that keeps the promises in order" {
  expect promised(quoter_a().with_steps(steps("10 1")), "6") == ["30", "35"]
  expect promised(quoter_a().with_steps(steps("10 7")), "2") == ["20", "21"]
}

// Without steps, B promises 23, 15, 18 and 23 at 2.
test "raising one promise can raise the next" {
  expect promised(quoter_b().with_steps(steps("1 20 9 1")), "2")
    == ["27 raised", "20", "27 raised", "27 raised"]
}

test "a repeated percentile gets one promise, which is a multiple of each of its steps" {
  expect promised(quoter_b().with_steps(steps("4 1 1 6")), "2") == ["24", "15", "18", "24"]
  expect promised(quoter_b().with_steps(steps("4 1 1 5")), "2")
    == ["40 raised", "15", "18", "40 raised"]
  expect promised(quoter_b().with_steps(steps("5 1 1 none")), "2")
    == ["25", "15", "18", "25 raised"]
  expect promised(quoter_b().with_steps(steps("1 1 1 1.01")), "2")
    == ["101 raised", "15", "18", "101 raised"]
}
