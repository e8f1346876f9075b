// A linear model, and the lopsided error that a fit minimizes.
import big { Integer }
import ../numbers/fraction { Fraction }
import ../numbers/whole { Positive }
import ./dataset { Dataset, Row }

// Its coefficients are its numerators, each over the one denominator.
pub data Plane { numerators: List<Integer>, denominator: Positive }

pub spec fn Plane.has_coefficients_of(self, other: Plane) -> Bool {
  every at, numerator in @numerators {
    numerator.value() * other.denominator.value()
      == whole.value_at(other.numerators, at) * @denominator.value()
  }
}

// The row's outcome minus its prediction, times the plane's denominator.
pub fn Plane.residual(self, row: Row) -> Integer {
  require row.terms.size == @numerators.size

  claim result.value() == @exact_residual(row)

  row.outcome.mul(@denominator).sub(whole.dot(row.terms, @numerators))
}

pub spec fn Plane.exact_residual(self, row: Row) -> Int {
  row.outcome.value() * @denominator.value() - whole.dot_value(row.terms, @numerators)
}

// What a residual is multiplied by to get its loss, on each side of the plane. For the percentile
// 9/10 that's 9 above, and -1 below, where residuals are negative.
pub data Rates { above: Integer, below: Integer }

pub fn Rates.new(percentile: Fraction) -> Rates {
  Rates { above: percentile.numerator, below: percentile.numerator.sub(percentile.denominator) }
}

// The total loss, times the denominators of the plane, the dataset and the percentile.
pub fn Plane.loss(self, dataset: Dataset, percentile: Fraction) -> Integer {
  require dataset.width == @numerators.size

  claim result.value() == @exact_loss(dataset, dataset.rows.size, percentile)

  rates = Rates(percentile)
  errors = dataset.rows.map(row => {
    residual = @residual(row)
    residual.mul(if residual.negative { rates.below } else { rates.above })
  })

  proof sum_same(
    range_list(0, errors.size),
    at => dataset.weights.exact(at) * whole.value_at(errors, at),
    at => @exact_row_loss(dataset, at, percentile),
  )
  dataset.weights.total(errors)
}

// The loss on the first `count` rows.
pub spec fn Plane.exact_loss(self, dataset: Dataset, count: Int, percentile: Fraction) -> Int {
  range_list(0, count).sum(at => @exact_row_loss(dataset, at, percentile))
}

pub spec fn Plane.exact_row_loss(self, dataset: Dataset, at: Int, percentile: Fraction) -> Int {
  if not (0 <= at < dataset.rows.size) { return 0 }
  dataset.weights.exact(at) * lopsided_error(@exact_residual(dataset.rows[at]), percentile)
}

// A distance above the plane counts by the percentile, and a distance below it by the rest.
pub spec fn lopsided_error(residual: Int, percentile: Fraction) -> Int {
  share = percentile.numerator.value()
  rest = percentile.denominator.value() - share
  if residual >= 0 { share * residual } else { rest * -residual }
}
