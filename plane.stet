// A linear model, and the lopsided error that a fit minimizes.
import big { Integer }
import ./dataset { Dataset, Row }
import ./fraction { Fraction }
import ./whole { Positive }

// Its coefficients are its numerators, each over the one denominator.
pub data Plane { numerators: List<Integer>, denominator: Positive }

pub spec fn Plane.has_coefficients_of(self, other: Plane) -> Bool {
  every at, numerator in @numerators {
    numerator.value() * other.denominator.value()
      == whole.value_at(other.numerators, at) * @denominator.value()
  }
}

// The row's outcome minus its prediction, times the plane's denominator.
pub fn Plane.residual(self, row: Row) -> Integer {
  require row.terms.size == @numerators.size

  claim result.value() == @exact_residual(row)

  row.outcome.mul(@denominator).sub(whole.dot(row.terms, @numerators))
}

pub spec fn Plane.exact_residual(self, row: Row) -> Int {
  row.outcome.value() * @denominator.value() - whole.dot_value(row.terms, @numerators)
}

// What a residual is multiplied by to get its loss, on each side of the plane. For the percentile
// 9/10 that's 9 above, and -1 below, where residuals are negative.
pub data Rates { above: Integer, below: Integer }

pub fn Rates.new(percentile: Fraction) -> Rates {
  Rates { above: percentile.numerator, below: percentile.numerator.sub(percentile.denominator) }
}

// The total loss, times the denominators of the plane, the dataset and the percentile.
pub fn Plane.loss(self, dataset: Dataset, percentile: Fraction) -> Integer {
  require dataset.width == @numerators.size

  claim result.value() == @exact_loss(dataset.rows, percentile)

  rates = Rates(percentile)
  var total = whole.zero()
  for at, row in dataset.rows {
    invariant total.value() == @exact_loss(dataset.rows[..at], percentile)

    residual = @residual(row)
    rate = if residual.negative { rates.below } else { rates.above }
    total = total.add(row.weight.mul(rate.mul(residual)))
  }

  total
}

pub spec fn Plane.exact_loss(self, rows: [Row], percentile: Fraction) -> Int {
  rows.sum(row => @exact_row_loss(row, percentile))
}

pub spec fn Plane.exact_row_loss(self, row: Row, percentile: Fraction) -> Int {
  row.weight.value() * lopsided_error(@exact_residual(row), percentile)
}

// A distance above the plane counts by the percentile, and a distance below it by the rest.
pub spec fn lopsided_error(residual: Int, percentile: Fraction) -> Int {
  share = percentile.numerator.value()
  rest = percentile.denominator.value() - share
  if residual >= 0 { share * residual } else { rest * -residual }
}
