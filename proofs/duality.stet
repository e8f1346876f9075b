// Why pulls that cancel out put a floor under every plane's loss, which is known as weak duality.
part of certificate

spec fn is_allowed(pull: Int, row: Row, plane: Plane, percentile: Fraction) -> Bool {
  unit = row.weight.value() * plane.denominator.value()
  share = percentile.numerator.value()
  unit * (share - percentile.denominator.value()) <= pull <= unit * share
}

spec fn term_at(rows: [Row], at: Int, column: Int) -> Int {
  if 0 <= at < rows.size { whole.value_at(rows[at].terms, column) } else { 0 }
}

spec fn outcome_at(rows: [Row], at: Int) -> Int {
  if 0 <= at < rows.size { rows[at].outcome.value() } else { 0 }
}

spec fn prediction_at(rows: [Row], at: Int, plane: Plane) -> Int {
  range_list(0, plane.numerators.size)
    .sum(column => term_at(rows, at, column) * whole.value_at(plane.numerators, column))
}

spec fn net_pull(pulls: [Integer], rows: [Row], column: Int) -> Int {
  range_list(0, rows.size).sum(at => whole.value_at(pulls, at) * term_at(rows, at, column))
}

spec fn loss_floor(pulls: [Integer], rows: [Row]) -> Int {
  range_list(0, rows.size).sum(at => whole.value_at(pulls, at) * outcome_at(rows, at))
}

// One row's term in one column, times the row's pull and the column's coefficient.
spec fn cell(rival: Plane, pulls: [Integer], rows: [Row], at: Int, column: Int) -> Int {
  whole.value_at(pulls, at) * term_at(rows, at, column) * whole.value_at(rival.numerators, column)
}

spec fn pulled_prediction(rival: Plane, pulls: [Integer], rows: [Row], at: Int) -> Int {
  whole.value_at(pulls, at) * prediction_at(rows, at, rival)
}

proof fn row_total(rival: Plane, pulls: [Integer], rows: [Row], at: Int) {
  claim pulled_prediction(rival, pulls, rows, at)
    == range_list(0, rival.numerators.size).sum(column => cell(rival, pulls, rows, at, column))

  sum_scaled(
    range_list(0, rival.numerators.size),
    whole.value_at(pulls, at),
    column => term_at(rows, at, column) * whole.value_at(rival.numerators, column),
    column => cell(rival, pulls, rows, at, column),
  )
}

proof fn column_total(rival: Plane, pulls: [Integer], rows: [Row], column: Int) {
  require net_pull(pulls, rows, column) == 0

  claim range_list(0, rows.size).sum(at => cell(rival, pulls, rows, at, column)) == 0

  sum_scaled(
    range_list(0, rows.size),
    whole.value_at(rival.numerators, column),
    at => whole.value_at(pulls, at) * term_at(rows, at, column),
    at => cell(rival, pulls, rows, at, column),
  )
}

// Pulls that cancel out in each column also cancel out over any plane's predictions.
proof fn predictions_cancel(rival: Plane, pulls: [Integer], rows: [Row]) {
  require every column in 0..rival.numerators.size { net_pull(pulls, rows, column) == 0 }

  claim range_list(0, rows.size).sum(at => pulled_prediction(rival, pulls, rows, at)) == 0

  prove every at in range_list(0, rows.size) {
    pulled_prediction(rival, pulls, rows, at)
      == range_list(0, rival.numerators.size).sum(column => cell(rival, pulls, rows, at, column))
  } by {
    row_total(rival, pulls, rows, at)
  }

  prove every column in range_list(0, rival.numerators.size) {
    range_list(0, rows.size).sum(at => cell(rival, pulls, rows, at, column)) == 0
  } by {
    column_total(rival, pulls, rows, column)
  }

  sum_by_rows_or_columns(
    range_list(0, rows.size),
    range_list(0, rival.numerators.size),
    (at, column) => cell(rival, pulls, rows, at, column),
    at => pulled_prediction(rival, pulls, rows, at),
    _ => 0,
  )
}

// On either side of the rival, a row's loss is at least its pull times its residual.
proof fn pull_is_at_most_loss(
  pull: Int,
  row: Row,
  rival: Plane,
  plane: Plane,
  percentile: Fraction,
) {
  require is_allowed(pull, row, plane, percentile)

  claim pull * rival.exact_residual(row)
    <= rival.exact_row_loss(row, percentile) * plane.denominator.value()
}

proof fn no_loss_is_below_the_floor(
  rival: Plane,
  plane: Plane,
  pulls: [Integer],
  rows: [Row],
  percentile: Fraction,
) {
  require pulls.size == rows.size
  require every row in rows { row.terms.size == rival.numerators.size }
  require every at, row in rows { is_allowed(pulls[at].value(), row, plane, percentile) }
  require every column in 0..rival.numerators.size { net_pull(pulls, rows, column) == 0 }

  claim loss_floor(pulls, rows) * rival.denominator.value()
    <= rival.exact_loss(rows, percentile) * plane.denominator.value()

  predictions_cancel(rival, pulls, rows)
  floor_of_first_rows(rival, plane, pulls, rows, percentile, rows.size)
}

proof fn floor_of_first_rows(
  rival: Plane,
  plane: Plane,
  pulls: [Integer],
  rows: [Row],
  percentile: Fraction,
  count: Int,
) {
  require 0 <= count <= rows.size, pulls.size == rows.size
  require every row in rows { row.terms.size == rival.numerators.size }
  require every at, row in rows { is_allowed(pulls[at].value(), row, plane, percentile) }
  decreases count

  claim range_list(0, count).sum(at => whole.value_at(pulls, at) * outcome_at(rows, at))
        * rival.denominator.value()
      - range_list(0, count).sum(at => pulled_prediction(rival, pulls, rows, at))
    <= rival.exact_loss(rows[..count], percentile) * plane.denominator.value()

  if count > 0 {
    last = count - 1
    floor_of_first_rows(rival, plane, pulls, rows, percentile, last)
    pull_is_at_most_loss(pulls[last].value(), rows[last], rival, plane, percentile)
    prove prediction_at(rows, last, rival) == whole.dot_value(rows[last].terms, rival.numerators)
    prove rival.exact_loss(rows[..count], percentile)
      == rival.exact_loss(rows[..last], percentile) + rival.exact_row_loss(rows[last], percentile)

    // Without these, the search only just finds how each sum grows by the last row.
    pulled_outcome = pulls[last].value() * rows[last].outcome.value()
    prove range_list(0, count).sum(at => whole.value_at(pulls, at) * outcome_at(rows, at))
      == range_list(0, last).sum(at => whole.value_at(pulls, at) * outcome_at(rows, at))
        + pulled_outcome
    prove range_list(0, count).sum(at => pulled_prediction(rival, pulls, rows, at))
      == range_list(0, last).sum(at => pulled_prediction(rival, pulls, rows, at))
        + pulled_prediction(rival, pulls, rows, last)
    prove pulls[last].value() * rival.exact_residual(rows[last])
      == pulled_outcome * rival.denominator.value() - pulled_prediction(rival, pulls, rows, last)
  }
}
