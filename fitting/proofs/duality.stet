// Why pulls that cancel out put a floor under every plane's loss, which is known as weak duality.
part of certificate

spec fn pull_at(pulls: [Pull], dataset: Dataset, at: Int) -> Int {
  if not (0 <= at < pulls.size) { return 0 }
  match pulls[at] {
    :times_weight(n) => dataset.weights.exact(at) * n.value()
    :outright(n) => n.value()
  }
}

spec fn is_allowed(
  pulls: [Pull],
  dataset: Dataset,
  at: Int,
  plane: Plane,
  percentile: Fraction,
) -> Bool {
  unit = dataset.weights.exact(at) * plane.denominator.value()
  share = percentile.numerator.value()
  unit * (share - percentile.denominator.value()) <= pull_at(pulls, dataset, at) <= unit * share
}

// The pulls can be added up in two parts, which are those that need a weight and those that don't.
proof fn pulls_add_up(
  pulls: [Pull],
  values: [Integer],
  weighted: [Integer],
  outright: [Integer],
  dataset: Dataset,
  count: Int,
) {
  require 0 <= count <= pulls.size
  require values.size == pulls.size, weighted.size == pulls.size, outright.size == pulls.size
  require every at, pull in pulls {
    match pull {
      :times_weight(n) =>
        weighted[at].value() == n.value() * values[at].value() and outright[at].value() == 0
      :outright(n) => weighted[at].value() == 0 and outright[at].value() == n.value()
    }
  }

  decreases count

  claim range_list(0, count).sum(at => pull_at(pulls, dataset, at) * whole.value_at(values, at))
    == range_list(0, count).sum(at => dataset.weights.exact(at) * whole.value_at(weighted, at))
      + range_list(0, count).sum(at => whole.value_at(outright, at) * whole.value_at(values, at))

  if count > 0 {
    last = count - 1
    pulls_add_up(pulls, values, weighted, outright, dataset, last)
    prove pull_at(pulls, dataset, last) * values[last].value()
      == dataset.weights.exact(last) * weighted[last].value()
        + outright[last].value() * values[last].value()
  }
}

spec fn term_at(rows: [Row], at: Int, column: Int) -> Int {
  if 0 <= at < rows.size { whole.value_at(rows[at].terms, column) } else { 0 }
}

spec fn outcome_at(rows: [Row], at: Int) -> Int {
  if 0 <= at < rows.size { rows[at].outcome.value() } else { 0 }
}

spec fn prediction_at(rows: [Row], at: Int, plane: Plane) -> Int {
  range_list(0, plane.numerators.size)
    .sum(column => term_at(rows, at, column) * whole.value_at(plane.numerators, column))
}

spec fn net_pull(pulls: [Pull], dataset: Dataset, column: Int) -> Int {
  range_list(0, dataset.rows.size)
    .sum(at => pull_at(pulls, dataset, at) * term_at(dataset.rows, at, column))
}

spec fn loss_floor(pulls: [Pull], dataset: Dataset) -> Int {
  range_list(0, dataset.rows.size)
    .sum(at => pull_at(pulls, dataset, at) * outcome_at(dataset.rows, at))
}

proof fn floor_is_pulled_total(pulls: [Pull], outcomes: [Integer], dataset: Dataset) {
  require outcomes.size == dataset.rows.size,
    every at, row in dataset.rows { outcomes[at] == row.outcome }

  claim loss_floor(pulls, dataset) == range_list(0, outcomes.size)
    .sum(at => pull_at(pulls, dataset, at) * whole.value_at(outcomes, at))

  sum_same(
    range_list(0, outcomes.size),
    at => pull_at(pulls, dataset, at) * outcome_at(dataset.rows, at),
    at => pull_at(pulls, dataset, at) * whole.value_at(outcomes, at),
  )
}

// One row's term in one column, times the row's pull and the column's coefficient.
spec fn cell(rival: Plane, pulls: [Pull], dataset: Dataset, at: Int, column: Int) -> Int {
  pull_at(pulls, dataset, at) * term_at(dataset.rows, at, column)
    * whole.value_at(rival.numerators, column)
}

spec fn pulled_prediction(rival: Plane, pulls: [Pull], dataset: Dataset, at: Int) -> Int {
  pull_at(pulls, dataset, at) * prediction_at(dataset.rows, at, rival)
}

proof fn row_total(rival: Plane, pulls: [Pull], dataset: Dataset, at: Int) {
  claim pulled_prediction(rival, pulls, dataset, at)
    == range_list(0, rival.numerators.size).sum(column => cell(rival, pulls, dataset, at, column))

  sum_scaled(
    range_list(0, rival.numerators.size),
    pull_at(pulls, dataset, at),
    column => term_at(dataset.rows, at, column) * whole.value_at(rival.numerators, column),
    column => cell(rival, pulls, dataset, at, column),
  )
}

proof fn column_total(rival: Plane, pulls: [Pull], dataset: Dataset, column: Int) {
  require net_pull(pulls, dataset, column) == 0

  claim range_list(0, dataset.rows.size).sum(at => cell(rival, pulls, dataset, at, column)) == 0

  sum_scaled(
    range_list(0, dataset.rows.size),
    whole.value_at(rival.numerators, column),
    at => pull_at(pulls, dataset, at) * term_at(dataset.rows, at, column),
    at => cell(rival, pulls, dataset, at, column),
  )
}

// Pulls that cancel out in each column also cancel out over any plane's predictions.
proof fn predictions_cancel(rival: Plane, pulls: [Pull], dataset: Dataset) {
  require every column in 0..rival.numerators.size { net_pull(pulls, dataset, column) == 0 }

  claim range_list(0, dataset.rows.size).sum(at => pulled_prediction(rival, pulls, dataset, at))
    == 0

  prove every at in range_list(0, dataset.rows.size) {
    pulled_prediction(rival, pulls, dataset, at)
      == range_list(0, rival.numerators.size).sum(column => cell(rival, pulls, dataset, at, column))
  } by {
    row_total(rival, pulls, dataset, at)
  }

  prove every column in range_list(0, rival.numerators.size) {
    range_list(0, dataset.rows.size).sum(at => cell(rival, pulls, dataset, at, column)) == 0
  } by {
    column_total(rival, pulls, dataset, column)
  }

  sum_by_rows_or_columns(
    range_list(0, dataset.rows.size),
    range_list(0, rival.numerators.size),
    (at, column) => cell(rival, pulls, dataset, at, column),
    at => pulled_prediction(rival, pulls, dataset, at),
    _ => 0,
  )
}

// On either side of the rival, a row's loss is at least its pull times its residual.
proof fn pull_is_at_most_loss(
  rival: Plane,
  plane: Plane,
  pulls: [Pull],
  dataset: Dataset,
  percentile: Fraction,
  at: Int,
) {
  require 0 <= at < dataset.rows.size, is_allowed(pulls, dataset, at, plane, percentile)

  claim pull_at(pulls, dataset, at) * rival.exact_residual(dataset.rows[at])
    <= rival.exact_row_loss(dataset, at, percentile) * plane.denominator.value()
}

proof fn no_loss_is_below_the_floor(
  rival: Plane,
  plane: Plane,
  pulls: [Pull],
  dataset: Dataset,
  percentile: Fraction,
) {
  require pulls.size == dataset.rows.size
  require rival.numerators.size == dataset.width
  require every at in 0..dataset.rows.size { is_allowed(pulls, dataset, at, plane, percentile) }
  require every column in 0..rival.numerators.size { net_pull(pulls, dataset, column) == 0 }

  claim loss_floor(pulls, dataset) * rival.denominator.value()
    <= rival.exact_loss(dataset, dataset.rows.size, percentile) * plane.denominator.value()

  predictions_cancel(rival, pulls, dataset)
  floor_of_first_rows(rival, plane, pulls, dataset, percentile, dataset.rows.size)
}

proof fn floor_of_first_rows(
  rival: Plane,
  plane: Plane,
  pulls: [Pull],
  dataset: Dataset,
  percentile: Fraction,
  count: Int,
) {
  require 0 <= count <= dataset.rows.size, pulls.size == dataset.rows.size
  require rival.numerators.size == dataset.width
  require every at in 0..dataset.rows.size { is_allowed(pulls, dataset, at, plane, percentile) }
  decreases count

  claim range_list(0, count).sum(at => pull_at(pulls, dataset, at) * outcome_at(dataset.rows, at))
        * rival.denominator.value()
      - range_list(0, count).sum(at => pulled_prediction(rival, pulls, dataset, at))
    <= rival.exact_loss(dataset, count, percentile) * plane.denominator.value()

  if count > 0 {
    last = count - 1
    floor_of_first_rows(rival, plane, pulls, dataset, percentile, last)
    pull_is_at_most_loss(rival, plane, pulls, dataset, percentile, last)
    prove prediction_at(dataset.rows, last, rival)
      == whole.dot_value(dataset.rows[last].terms, rival.numerators)
    prove rival.exact_loss(dataset, count, percentile)
      == rival.exact_loss(dataset, last, percentile)
        + rival.exact_row_loss(dataset, last, percentile)

    // Without these, the search only just finds how each sum grows by the last row.
    pulled_outcome = pull_at(pulls, dataset, last) * dataset.rows[last].outcome.value()
    prove range_list(0, count).sum(at => pull_at(pulls, dataset, at) * outcome_at(dataset.rows, at))
      == range_list(0, last).sum(at => pull_at(pulls, dataset, at) * outcome_at(dataset.rows, at))
        + pulled_outcome
    prove range_list(0, count).sum(at => pulled_prediction(rival, pulls, dataset, at))
      == range_list(0, last).sum(at => pulled_prediction(rival, pulls, dataset, at))
        + pulled_prediction(rival, pulls, dataset, last)
    prove pull_at(pulls, dataset, last) * rival.exact_residual(dataset.rows[last])
      == pulled_outcome * rival.denominator.value() - pulled_prediction(rival, pulls, dataset, last)
  }
}
