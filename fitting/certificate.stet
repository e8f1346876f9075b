// The checks that each fit has to pass before it's returned. They don't rely on how it was found.
import big { Integer }
import ../numbers/fraction { Fraction }
import ../numbers/whole
import ./dataset { Dataset, Row }
import ./plane { Plane, Rates }
import ./shift { Shift }

part proofs/duality

// How hard a row pulls on a plane. A weight may be very long, so most pulls leave it out.
pub type Pull = times_weight(Integer) | outright(Integer)

// Checks a plane against a solution of the dual linear program. Think of each row as pulling on the
// plane. If no row pulls harder than its rates allow and the pulls cancel out, then they give a
// floor under every plane's loss, and a plane whose loss is that floor can't be beaten.
pub fn is_certified(plane: Plane, pulls: [Pull], dataset: Dataset, percentile: Fraction) -> Bool {
  require plane.numerators.size == dataset.width, pulls.size == dataset.rows.size

  claim if result { has_least_loss(plane, dataset, percentile) }

  rates = Rates(percentile)
  for at, pull in pulls {
    invariant every i in 0..at { is_allowed(pulls, dataset, i, plane, percentile) }

    is_within = match pull {
      :times_weight(n) => is_within_rates(n, plane.denominator, rates)
      :outright(n) => is_within_rates(n, dataset.weights.get(at).mul(plane.denominator), rates)
    }

    if not is_within { return false }
  }

  for column in 0..dataset.width {
    invariant every done in 0..column { net_pull(pulls, dataset, done) == 0 }

    terms = dataset.rows.map(row => row.terms[column])
    prove every at in range_list(0, pulls.size) {
      whole.value_at(terms, at) == term_at(dataset.rows, at, column)
    }

    if not pulled_total(pulls, terms, dataset).is_zero() { return false }
  }

  outcomes = dataset.rows.map(row => row.outcome)
  floor = pulled_total(pulls, outcomes, dataset)
  if plane.loss(dataset, percentile).compare(floor) != 0 { return false }

  // Without the lemma, only the longer search finds this.
  prove floor.value() == loss_floor(pulls, dataset) by {
    floor_is_pulled_total(pulls, outcomes, dataset)
  }

  prove every rival: Plane {
    if rival.numerators.size == dataset.width {
      floor.value() * rival.denominator.value()
        <= rival.exact_loss(dataset, dataset.rows.size, percentile) * plane.denominator.value()
    }
  } by {
    no_loss_is_below_the_floor(rival, plane, pulls, dataset, percentile)
  }

  true
}

fn is_within_rates(pull: Integer, unit: Integer, rates: Rates) -> Bool {
  pull.compare(unit.mul(rates.below)) >= 0 and pull.compare(unit.mul(rates.above)) <= 0
}

// Adds up each row's value times its pull.
fn pulled_total(pulls: [Pull], values: [Integer], dataset: Dataset) -> Integer {
  require pulls.size == values.size

  claim result.value() == range_list(0, values.size)
    .sum(at => pull_at(pulls, dataset, at) * whole.value_at(values, at))

  weighted = List.filled_by(values.size, at => {
    if pulls[at] is :times_weight(n) { n.mul(values[at]) } else { whole.zero() }
  })

  outright = pulls.map(pull => if pull is :outright(n) { n } else { whole.zero() })
  proof pulls_add_up(pulls, values, weighted, outright, dataset, values.size)
  dataset.weights.total(weighted).add(whole.dot(outright, values))
}

pub spec fn has_least_loss(plane: Plane, dataset: Dataset, percentile: Fraction) -> Bool {
  every rival: Plane {
    if rival.numerators.size == dataset.width {
      plane.exact_loss(dataset, dataset.rows.size, percentile) * rival.denominator.value()
        <= rival.exact_loss(dataset, dataset.rows.size, percentile) * plane.denominator.value()
    }
  }
}

// Checks that there's a different row for each coefficient, and that the plane passes through them.
pub fn is_supported(plane: Plane, support: [Size], dataset: Dataset) -> Bool {
  require plane.numerators.size == dataset.width

  claim result == rests_on(plane, support, dataset)

  if support.size != dataset.width { return false }
  for at, row in support {
    if row >= dataset.rows.size or (at > 0 and support[at - 1] >= row) { return false }
    if not plane.residual(dataset.rows[row]).is_zero() { return false }
  }

  true
}

pub spec fn rests_on(plane: Plane, support: [Size], dataset: Dataset) -> Bool {
  support.size == dataset.width
    and (every at in 1..support.size { support[at - 1] < support[at] })
    and every row in support {
      row < dataset.rows.size and plane.exact_residual(dataset.rows[row]) == 0
    }
}

// No plane with other coefficients passes through these rows.
pub spec fn is_only_plane_on(plane: Plane, support: [Size], dataset: Dataset) -> Bool {
  every rival: Plane {
    if rival.numerators.size == dataset.width and rests_on(rival, support, dataset) {
      plane.has_coefficients_of(rival)
    }
  }
}

// The difference between two planes on the same rows is a shift that moves none of those rows.
pub proof fn support_leaves_one_plane(plane: Plane, support: [Size], dataset: Dataset) {
  require plane.numerators.size == dataset.width
  require rests_on(plane, support, dataset), shift.fixes_a_plane(support, dataset)

  claim is_only_plane_on(plane, support, dataset)

  prove every rival: Plane {
    if rival.numerators.size == dataset.width and rests_on(rival, support, dataset) {
      plane.has_coefficients_of(rival)
    }
  } by {
    (ours, theirs) = (Shift.of(plane.numerators), Shift.of(rival.numerators))
    (a, b) = (rival.denominator.value(), -plane.denominator.value())
    difference = Shift.mix(a, ours, b, theirs, dataset.width)
    prove every row in support { difference.lift(dataset.rows[row]) == 0 } by {
      shift.lift_is_dot(plane.numerators, dataset.rows[row])
      shift.lift_is_linear(dataset.rows[row], a, ours, b, theirs, 1, difference)
    }
  }
}

// Checks that neither side of the plane has more than its share of the rows.
pub fn is_within_shares(plane: Plane, dataset: Dataset, percentile: Fraction) -> Bool {
  require plane.numerators.size == dataset.width

  claim result == keeps_shares(plane, dataset.rows, percentile)

  var below = 0, above = 0
  for at, row in dataset.rows {
    invariant below == dataset.rows[..at].count(each => plane.exact_residual(each) < 0)
    invariant above == dataset.rows[..at].count(each => plane.exact_residual(each) > 0)

    side = plane.residual(row).sign()
    if side < 0 { below += 1 }
    if side > 0 { above += 1 }
  }

  rest = percentile.denominator.sub(percentile.numerator)
  total = dataset.rows.size
  percentile.denominator.mul_int(below).compare(percentile.numerator.mul_int(total)) <= 0
    and percentile.denominator.mul_int(above).compare(rest.mul_int(total)) <= 0
}

pub spec fn keeps_shares(plane: Plane, rows: [Row], percentile: Fraction) -> Bool {
  share = percentile.numerator.value()
  all = percentile.denominator.value()
  rows.count(row => plane.exact_residual(row) < 0) * all <= share * rows.size
    and rows.count(row => plane.exact_residual(row) > 0) * all <= (all - share) * rows.size
}
