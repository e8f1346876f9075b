// The checks that each fit has to pass before it's returned. They don't rely on how it was found.
import big { Integer }
import ./dataset { Dataset, Row }
import ./fraction { Fraction }
import ./plane { Plane, Rates }
import ./whole

part proofs/duality

// Checks a plane against a solution of the dual linear program. Think of each row as pulling on the
// plane. If no row pulls harder than its rates allow and the pulls cancel out, then they give a
// floor under every plane's loss, and a plane whose loss is that floor can't be beaten.
pub fn is_certified(
  plane: Plane,
  pulls: [Integer],
  dataset: Dataset,
  percentile: Fraction,
) -> Bool {
  require plane.numerators.size == dataset.width, pulls.size == dataset.rows.size

  claim if result { has_least_loss(plane, dataset, percentile) }

  rates = Rates(percentile)
  for at, row in dataset.rows {
    invariant every i in 0..at {
      is_allowed(pulls[i].value(), dataset.rows[i], plane, percentile)
    }

    unit = row.weight.mul(plane.denominator)
    if pulls[at].compare(unit.mul(rates.below)) < 0 { return false }
    if pulls[at].compare(unit.mul(rates.above)) > 0 { return false }
  }

  for column in 0..dataset.width {
    invariant every done in 0..column { net_pull(pulls, dataset.rows, done) == 0 }

    terms = dataset.rows.map(row => row.terms[column])
    prove every at in range_list(0, pulls.size) {
      whole.value_at(terms, at) == term_at(dataset.rows, at, column)
    }

    prove whole.dot_value(pulls, terms) == net_pull(pulls, dataset.rows, column)
    if not whole.dot(pulls, terms).is_zero() { return false }
  }

  floor = whole.dot(pulls, dataset.rows.map(row => row.outcome))
  if plane.loss(dataset, percentile).compare(floor) != 0 { return false }

  prove floor.value() == loss_floor(pulls, dataset.rows)
  prove every rival: Plane {
    if rival.numerators.size == dataset.width {
      floor.value() * rival.denominator.value()
        <= rival.exact_loss(dataset.rows, percentile) * plane.denominator.value()
    }
  } by {
    no_loss_is_below_the_floor(rival, plane, pulls, dataset.rows, percentile)
  }

  true
}

pub spec fn has_least_loss(plane: Plane, dataset: Dataset, percentile: Fraction) -> Bool {
  every rival: Plane {
    if rival.numerators.size == dataset.width {
      plane.exact_loss(dataset.rows, percentile) * rival.denominator.value()
        <= rival.exact_loss(dataset.rows, percentile) * plane.denominator.value()
    }
  }
}
