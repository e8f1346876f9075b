// A *sketch* is a copy of the data in short whole numbers, on which most of the pivoting is done.
//
// A pivot's numbers are as long as all of its pinned rows together, so a few long rows would slow
// every pivot on the exact data. A sketch only proposes rows, which fitter.stet then confirms.
import ../numbers/fraction { Fraction }
import ../numbers/unreduced { UnreducedView }
import ../numbers/whole
import ./coarse
import ./dataset { Dataset, Observation, Row }
import ./extremes
import ./simplex { Side, Simplex }

// How to find a sketch's best rows. Sampling suits a plane with nearly every row on the given side.
internal type Method = pivoting | sampling(Side)

internal type Sketch {
  // How many bits a typical predictor keeps.
  pub readonly bits: Size,
  // This is none if rounding has left a predictor dependent on the others.
  rounded: Simplex?,
}
  claim if @rounded is some(search) { search.dataset.is_unscaled() }

// `exact` is the observations' own dataset.
internal fn Sketch.new(observations: [Observation], exact: Dataset, bits: Size) -> Sketch {
  outcomes = observations.map(each => UnreducedView.of(each.outcome))
  dataset = exact.with_rows(rounded_rows(observations, exact.has_intercept, outcomes, bits))
  rounded: Simplex? = Simplex(dataset) catch _ { none }
  Sketch { bits, rounded }
}

// Draws the sketch again, with the residuals from the exact plane so far as its outcomes. That
// leaves the best rows the same, but magnifies what's near the plane and keeps what's on it tied.
internal fn Sketch.redraw(edit self, observations: [Observation], exact: Simplex, bits: Size) {
  plane = exact.basis.plane(exact.dataset)
  residuals = exact.dataset.rows.map(row => plane.residual(row))
  outcomes = List.filled_by(residuals.size, at => {
    UnreducedView { top: residuals[at], bottom: exact.dataset.rows[at].multiplier }
  })

  rows = rounded_rows(observations, exact.dataset.has_intercept, outcomes, bits)
  @bits = bits
  @rounded = Simplex(exact.dataset.with_rows(rows), exact.basis.support()) catch _ { none }
}

// Returns no rows if the sketch is too rough to have any.
internal fn Sketch.best_rows(edit self, percentile: Fraction, method: Method) -> List<Size> {
  edit search = @rounded else return []
  match method {
    :pivoting => search.solve(percentile).support
    :sampling(crowded) => extremes.solve(edit search, percentile, crowded)
  }
}

// Outcomes get twice the bits, since they don't lengthen a basis.
fn rounded_rows(
  observations: [Observation],
  has_intercept: Bool,
  outcomes: [UnreducedView],
  bits: Size,
) -> List<Row> {
  claim every row in result { row.multiplier.value() == 1 }

  var rows = List<Row>()
  for outcome in take coarse.in_whole_units(outcomes, 2 * bits) {
    terms = List.filled(Int(has_intercept), whole.one())
    rows.push(Row { terms, outcome, multiplier: whole.one() })
  }

  for column in 0..observations[0].predictors.size {
    given = observations.map(each => UnreducedView.of(each.predictors[column]))
    for at, term in take coarse.in_whole_units(given, bits) { rows[at].terms.push(term) }
  }

  rows
}
