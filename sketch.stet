// Does most of the pivoting on a *sketch*, which is a copy of the data in short whole numbers.
//
// A pivot's numbers are as long as all of its pinned rows together, so a few long rows would slow
// every pivot. The sketch only proposes which rows to pin. The exact data then confirms them or
// pivots on, and it has just one best basis, so no sketch can change an answer.
import ./coarse { Quotient }
import ./dataset { Dataset, Observation, Row }
import ./extremes
import ./fraction { Fraction }
import ./shift
import ./simplex { Simplex, Solution }
import ./whole

// How many bits a typical predictor keeps. Each time that a proposal is wrong, the next is tried.
const precisions: List<Size> = [32, 64, 128, 256]

// There's nothing to pivot on if rounding has left a predictor dependent on the others.
internal type Sketch { bits: Size, rounded: Simplex? }

internal fn Sketch.new(observations: [Observation], dataset: Dataset) -> Sketch {
  outcomes = observations.map(each => Quotient.of(each.outcome))
  drawn = rounded_data(observations, dataset, outcomes, precisions[0])
  rounded: Simplex? = Simplex(drawn) catch _ { none }
  Sketch { bits: precisions[0], rounded }
}

// Draws the sketch again, with the exact residuals from this basis's plane as its outcomes. That
// leaves the best rows the same, but magnifies what's near the plane and keeps what's on it tied.
fn Sketch.refine(edit self, observations: [Observation], exact: Simplex, least_bits: Size) {
  plane = exact.basis.plane(exact.dataset)
  residuals = exact.dataset.rows.map(row => plane.residual(row))
  outcomes = List.filled_by(residuals.size, at => {
    Quotient { top: residuals[at], bottom: exact.dataset.rows[at].multiplier }
  })

  @bits = max(@bits, least_bits)
  drawn = rounded_data(observations, exact.dataset, outcomes, @bits)
  @rounded = Simplex(drawn, exact.basis.support()) catch _ { none }
}

// Outcomes get twice the bits, since they don't lengthen a basis.
fn rounded_data(
  observations: [Observation],
  dataset: Dataset,
  outcomes: [Quotient],
  bits: Size,
) -> Dataset {
  var rows = List<Row>()
  for outcome in take coarse.in_whole_units(outcomes, 2 * bits) {
    terms = List.filled(Int(dataset.has_intercept), whole.one())
    rows.push(Row { terms, outcome, multiplier: whole.one() })
  }

  predictor_count = observations[0].predictors.size
  for column in 0..predictor_count {
    given = observations.map(each => Quotient.of(each.predictors[column]))
    for at, term in take coarse.in_whole_units(given, bits) { rows[at].terms.push(term) }
  }

  dataset.with_rows(rows)
}

// The rows to prefer for the first exact basis, where a long one would slow every pivot.
//
// With few rows for its width, building that basis is most of a fit's time, so it's worth starting
// at the first fit's rows. With more, finding those would hold up the refusal of a dependent
// predictor.
internal fn Sketch.starting_rows(
  edit self,
  dataset: Dataset,
  percentiles: [Fraction],
) -> List<Size> {
  if percentiles.first() is some(first) and dataset.rows.size.isqrt() < dataset.width {
    return @best_rows(first) + dataset.shortest_first()
  }

  dataset.shortest_first()
}

// Gives just what `Simplex.solve` would, but sooner.
internal fn Sketch.solve(
  edit self,
  observations: [Observation],
  edit exact: Simplex,
  percentile: Fraction,
) -> Solution {
  claim shift.fixes_a_plane(result.support, exact.dataset)

  exact.move_to(@best_rows(percentile))
  for bits in precisions {
    if exact.pivot_or_finish(percentile) is some(solution) { return solution }
    @refine(observations, exact, bits)
    exact.move_to(@best_rows(percentile))
  }

  exact.solve(percentile)
}

fn Sketch.best_rows(edit self, percentile: Fraction) -> List<Size> {
  edit rounded = @rounded else return []
  if extremes.crowded_side(percentile) is some(side) {
    extremes.solve(edit rounded, percentile, side)
    rounded.basis.support()
  } else {
    rounded.solve(percentile).support
  }
}
