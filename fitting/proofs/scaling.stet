// Why a fit's heights, residuals and loss on the scaled rows are those on the observations.
part of guarantees

spec fn scales(
  fit: Fit,
  plane: Plane,
  observation: Observation,
  row: Row,
  dataset: Dataset,
) -> Bool {
  row.terms.size == dataset.width
    and row.stands_for(observation, dataset.has_intercept)
    and fit.shows_plane(plane, dataset)
}

// A number in the units of this row and this plane.
spec fn unscaled(n: Int, plane: Plane, row: Row) -> Ratio {
  Ratio { top: n, bottom: plane.denominator.value() * row.multiplier.value() }
}

spec fn first_terms(plane: Plane, row: Row, count: Int) -> Int {
  range_list(0, count)
    .sum(at => whole.value_at(row.terms, at) * whole.value_at(plane.numerators, at))
}

proof fn height_is_scaled(
  fit: Fit,
  plane: Plane,
  observation: Observation,
  row: Row,
  dataset: Dataset,
  count: Int,
) {
  require scales(fit, plane, observation, row, dataset)
  require 0 <= count <= observation.predictors.size
  decreases count

  claim fit.height(observation.predictors[..count])
    .same_as(unscaled(first_terms(plane, row, count + Int(dataset.has_intercept)), plane, row))

  multiplier = row.multiplier.value()
  if count > 0 {
    last = count - 1
    column = last + Int(dataset.has_intercept)
    height_is_scaled(fit, plane, observation, row, dataset, last)
    (slope, predictor) = (fit.slopes[last].value(), observation.predictors[last].value())
    coefficient = Ratio { top: plane.numerators[column].value(), bottom: plane.denominator.value() }

    term = Ratio { top: row.terms[column].value(), bottom: multiplier }
    ratio.spelling_is_ignored(slope, coefficient, predictor, term)
    before = fit.height(observation.predictors[..last])
    scaled = unscaled(first_terms(plane, row, column), plane, row)
    prove first_terms(plane, row, column + 1) == scaled.top + coefficient.times(term).top

    // This is the induction's step: the earlier terms and the last have the same bottom.
    ratio.tops_add(before, scaled, slope.times(predictor), coefficient.times(term))
  }
}

proof fn residual_is_scaled(
  fit: Fit,
  plane: Plane,
  observation: Observation,
  row: Row,
  dataset: Dataset,
) {
  require scales(fit, plane, observation, row, dataset)

  claim residual(fit, observation).same_as(unscaled(plane.exact_residual(row), plane, row))

  height_is_scaled(fit, plane, observation, row, dataset, observation.predictors.size)
  prove plane.denominator.value() * row.multiplier.value() > 0
  outcome = unscaled(row.outcome.value() * plane.denominator.value(), plane, row)
  height = unscaled(whole.dot_value(row.terms, plane.numerators), plane, row)
  ratio.tops_add(observation.outcome.value(), outcome, fit.height(observation.predictors), height)
}

// One row's share of the loss, in the caller's units.
spec fn scaled_error(fit: Fit, plane: Plane, dataset: Dataset, at: Int) -> Ratio {
  Ratio {
    top: plane.exact_row_loss(dataset, at, fit.percentile),
    bottom: fit.scaled_loss(plane, dataset, at).bottom,
  }
}

proof fn error_is_scaled(
  fit: Fit,
  plane: Plane,
  observations: [Observation],
  dataset: Dataset,
  at: Int,
) {
  require dataset.stands_for(observations), fit.shows_plane(plane, dataset)
  require 0 <= at < observations.size

  claim error(fit, observations[at]).same_as(scaled_error(fit, plane, dataset, at))

  (observation, row) = (observations[at], dataset.rows[at])
  residual_is_scaled(fit, plane, observation, row, dataset)
  miss = residual(fit, observation)
  scaled = unscaled(plane.exact_residual(row), plane, row)
  prove (miss.top >= 0) == (scaled.top >= 0)
  share = fit.percentile.value()
  rate = if miss.top >= 0 { share } else { share.minus(Ratio.of(1)) }
  prove scaled_error(fit, plane, dataset, at).top
    == dataset.weights.exact(at) * (scaled.top * rate.top)
  ratio.sameness_carries(
    miss.times(rate),
    scaled.times(rate),
    scaled_error(fit, plane, dataset, at),
  )
}

proof fn loss_is_scaled(
  fit: Fit,
  plane: Plane,
  observations: [Observation],
  dataset: Dataset,
  count: Int,
) {
  require dataset.stands_for(observations), fit.shows_plane(plane, dataset)
  require 0 <= count <= observations.size
  decreases count

  claim total_error(fit, observations[..count]).same_as(fit.scaled_loss(plane, dataset, count))

  if count > 0 {
    last = count - 1
    loss_is_scaled(fit, plane, observations, dataset, last)
    error_is_scaled(fit, plane, observations, dataset, last)
    before = total_error(fit, observations[..last])
    ratio.tops_add(
      before,
      fit.scaled_loss(plane, dataset, last),
      error(fit, observations[last]),
      scaled_error(fit, plane, dataset, last),
    )
  }
}

proof fn sides_are_counted_alike(
  fit: Fit,
  plane: Plane,
  observations: [Observation],
  rows: [Row],
  count: Int,
) {
  require 0 <= count <= rows.size, rows.size == observations.size
  require every at, row in rows {
    (residual(fit, observations[at]).top < 0) == (plane.exact_residual(row) < 0)
      and (residual(fit, observations[at]).top > 0) == (plane.exact_residual(row) > 0)
  }

  decreases count

  claim observations[..count].count(each => residual(fit, each).top < 0)
    == rows[..count].count(row => plane.exact_residual(row) < 0)
  claim observations[..count].count(each => residual(fit, each).top > 0)
    == rows[..count].count(row => plane.exact_residual(row) > 0)

  if count > 0 {
    sides_are_counted_alike(fit, plane, observations, rows, count - 1)
  }
}

internal proof fn sound_fit_keeps_them(fit: Fit, observations: [Observation], dataset: Dataset) {
  require dataset.stands_for(observations), fits.is_sound(fit, dataset)

  claim are_kept(fit, observations, dataset.has_intercept)

  prove every plane: Plane {
    if fit.is_sound_by(plane, dataset) { are_kept(fit, observations, dataset.has_intercept) }
  } by {
    its_plane_keeps_them(fit, plane, observations, dataset)
  }
}

proof fn its_plane_keeps_them(
  fit: Fit,
  plane: Plane,
  observations: [Observation],
  dataset: Dataset,
) {
  require dataset.stands_for(observations), fit.is_sound_by(plane, dataset)

  claim are_kept(fit, observations, dataset.has_intercept)

  prove every at, row in dataset.rows {
    (residual(fit, observations[at]).top < 0) == (plane.exact_residual(row) < 0)
      and (residual(fit, observations[at]).top > 0) == (plane.exact_residual(row) > 0)
  } by {
    residual_is_scaled(fit, plane, observations[at], row, dataset)
  }

  sides_are_counted_alike(fit, plane, observations, dataset.rows, observations.size)
  loss_is_scaled(fit, plane, observations, dataset, observations.size)
  ratio.sameness_carries(
    fit.loss.value(),
    fit.scaled_loss(plane, dataset, dataset.rows.size),
    total_error(fit, observations),
  )
}
