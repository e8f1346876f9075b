// One percentile's fit, which is a plane that has been checked and put into the caller's numbers.
import ../numbers/fraction { Fraction }
import ../numbers/ratio { Ratio }
import ../numbers/unreduced { Unreduced }
import ./certificate
import ./dataset { Dataset }
import ./plane { Plane }
import ./shift
import ./simplex { Solution }

// The best plane for one percentile.
pub type Fit {
  pub readonly percentile: Fraction,
  // This is 0 for a fit without an intercept.
  pub readonly intercept: Fraction,
  // There's one for each predictor.
  pub readonly slopes: List<Fraction>,
  // The positions of the observations that pin the plane, in rising order. There's one for each
  // coefficient. Others may happen to lie on the plane too.
  pub readonly support: List<Size>,
  // The distances above the plane times the percentile, plus those below it times the rest.
  pub readonly loss: Fraction,
}

pub Fit is Equal

// `==` goes by what a caller can read, so a Fit mustn't keep anything else.
pub proof fn equality_is_by_public_fields(a: Fit, b: Fit) {
  claim (a == b)
    == (a.percentile == b.percentile
      and a.intercept == b.intercept
      and a.slopes == b.slopes
      and a.support == b.support
      and a.loss == b.loss)
}

// Panics unless the solution passes every check, so nothing here relies on how it was found.
internal fn certified(take solution: Solution, dataset: Dataset, percentile: Fraction) -> Fit {
  proved require shift.fixes_a_plane(solution.support, dataset)

  claim result.percentile == percentile and is_sound(result, dataset)

  plane = solution.plane
  if not certificate.is_certified(plane, solution.pulls, dataset, percentile) {
    panic("pivoting ends at the least loss")
  }

  if not certificate.is_supported(plane, solution.support, dataset) {
    panic("a plane passes through its pins")
  }

  proof certificate.support_leaves_one_plane(plane, solution.support, dataset)

  if dataset.has_intercept and not certificate.is_within_shares(plane, dataset, percentile) {
    panic("the least loss leaves each side within its share")
  }

  coefficients = coefficients_of(plane)
  loss_denominator = plane.denominator.mul(dataset.weights.denominator).mul(percentile.denominator)
  fit = Fit {
    percentile,
    intercept: if dataset.has_intercept { coefficients[0] } else { Fraction.from_int(0) },
    slopes: coefficients[Int(dataset.has_intercept)..],
    support: solution.support,
    loss: fraction.in_lowest_terms(plane.loss(dataset, percentile), loss_denominator),
  }

  prove fit.is_sound_by(plane, dataset)
  fit
}

fn coefficients_of(plane: Plane) -> List<Fraction> {
  claim result.size == plane.numerators.size
  claim every at, coefficient in result { is_coefficient(coefficient, plane, at) }

  plane.numerators.map(numerator => fraction.in_lowest_terms(numerator, plane.denominator))
}

// Returns the plane's height at these predictors, which needn't have been observed.
pub fn Fit.predict(self, predictors: [Fraction]) -> Fraction {
  require predictors.size == @slopes.size

  claim result.value().same_as(@height(predictors))

  // A fit's denominators have most of their factors in common, so reducing just once is far
  // quicker.
  var total = Unreduced.of(@intercept)
  for at, slope in @slopes {
    spec before = total.value()
    term = Unreduced.product(slope, predictors[at])
    total = total.add(term)
    proof ratio.sum_carries(
      total.value(),
      before,
      @height(predictors[..at]),
      term.value(),
      term.value(),
    )
  }

  total.reduced()
}

// The intercept, plus each predictor times its slope.
pub spec fn Fit.height(self, predictors: [Fraction]) -> Ratio {
  last = predictors.size - 1
  if not (0 <= last < @slopes.size) { return @intercept.value() }
  @height(predictors[..last]).plus(@slopes[last].value().times(predictors[last].value()))
}

// The coefficients that the caller sees are those of a plane that keeps all of the guarantees.
pub spec fn is_sound(fit: Fit, dataset: Dataset) -> Bool {
  any plane: Plane { fit.is_sound_by(plane, dataset) }
}

internal spec fn Fit.is_sound_by(self, plane: Plane, dataset: Dataset) -> Bool {
  @shows_plane(plane, dataset)
    and @loss.value().same_as(@scaled_loss(plane, dataset, dataset.rows.size))
    and certificate.has_least_loss(plane, dataset, @percentile)
    and certificate.rests_on(plane, @support, dataset)
    and certificate.is_only_plane_on(plane, @support, dataset)
    and if dataset.has_intercept { certificate.keeps_shares(plane, dataset.rows, @percentile) }
}

internal spec fn Fit.shows_plane(self, plane: Plane, dataset: Dataset) -> Bool {
  plane.numerators.size == dataset.width
    and @slopes.size + Int(dataset.has_intercept) == dataset.width
    and (if dataset.has_intercept {
      is_coefficient(@intercept, plane, 0)
    } else {
      @intercept.numerator.value() == 0
    })
    and (every at, slope in @slopes {
      is_coefficient(slope, plane, at + Int(dataset.has_intercept))
    })
}

// The plane's loss on the dataset's first `count` rows, in the caller's units.
internal spec fn Fit.scaled_loss(self, plane: Plane, dataset: Dataset, count: Int) -> Ratio {
  Ratio {
    top: plane.exact_loss(dataset, count, @percentile),
    bottom: plane.denominator.value() * dataset.weights.denominator.value()
      * @percentile.denominator.value(),
  }
}

spec fn is_coefficient(coefficient: Fraction, plane: Plane, column: Int) -> Bool {
  0 <= column < plane.numerators.size
    and coefficient.numerator.value() * plane.denominator.value()
      == plane.numerators[column].value() * coefficient.denominator.value()
}
