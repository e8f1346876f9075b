// Fits one percentile after another to the same observations. Each fit has three stages:
//
// 1. A rounded copy of the data proposes which rows to pin (sketch.stet). It finds them by pivoting
//    (simplex.stet), or for a percentile near 0 or 1, by sampling (extremes.stet).
// 2. The exact data confirms those rows. If they're wrong, the sketch is drawn again, and as a last
//    resort the exact data pivots the rest of the way.
// 3. The plane is checked, and put back into the caller's numbers (fits.stet).
//
// The exact data has just one best basis, so the first stage saves time and can't change an answer.
import ../numbers/fraction { Fraction }
import ./basis { DependentColumn }
import ./dataset { Dataset, Observation }
import ./fits { Fit }
import ./guarantees
import ./shift
import ./simplex { Simplex, Solution }
import ./sketch { Method, Sketch }

// How many bits a typical predictor keeps in the first sketch.
const first_bits = 32

// The same for each redrawing, which follows a wrong proposal. The first adds no bits, since a
// redrawing mends ties and small differences among the outcomes anyway, and short numbers are
// quicker. The later ones are for predictors that are nearly dependent.
const redrawing_bits: List<Size> = [first_bits, 64, 128, 256]

// Nearer the middle than this many percent, pivoting is about as quick as sampling.
const tail_percent = 5

// Each fit starts from where the one before ended, which saves pivots.
pub type Fitter { observations: [Observation], pub readonly exact: Simplex, sketch: Sketch }
  claim @exact.dataset.stands_for(@observations)

// The observations have to be well formed. `first` is the percentile that will be fitted first, and
// only affects the time.
pub fn Fitter.new(observations: [Observation], has_intercept: Bool, first: Fraction?) -> Fitter
    fails DependentColumn {
  spec exact_data = Dataset(observations, has_intercept)

  claim if succeeds {
    result.observations == observations
      and identical(result.exact.dataset, exact_data)
      and shift.are_independent(exact_data.width, exact_data)
  }

  claim if fails DependentColumn { column } { shift.is_first_dependent(column, exact_data) }

  dataset = Dataset(observations, has_intercept)
  var sketch = Sketch(observations, dataset, first_bits)
  start = starting_rows(edit sketch, dataset, first)
  Fitter { observations, exact: Simplex(dataset, start), sketch }
}

// The rows to prefer for the first exact basis, where a long one would slow every pivot.
//
// With few rows for its width, building that basis is most of a fit's time, so it's worth starting
// at the first fit's rows. With more, finding those would hold up the refusal of a dependent
// predictor.
fn starting_rows(edit sketch: Sketch, dataset: Dataset, first: Fraction?) -> List<Size> {
  if first is some(percentile) and dataset.rows.size.isqrt() < dataset.width {
    return sketch.best_rows(percentile, method_for(percentile)) + dataset.shortest_first()
  }

  dataset.shortest_first()
}

pub fn Fitter.fit(edit self, percentile: Fraction) -> Fit {
  claim result.percentile == percentile and fits.is_sound(result, @exact.dataset)
  claim guarantees.are_kept(result, @observations, @exact.dataset.has_intercept)

  solution = @solve(percentile)
  fit = fits.certified(solution, @exact.dataset, percentile)
  proof guarantees.sound_fit_keeps_them(fit, @observations, @exact.dataset)
  fit
}

// Gives just what `Simplex.solve` would on the exact data, but sooner.
fn Fitter.solve(edit self, percentile: Fraction) -> Solution {
  claim shift.fixes_a_plane(result.support, @exact.dataset)

  method = method_for(percentile)
  @exact.move_to(@sketch.best_rows(percentile, method))
  for bits in redrawing_bits {
    if @exact.pivot_or_finish(percentile) is some(solution) { return solution }

    // Predictors that needed more bits for an earlier percentile are likely to need them again, so
    // a sketch never goes back to fewer.
    @sketch.redraw(@observations, @exact, max(bits, @sketch.bits))
    @exact.move_to(@sketch.best_rows(percentile, method))
  }

  @exact.solve(percentile)
}

fn method_for(percentile: Fraction) -> Method {
  if percentile.compare(Fraction.percent(tail_percent)) < 0 { return :sampling(:above) }
  if percentile.compare(Fraction.percent(100 - tail_percent)) > 0 { return :sampling(:below) }
  :pivoting
}
