// The values that each predictor took in the fitted observations.
import ./dataset { Observation }
import ./fraction { Fraction }

internal type Range { least: Fraction, greatest: Fraction }

// The range of the predictor at this position. There has to be at least one observation.
internal fn Range.new(observations: [Observation], at: Size) -> Range {
  var least = observations[0].predictors[at], greatest = observations[0].predictors[at]
  for observation in observations {
    value = observation.predictors[at]
    if value.compare(least) < 0 { least = value }
    if value.compare(greatest) > 0 { greatest = value }
  }

  Range { least, greatest }
}

// The positions of the predictors that are strictly outside their ranges, in rising order.
internal fn outside(ranges: [Range], predictors: [Fraction]) -> List<Size> {
  require predictors.size == ranges.size

  var positions = List<Size>()
  for at, range in ranges {
    if predictors[at].compare(range.least) < 0 or predictors[at].compare(range.greatest) > 0 {
      positions.push(at)
    }
  }

  positions
}
