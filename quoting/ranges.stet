// The values that each predictor took in the fitted observations.
import ../fitting/dataset { Observation }
import ../numbers/fraction { Fraction, is_less }

internal type Range { least: Fraction, greatest: Fraction }

// The range of the predictor at this position. There has to be at least one observation.
internal fn Range.new(observations: [Observation], at: Size) -> Range {
  claim result.is_of(observations, at)

  var least = observations[0].predictors[at], greatest = observations[0].predictors[at]
  for done, observation in observations {
    invariant Range { least, greatest }.is_of(observations[..max(done, 1)], at)

    value = observation.predictors[at]

    // A value that's beyond one end is beyond every earlier value.
    prove every each in observations[..done] {
      (if is_less(each.predictors[at], value) { not is_less(value, least) })
        and if is_less(value, each.predictors[at]) { not is_less(greatest, value) }
    } by {
      fraction.order_is_linear(each.predictors[at], least, value)

      // The same argument holds at the other end.
      fraction.order_is_linear(value, greatest, each.predictors[at])
    }

    if value.compare(least) < 0 { least = value }
    if value.compare(greatest) > 0 { greatest = value }
  }

  Range { least, greatest }
}

// The positions of the predictors that are strictly outside their ranges, in rising order.
internal fn outside(ranges: [Range], predictors: [Fraction]) -> List<Size> {
  require predictors.size == ranges.size

  claim are_outside(result, ranges, predictors)

  var positions = List<Size>()
  for at, range in ranges {
    if predictors[at].compare(range.least) < 0 or predictors[at].compare(range.greatest) > 0 {
      positions.push(at)
    }
  }

  positions
}

// Both ends were observed, and nothing beyond them was.
internal spec fn Range.is_of(self, observations: [Observation], at: Int) -> Bool {
  (every each in observations {
    0 <= at < each.predictors.size and not @excludes(each.predictors[at])
  })
    and (any each in observations { each.predictors[at] == @least })
    and any each in observations { each.predictors[at] == @greatest }
}

spec fn Range.excludes(self, value: Fraction) -> Bool {
  is_less(value, @least) or is_less(@greatest, value)
}

internal spec fn are_outside(positions: [Size], ranges: [Range], predictors: [Fraction]) -> Bool {
  ranges.size == predictors.size
    and (every at in positions { at < ranges.size and ranges[at].excludes(predictors[at]) })
    and (every at, range in ranges {
      if range.excludes(predictors[at]) {
        any each in positions { each == at }
      }
    })
    and every later in 1..positions.size { positions[later - 1] < positions[later] }
}
