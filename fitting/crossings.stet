// Finds the rows where two fits are in the wrong order.
import ../numbers/fraction { Fraction, is_less }
import ../numbers/ratio
import ../numbers/sorting
import ./dataset { Observation }
import ./fits { Fit }

part proofs/ordering

// At the observation `row`, the fit for a lower percentile predicts strictly more than the fit for
// a higher one. `lower` and `higher` are their positions among the report's fits.
pub data Crossing { row: Size, lower: Size, higher: Size }

// Returns each crossing once, in order of `row`, then `lower`, then `higher`.
pub fn find(fits: [Fit], observations: [Observation]) -> List<Crossing> {
  claim are_all_crossings(result, fits, observations)
  claim are_sorted(result)

  if fits.size < 2 { return [] }  // This saves predicting every row.

  percentiles = fits.map(fit => fit.percentile)
  order = sorting.rising_order(percentiles)
  var crossings = List<Crossing>()
  for row, observation in observations {
    invariant has_crossings_of(crossings, fits, observations, row)

    heights = fits.map(fit => fit.predict(observation.predictors))
    pairs = reversed_pairs(percentiles, order, heights)
    prove every lower in 0..fits.size {
      every higher in 0..fits.size {
        is_reversed(lower, higher, percentiles, heights)
          == is_crossing(row, lower, higher, fits, observations)
      }
    } by {
      heights_compare_alike(heights[lower], heights[higher], fits[lower], fits[higher], observation)
    }

    for done, pair in pairs {
      invariant has_crossings_of(crossings, fits, observations, row)
      invariant every each in pairs[..done] {
        crossings.has(Crossing { row, lower: each.0, higher: each.1 })
      }

      crossings.push(Crossing { row, lower: pair.0, higher: pair.1 })
    }
  }

  crossings
}

// The positions of each two fits whose first has the lower percentile and the greater height. This
// is an insertion sort by height, which only passes over the pairs that are the wrong way round.
fn reversed_pairs(
  percentiles: [Fraction],
  order: [Size],
  heights: [Fraction],
) -> List<(Size, Size)> {
  proved require heights.size == percentiles.size, sorting.is_rising_order(order, percentiles)

  claim every pair in result { is_reversed(pair.0, pair.1, percentiles, heights) }
  claim every lower in 0..heights.size {
    every higher in 0..heights.size {
      if is_reversed(lower, higher, percentiles, heights) { result.has((lower, higher)) }
    }
  }

  claim are_pairs_sorted(result)

  var pairs = List<(Size, Size)>(), by_height = List<Size>()
  for done, higher in order {
    invariant sorting.rises(by_height, heights)
    invariant every each in by_height { order[..done].has(each) }
    invariant every each in order[..done] { by_height.has(each) }

    // So far, the pairs are just the reversed ones whose higher fit is done, and none comes twice.
    invariant every pair in pairs {
      is_reversed(pair.0, pair.1, percentiles, heights) and order[..done].has(pair.1)
    }

    invariant has_pairs_of(pairs, order[..done], percentiles, heights)
    invariant are_distinct(pairs)

    var at = by_height.size
    while at > 0 and heights[by_height[at - 1]].compare(heights[higher]) > 0 {
      invariant every pair in pairs {
        is_reversed(pair.0, pair.1, percentiles, heights)
          and (order[..done].has(pair.1)
            or (pair.1 == higher and any i in at..by_height.size { by_height[i] == pair.0 }))
      }

      invariant every i in at..by_height.size {
        if is_reversed(by_height[i], higher, percentiles, heights) {
          pairs.has((by_height[i], higher))
        }
      }

      at -= 1
      lower = by_height[at]
      if percentiles[lower].compare(percentiles[higher]) < 0 { pairs.push((lower, higher)) }
    }

    prove every i in 0..at { not is_less(heights[higher], heights[by_height[i]]) } by {
      fraction.order_is_linear(heights[higher], heights[by_height[at - 1]], heights[by_height[i]])
    }

    prove every lower in 0..heights.size {
      if is_reversed(lower, higher, percentiles, heights) { pairs.has((lower, higher)) }
    } by {
      prove by_height.has(lower)
    }

    by_height.insert(at, higher)
  }

  pairs.sort()
  pairs
}

pub spec fn are_all_crossings(
  crossings: [Crossing],
  fits: [Fit],
  observations: [Observation],
) -> Bool {
  (every each in crossings {
    is_crossing(each.row, each.lower, each.higher, fits, observations)
  }) and has_crossings_of(crossings, fits, observations, observations.size)
}

// The order is strict, so no crossing comes twice.
pub spec fn are_sorted(crossings: [Crossing]) -> Bool {
  every later, b in crossings {
    every at in 0..later {
      a = crossings[at]
      a.row < b.row
        or (a.row == b.row and is_earlier_pair((a.lower, a.higher), (b.lower, b.higher)))
    }
  }
}

spec fn are_pairs_sorted(pairs: [(Size, Size)]) -> Bool {
  every later, pair in pairs {
    every at in 0..later { is_earlier_pair(pairs[at], pair) }
  }
}

spec fn is_earlier_pair(a: (Size, Size), b: (Size, Size)) -> Bool {
  a.0 < b.0 or (a.0 == b.0 and a.1 < b.1)
}

// No crossing in the first `count` rows is left out.
spec fn has_crossings_of(
  crossings: [Crossing],
  fits: [Fit],
  observations: [Observation],
  count: Int,
) -> Bool {
  every row in 0..count {
    every lower in 0..fits.size {
      every higher in 0..fits.size {
        if is_crossing(row, lower, higher, fits, observations) {
          any each in crossings {
            each.row == row and each.lower == lower and each.higher == higher
          }
        }
      }
    }
  }
}

spec fn is_crossing(
  row: Int,
  lower: Int,
  higher: Int,
  fits: [Fit],
  observations: [Observation],
) -> Bool {
  0 <= row < observations.size
    and 0 <= lower < fits.size
    and 0 <= higher < fits.size
    and is_less(fits[lower].percentile, fits[higher].percentile)
    and is_above(fits[lower], fits[higher], observations[row])
}

spec fn is_above(a: Fit, b: Fit, observation: Observation) -> Bool {
  a.height(observation.predictors).minus(b.height(observation.predictors)).top > 0
}
