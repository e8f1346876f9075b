// Why sorting a row's heights meets just the pairs of fits that cross there.
part of crossings

// No reversed pair is left out whose higher fit is one of these.
spec fn has_pairs_of(
  pairs: [(Size, Size)],
  highers: [Size],
  percentiles: [Fraction],
  heights: [Fraction],
) -> Bool {
  every higher in highers {
    every lower in 0..heights.size {
      if is_reversed(lower, higher, percentiles, heights) { pairs.has((lower, higher)) }
    }
  }
}

spec fn are_distinct(pairs: [(Size, Size)]) -> Bool {
  every later, pair in pairs {
    every at in 0..later { pairs[at] != pair }
  }
}

spec fn is_reversed(lower: Int, higher: Int, percentiles: [Fraction], heights: [Fraction]) -> Bool {
  0 <= lower < percentiles.size == heights.size
    and 0 <= higher < heights.size
    and is_less(percentiles[lower], percentiles[higher])
    and is_less(heights[higher], heights[lower])
}

proof fn heights_compare_alike(
  first: Fraction,
  second: Fraction,
  a: Fit,
  b: Fit,
  observation: Observation,
) {
  require first.value().same_as(a.height(observation.predictors))
  require second.value().same_as(b.height(observation.predictors))

  claim is_less(second, first) == is_above(a, b, observation)

  (high, low) = (a.height(observation.predictors), b.height(observation.predictors))
  ratio.signs_agree(first.value().minus(second.value()), high.minus(low))
}
