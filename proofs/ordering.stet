// Why sorting a row's heights meets just the pairs of fits that cross there.
part of crossings

// No reversed pair is left out whose higher fit is one of these.
spec fn has_pairs_of(
  pairs: [(Size, Size)],
  highers: [Size],
  percentiles: [Fraction],
  heights: [Fraction],
) -> Bool {
  every higher in highers {
    every lower in 0..heights.size {
      if is_reversed(lower, higher, percentiles, heights) { pairs.has((lower, higher)) }
    }
  }
}

spec fn are_distinct(pairs: [(Size, Size)]) -> Bool {
  every later, pair in pairs {
    every at in 0..later { pairs[at] != pair }
  }
}

spec fn is_reversed(lower: Int, higher: Int, percentiles: [Fraction], heights: [Fraction]) -> Bool {
  0 <= lower < percentiles.size == heights.size
    and 0 <= higher < heights.size
    and is_less(percentiles[lower], percentiles[higher])
    and is_less(heights[higher], heights[lower])
}

// Each position comes once, and none comes after that of a greater number.
spec fn is_rising_order(order: [Size], numbers: [Fraction]) -> Bool {
  (every at in 0..numbers.size {
    any each in order { each == at }
  }) and rises(order, numbers)
}

spec fn rises(positions: [Size], numbers: [Fraction]) -> Bool {
  (every each in positions { each < numbers.size }) and every later, b in positions {
    every at in 0..later {
      positions[at] != b and not is_less(numbers[b], numbers[positions[at]])
    }
  }
}

proof fn insertion_keeps_rising(positions: [Size], place: Int, new: Size, numbers: [Fraction]) {
  require rises(positions, numbers), new < numbers.size, 0 <= place <= positions.size
  require place == 0 or not is_less(numbers[new], numbers[positions[place - 1]])
  require place == positions.size or is_less(numbers[new], numbers[positions[place]])

  claim every at in 0..place { not is_less(numbers[new], numbers[positions[at]]) } by {
    fraction.order_is_linear(numbers[new], numbers[positions[place - 1]], numbers[positions[at]])
  }

  claim every at in place..positions.size { is_less(numbers[new], numbers[positions[at]]) }
}

proof fn heights_compare_alike(
  first: Fraction,
  second: Fraction,
  a: Fit,
  b: Fit,
  observation: Observation,
) {
  require first.value().same_as(a.height(observation.predictors))
  require second.value().same_as(b.height(observation.predictors))

  claim is_less(second, first) == is_above(a, b, observation)

  (high, low) = (a.height(observation.predictors), b.height(observation.predictors))
  ratio.signs_agree(first.value().minus(second.value()), high.minus(low))
}
