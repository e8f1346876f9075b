import random
import ./helpers { number, observations_of }
import ./model

test "only percentiles in the tails are extreme" {
  sides = ["0.049", "0.05", "0.95", "0.951"].map(text => crowded_side(number(text)))
  expect sides == [:above, none, none, :below]
}

// A small spread makes ties, and 100 rows take more than one batch of strays.
test "sampling ends at the basis that plain pivoting does" (seed: u64, has_intercept: Bool) {
  var rng = random.new(seed)
  rows = model.random_rows(edit rng, 3 + rng.below(100), 1 + rng.below(3), [1, 50][rng.below(2)])
  dataset = Dataset(observations_of(rows), has_intercept)
  var plain = Simplex(dataset) catch _ { return }
  var sampled = Simplex(dataset)
  for text in ["0.000001", "0.999999", "0.04", "0.96"] {
    percentile = number(text)
    solve(edit sampled, percentile, crowded_side(percentile) else panic("it's extreme"))
    expect sampled.basis.support() == plain.solve(percentile).support
  }
}
