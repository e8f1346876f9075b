import random
import ../test/helpers { number, observations_of }
import ../test/model

// A small spread makes ties, and 100 rows take more than one batch of strays.
test "sampling ends at the basis that plain pivoting does" (seed: u64, has_intercept: Bool) {
  var rng = random.new(seed)
  rows = model.random_rows(edit rng, 3 + rng.below(100), 1 + rng.below(3), [1, 50][rng.below(2)])
  dataset = Dataset(observations_of(rows), has_intercept)
  var plain = Simplex(dataset) catch _ { return }
  var sampled = Simplex(dataset)
  for (text, crowded) in [
    ("0.000001", Side.above),
    ("0.999999", :below),
    ("0.04", :above),
    ("0.96", :below),
  ] {
    expect solve(edit sampled, number(text), crowded) == plain.solve(number(text)).support
  }
}
