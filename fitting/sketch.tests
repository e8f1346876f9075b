import ../test/helpers { number, observation_of }

// The outcomes' first 40 places are all the same, so a first sketch sees only ties.
test "a redrawn sketch sees differences that rounding had hidden" {
  observations = [4, 1, 5, 3, 2].map(n => observation_of([number("7.{"0".repeat(40)}{n}")]))
  (dataset, median) = (Dataset(observations, true), Fraction.percent(50))
  var sketch = Sketch(observations, dataset, 32)
  expect sketch.best_rows(median, :pivoting) != [3]
  sketch.redraw(observations, Simplex(dataset), 32)
  expect sketch.best_rows(median, :pivoting) == [3]
}
