import random
import ./helpers { number, observation_of }
import ./model

// Each of these gives rounding something to get wrong.
type Trap = thirds | own_denominators | tiny_differences | nearly_dependent | outliers

fn trapped(edit rng: random.Rng, row: [Int], trap: Trap, zeros: Str) -> List<Fraction> {
  var numbers = row.map(n => match trap {
    :thirds => number("{n}/3{zeros}")
    :own_denominators => number("{n}/{1_000_000 + rng.below(5)}")
    :tiny_differences => number("{n}.{zeros}{rng.below(2)}")
    :nearly_dependent => number("{row[0]}.{zeros}{n.abs()}")
    :outliers => number(if rng.below(8) == 0 { "{n}{zeros}" } else { "{n}" })
  })

  if rng.below(2) == 0 { numbers[row.size - 1] = numbers[0] }  // These rows lie on one plane.
  numbers
}

test "a sketch never changes the plane or its support" (
  seed: u64,
  trap: Trap,
  has_intercept: Bool,
) {
  var rng = random.new(seed)
  zeros = "0".repeat([12, 40, 320][rng.below(3)])
  rows = model.random_rows(edit rng, 12, 2 + rng.below(2), 2)
  observations = rows.map(row => observation_of(trapped(edit rng, row, trap, zeros)))
  dataset = Dataset(observations, has_intercept)
  var plain = Simplex(dataset) catch _ { return }
  var guided = Simplex(dataset), sketch = Sketch(observations, dataset)
  for percent in [50, 1, 90] {
    expect sketch.solve(observations, edit guided, Fraction.percent(percent))
      == plain.solve(Fraction.percent(percent))
  }
}

// The outcomes' first 40 places are all the same, so a first sketch sees only ties.
test "a refined sketch sees differences that rounding had hidden" {
  observations = [4, 1, 5, 3, 2].map(n => observation_of([number("7.{"0".repeat(40)}{n}")]))
  (dataset, median) = (Dataset(observations, true), Fraction.percent(50))
  var sketch = Sketch(observations, dataset)
  expect sketch.best_rows(median) != [3]
  sketch.refine(observations, Simplex(dataset), precisions[0])
  expect sketch.best_rows(median) == [3]
}
