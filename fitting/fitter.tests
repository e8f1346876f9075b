import random
import ../test/helpers { number, observation_of }
import ../test/model

test "only percentiles in the tails are sampled" {
  methods = ["0.049", "0.05", "0.95", "0.951"].map(text => method_for(number(text)))
  expect methods == [:sampling(:above), :pivoting, :pivoting, :sampling(:below)]
}

// Each of these gives rounding something to get wrong.
type Trap = thirds | own_denominators | tiny_differences | nearly_dependent | outliers

fn trapped(edit rng: random.Rng, row: [Int], trap: Trap, zeros: Str) -> List<Fraction> {
  var numbers = row.map(n => match trap {
    :thirds => number("{n}/3{zeros}")
    :own_denominators => number("{n}/{1_000_000 + rng.below(5)}")
    :tiny_differences => number("{n}.{zeros}{rng.below(2)}")
    :nearly_dependent => number("{row[0]}.{zeros}{n.abs()}")
    :outliers => number(if rng.below(8) == 0 { "{n}{zeros}" } else { "{n}" })
  })

  if rng.below(2) == 0 { numbers[row.size - 1] = numbers[0] }  // These rows lie on one plane.
  numbers
}

test "a sketch never changes the plane or its support" (
  seed: u64,
  trap: Trap,
  has_intercept: Bool,
  is_first_known: Bool,
) {
  var rng = random.new(seed)
  zeros = "0".repeat([12, 40, 320][rng.below(3)])
  rows = model.random_rows(edit rng, 12, 2 + rng.below(2), 2)
  observations = rows.map(row => observation_of(trapped(edit rng, row, trap, zeros)))
  var plain = Simplex(Dataset(observations, has_intercept)) catch _ { return }
  first = if is_first_known { some(Fraction.percent(50)) } else { none }
  var fitter = Fitter(observations, has_intercept, first)
  for percent in [50, 1, 90] {
    expect fitter.solve(Fraction.percent(percent)) == plain.solve(Fraction.percent(percent))
  }
}
