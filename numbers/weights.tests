import random
import ../test/helpers { integers }

test "a weight is the least common denominator over a number's own" {
  weights = Weights(integers([4, 6, 1]).map(n => Positive(n)))
  expect weights.denominator == Integer.from_int(12)
  expect [0, 1, 2].map(at => weights.get(at)) == integers([3, 2, 12])
  expect weights.total(integers([1, -1, 2])) == Integer.from_int(25)
}

test "a tree of any depth gives what a plain list of weights would" (seed: u64) {
  var rng = random.new(seed)
  count = rng.below(5 * most_listed)
  denominators = List.filled_by(count, _ => Positive(Integer.from_int(1 + rng.below(500))))
  values = List.filled_by(count, _ => Integer.from_int(rng.below(201) - 100))
  var common: Positive = whole.one()
  for own in denominators { common = whole.lcm(common, own) }
  plain = denominators.map(own => whole.divide_exactly(common, own))

  weights = Weights(denominators)
  expect weights.denominator == common
  expect List.filled_by(count, at => weights.get(at)) == plain
  expect weights.total(values) == whole.dot(plain, values)

  totals = weights.totals(2, (sums, at, factor) => {
    sums[0] = sums[0].add(factor.mul(values[at]))
    sums[1] = sums[1].add(factor.mul(denominators[at]))
  })

  expect totals == [whole.dot(plain, values), common.mul_int(count)]
}
