import random
import ../test/helpers { number }

// Small denominators share many factors, and large ones few.
test "a total is what adding one term at a time gives" (seed: u64) {
  var rng = random.new(seed)
  spread = 1 + rng.below(1 << rng.below(30))
  var total = Total(), plain = Fraction.from_int(0)
  for _ in 0..rng.below(6 * batch_size) {
    term = number("{rng.below(21) - 10}/{1 + rng.below(spread)}")
    total.add(term)
    plain = plain.add(term)
  }

  expect total.sum() == plain
}

test "terms that cancel across batches leave a short fraction" {
  var total = Total()
  count = each(0, 1, batch_size - 1, batch_size, batch_size + 1, 500)
  for n in 1..=count { total.add(number("1/{n * (n + 1)}")) }
  expect total.sum() == number("{count}/{count + 1}")
  for n in 1..=count { total.add(number("-1/{n * (n + 1)}")) }
  expect total.sum() == Fraction.from_int(0)
}
