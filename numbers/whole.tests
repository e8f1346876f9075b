import random

fn random_integer(edit rng: random.Rng, bytes: Size) -> Integer {
  Integer.from_signed_bytes(List.filled_by(bytes, _ => u8(rng.below(256))))
}

// The proof that fractions are in lowest terms supposes this.
test "the gcd is Euclid's, for short numbers and long ones" (seed: u64) {
  var rng = random.new(seed)
  longest = [2, 9, 30, 200][rng.below(4)]
  common = random_integer(edit rng, rng.below(longest))
  var a = random_integer(edit rng, rng.below(longest)).mul(common)
  var b = random_integer(edit rng, rng.below(longest)).mul(common)
  found = gcd(a, b)
  while a.div_rem_truncated(b) is some(division) { (a, b) = (b, division.remainder) }
  expect found == a.abs()
}
