// A long product that remembers its factors, so that its gcd with a number is quick to find.
//
// `big` multiplies and divides in nearly linear time, but its gcd takes time by the square of the
// length. Here that gcd only ever sees a single factor.
import big { Integer }
import ./fraction
import ./whole { Positive }

part proofs/factors

// A single factor has no halves.
internal type Product { pub readonly value: Positive, halves: List<Product> }
  claim if @halves is [first, second] {
    @value.value() == first.value.value() * second.value.value()
  }

internal fn Product.of(take factor: Positive) -> Product { Product { value: factor, halves: [] } }

internal fn Product.times(take self, take other: Product) -> Product {
  Product { value: @value.mul(other.value), halves: [self, other] }
}

internal fn Product.gcd(self, number: Integer) -> Integer {
  claim if whole.is_gcd_right() {
    result.value() == whole.euclid(number.magnitude.value(), @value.value())
  }

  left_over = (number.abs().div_rem_floor(@value) else panic("a product isn't 0")).remainder
  prove left_over.value() == number.magnitude.value() % @value.value()
  prove whole.euclid(left_over.value(), @value.value())
    == whole.euclid(number.magnitude.value(), @value.value())
  [first, second] = @halves else return whole.gcd(left_over, @value)

  // What the first half shares is divided out, so that the second can't count it again.
  shared = first.gcd(left_over)
  rest = whole.divide_exactly(left_over, shared)
  proof if whole.is_gcd_right() {
    gcd_splits(left_over.value(), first.value.value(), second.value.value(), rest.value())
  }

  shared.mul(second.gcd(rest))
}
