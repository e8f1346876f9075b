// A long product that remembers its factors, so that its gcd with a number is quick to find.
//
// `big` multiplies and divides in nearly linear time, but its gcd takes time by the square of the
// length. Here that gcd only ever sees a single factor.
import big { Integer }
import ./whole { Positive }

// There are either no halves, or two whose values multiply to this one.
internal type Product { pub readonly value: Positive, halves: List<Product> }

internal fn Product.of(take factor: Positive) -> Product { Product { value: factor, halves: [] } }

internal fn Product.times(take self, take other: Product) -> Product {
  Product { value: @value.mul(other.value), halves: [self, other] }
}

internal fn Product.gcd(self, number: Integer) -> Integer {
  left_over = (number.abs().div_rem_floor(@value) else panic("a product isn't 0")).remainder
  [first, second] = @halves else return whole.gcd(left_over, @value)

  // What the first half shares is divided out, so that the second can't count it again.
  shared = first.gcd(left_over)
  shared.mul(second.gcd(whole.divide_exactly(left_over, shared)))
}
